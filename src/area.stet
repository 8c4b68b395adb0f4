// Finds the areas of a mask, which are the groups of pixels that are joined side to side. Pixels
// that meet only at a corner aren't joined, or half of a counterchanged figure would count as part
// of the field on the division's other side.
//
// It reads each row as runs of pixels, and joins those to the runs above them by union-find.
import ./mask { Mask }

// `right` and `bottom` are just past the area.
pub data Area { left: Int, top: Int, right: Int, bottom: Int, pixels: Int }

type Run { start: Int, end: Int, group: Size }

// Only a group that's its own parent is up to date. A parent always comes before its children.
type Group { parent: Size, area: Area, is_marked: Bool }

// Returns the areas that have none of the marks in them, in the order of their first pixels. The
// marks have to be pixels of the mask.
pub fn unmarked_areas(mask: Mask, marks: Mask) -> List<Area> {
  var groups = List<Group>(), above = List<Run>(), runs = List<Run>()
  for y in mask.top..mask.bottom {
    var passed = 0
    each_run(mask.row(y), (start, end) => {
      while passed < above.size and above[passed].end <= start { passed += 1 }
      area = Area { left: start, top: y, right: end, bottom: y + 1, pixels: end - start }

      runs.push(Run { start, end, group: add_run(edit groups, area, above[passed..]) })
    })

    each_run(marks.row(y), (start, _) => {
      run = runs[runs.partition_point(each => each.end <= start)]
      root = find_root(edit groups, run.group)
      groups[root].is_marked = true
    })

    swap(edit above, edit runs)
    runs.clear()
  }

  var areas = List<Area>()
  for at, group in groups {
    if group.parent == at and not group.is_marked { areas.push(group.area) }
  }

  areas
}

// Whether this is one pixel that touches a larger area at a corner. A sharp point that runs at a
// slant, such as a star's, often ends in one.
pub fn Area.is_loose_tip(self, mask: Mask) -> Bool {
  @pixels == 1 and [(-1, -1), (1, -1), (-1, 1), (1, 1)].any(((dx, dy)) => {
    x = @left + dx
    y = @top + dy
    mask.has(x, y) and (mask.has(x + dx, y) or mask.has(x, y + dy))
  })
}

// Calls `visit` with where each run of set bits starts, and where it has ended.
inline fn each_run(row: [u64], visit: fn(Int, Int)) {
  var start: Int? = none
  for at, word in row {
    var changes = word ^ ((word <<% 1) | (if start is none { 0 } else { 1 }))
    while changes != 0 {
      x = 64 * at + changes.trailing_zeros()
      changes &= changes - 1
      if start.take() is some(from) { visit(from, x) } else { start = x }
    }
  }

  if start is some(from) { visit(from, 64 * row.size) }
}

// Joins a run to the ones that it touches, which are at the front of `above`, and returns its
// group.
fn add_run(edit groups: List<Group>, run: Area, above: [Run]) -> Size {
  touching = above[..above.find_where(other => other.start >= run.right) else above.size]
  [first, ..] = touching else {
    groups.push(Group { parent: groups.size, area: run, is_marked: false })
    return groups.size - 1
  }

  var root = find_root(edit groups, first.group)
  for other in touching[1..] {
    other_root = find_root(edit groups, other.group)
    if other_root == root { continue }
    child = max(root, other_root)
    root = min(root, other_root)
    groups[child].parent = root
    groups[root].area.absorb(groups[child].area)
    groups[root].is_marked |= groups[child].is_marked
  }

  groups[root].area.absorb(run)
  root
}

fn find_root(edit groups: [Group], group: Size) -> Size {
  var at = group
  while groups[at].parent != at {
    groups[at].parent = groups[groups[at].parent].parent  // This shortens later searches.
    at = groups[at].parent
  }

  at
}

fn Area.absorb(edit self, later: Area) {
  @left = min(@left, later.left)
  @right = max(@right, later.right)
  @bottom = max(@bottom, later.bottom)
  @pixels += later.pixels
}
