// Finds the areas of a mask, which are the groups of pixels that are joined side to side. Pixels
// that meet only at a corner aren't joined, or half of a counterchanged figure would count as part
// of the field on the division's other side.
//
// It reads each row as runs of pixels, and joins those to the runs above them by union-find.
import ./mask { Mask }
import ./run { Run, find_runs }

// `right` and `bottom` are just past the area.
pub data Area { left: Int, top: Int, right: Int, bottom: Int, pixels: Int }

// `groups` has the group of each run.
type Row { runs: List<Run> = [], groups: List<Size> = [] }

// Only a group that's its own parent is up to date. A parent always comes before its children.
type Group { parent: Size, area: Area, is_marked: Bool }

// Returns the areas that have none of the marks in them, in the order of their first pixels. The
// marks have to be pixels of the mask.
pub fn unmarked_areas(mask: Mask, marks: Mask) -> List<Area> {
  var groups = List<Group>(), above = Row {}, row = Row {}, marked = List<Run>()
  for y in mask.top..mask.bottom {
    find_runs(mask.row(y), edit row.runs)
    row.groups.clear()
    var first = 0
    for run in row.runs {
      while first < above.runs.size and above.runs[first].end <= run.start { first += 1 }
      var end = first
      while end < above.runs.size and above.runs[end].start < run.end { end += 1 }
      area = Area {
        left: run.start,
        top: y,
        right: run.end,
        bottom: y + 1,
        pixels: run.end - run.start,
      }

      row.groups.push(add_run(edit groups, area, above.groups[first..end]))
    }

    find_runs(marks.row(y), edit marked)
    for mark in marked {
      root =
        find_root(edit groups, row.groups[row.runs.partition_point(run => run.end <= mark.start)])
      groups[root].is_marked = true
    }

    swap(edit above, edit row)
  }

  var areas = List<Area>()
  for at, group in groups {
    if group.parent == at and not group.is_marked { areas.push(group.area) }
  }

  areas
}

// Whether this is one pixel that touches a larger area at a corner. A sharp point that runs at a
// slant, such as a star's, often ends in one.
pub fn Area.is_loose_tip(self, mask: Mask) -> Bool {
  @pixels == 1 and [(-1, -1), (1, -1), (-1, 1), (1, 1)].any(((dx, dy)) => {
    x = @left + dx
    y = @top + dy
    mask.has(x, y) and (mask.has(x + dx, y) or mask.has(x, y + dy))
  })
}

// Joins a run to the groups that it touches, and returns its group.
fn add_run(edit groups: List<Group>, run: Area, touching: [Size]) -> Size {
  [first, ..] = touching else {
    groups.push(Group { parent: groups.size, area: run, is_marked: false })
    return groups.size - 1
  }

  var root = find_root(edit groups, first)
  for other in touching[1..] {
    other_root = find_root(edit groups, other)
    if other_root == root { continue }
    child = max(root, other_root)
    root = min(root, other_root)
    groups[child].parent = root
    groups[root].area.absorb(groups[child].area)
    groups[root].is_marked |= groups[child].is_marked
  }

  groups[root].area.absorb(run)
  root
}

fn find_root(edit groups: [Group], group: Size) -> Size {
  var at = group
  while groups[at].parent != at {
    groups[at].parent = groups[groups[at].parent].parent  // This shortens later searches.
    at = groups[at].parent
  }

  at
}

fn Area.absorb(edit self, later: Area) {
  @left = min(@left, later.left)
  @right = max(@right, later.right)
  @bottom = max(@bottom, later.bottom)
  @pixels += later.pixels
}
