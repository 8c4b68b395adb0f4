// A union-find of the runs that have been read so far. Each group is a piece of one area of a mask.
part proofs/groups

import ./area { Area, are_unmarked_areas, has_mark }
import ./mask { Mask }
import ./pixel { Pixel, Walk, a_run_is_joined, are_joined, joined_pixels_share_an_area }
import ./run { Run }
import ./seams { Seams }

// Only a root, which is its own parent, is up to date. `seed` is one of its pixels.
type Group { parent: Size, area: Area, is_marked: Bool, seed: ProofOnly<Pixel> }

// Records a run, with its row and the group that it was given.
spec data Entry { run: Run, y: Int, group: Size }

pub type Groups {
  list: List<Group>,
  entries: ProofOnly<List<Entry>>,
  pub readonly mask: ProofOnly<Mask>,
  pub readonly seams: ProofOnly<Seams>,
  pub readonly marks: ProofOnly<Mask>,
}
  claim parents_come_first(@list)
  claim every pixel: Pixel { entered_group(@entries, pixel) < @list.size }

  // A root has no pixel of another area, and no mark or edge that its own area doesn't have.
  claim every root, group in @list {
    if root_of(@list, root) == root {
      root_of(@list, entered_group(@entries, group.seed)) == root
        and group.area.is_tight(@mask, @seams, group.seed)
        and (has_mark(@mask, @seams, @marks, group.seed) or not group.is_marked)
    }
  }
  claim every pixel: Pixel {
    root = root_of(@list, entered_group(@entries, pixel))
    if root >= 0 {
      are_joined(@mask, @seams, @list[root].seed, pixel) and @list[root].area.contains(pixel)
    }
  }

spec fn parents_come_first(list: [Group]) -> Bool {
  every at, group in list { group.parent <= at }
}

// This is -1 if there's no such group.
spec fn root_of(list: [Group], group: Int) -> Int {
  opaque

  decreases max(group, 0)
  claim if 0 <= group < list.size {
    0 <= result <= group and list[result].parent >= result
  } else {
    result == -1
  }

  claim if 0 <= group < list.size { (result == group) == (list[group].parent >= group) }

  if not (0 <= group < list.size) { return -1 }
  if list[group].parent < group { root_of(list, list[group].parent) } else { group }
}

spec fn entered_group(entries: [Entry], pixel: Pixel) -> Int {
  claim result >= -1

  last = entries.last() else return -1
  if last.run.has(last.y, pixel) {
    last.group
  } else {
    entered_group(entries[..entries.size - 1], pixel)
  }
}

// The group that a pixel's run was given, or -1 if it hasn't been added.
pub spec fn Groups.group_at(self, pixel: Pixel) -> Int { entered_group(@entries, pixel) }

pub spec fn Groups.root_at(self, pixel: Pixel) -> Int { root_of(@list, @group_at(pixel)) }

pub spec fn Groups.is_marked_at(self, pixel: Pixel) -> Bool {
  @root_at(pixel) >= 0 and @list[@root_at(pixel)].is_marked
}

// Whether no group has been split, or has lost its mark.
pub spec fn Groups.builds_on(self, earlier: Groups) -> Bool {
  @mask == earlier.mask
    and @seams == earlier.seams
    and @marks == earlier.marks
    and (every a: Pixel, b: Pixel {
      if earlier.root_at(a) == earlier.root_at(b) and earlier.root_at(a) >= 0 {
        @root_at(a) == @root_at(b)
      }
    })
    and every pixel: Pixel {
      if earlier.is_marked_at(pixel) { @is_marked_at(pixel) }
    }
}

pub spec fn Groups.has_added(self, earlier: Groups, run: Run, y: Size, group: Size) -> Bool {
  every pixel: Pixel {
    @group_at(pixel) == if run.has(y, pixel) { group } else { earlier.group_at(pixel) }
  }
}

pub fn Groups.new(mask: Mask, seams: Seams, marks: Mask) -> Groups {
  claim result.mask == mask and result.seams == seams and result.marks == marks
  claim every pixel: Pixel { result.group_at(pixel) == -1 }

  Groups {
    list: [],
    entries: proof_only([]),
    mask: proof_only(mask),
    seams: proof_only(seams),
    marks: proof_only(marks),
  }
}

// Adds a run as a new group, and returns that.
pub fn Groups.start(edit self, run: Run, y: Size) -> Size {
  proved require @lacks(run, y)
  claim @builds_on(old self)
  claim @has_added(old self, run, y, result)

  proof a_run_is_a_piece(@mask, @seams, run, y)
  group = @list.size
  seed: ProofOnly<Pixel> = proof_only(run.first(y))
  @list.push(Group { parent: group, area: Area.of_run(run, y), is_marked: false, seed })
  @entries = proof_only(@entries + [Entry { run, y, group }])
  prove every other in 0..group { root_of(@list, other) == root_of(old @list, other) }
  prove every pixel: Pixel {
    entered_group(@entries, pixel)
      == if run.has(y, pixel) { group } else { entered_group(old @entries, pixel) }
  }

  group
}

// Adds a run to a group of the same area.
pub fn Groups.extend(edit self, group: Size, run: Run, y: Size) {
  proved require @lacks(run, y), @is_in_area_of(group, run.first(y))
  claim @builds_on(old self)
  claim @has_added(old self, run, y, group)

  proof a_run_is_a_piece(@mask, @seams, run, y)
  proof seed_shares_its_area(self, group, run.first(y))
  root = find_root(edit @list, group)
  spec before = @list
  @list[root].area.absorb(Area.of_run(run, y))
  @entries = proof_only(@entries + [Entry { run, y, group }])
  prove every other in 0..@list.size { root_of(@list, other) == root_of(before, other) }
  prove every pixel: Pixel {
    entered_group(@entries, pixel)
      == if run.has(y, pixel) { group } else { entered_group(old @entries, pixel) }
  }
}

// Makes one group of two, which are both in the area of this pixel.
pub fn Groups.merge(edit self, first: Size, second: Size, pixel: ProofOnly<Pixel>) {
  proved require @is_in_area_of(first, pixel), @is_in_area_of(second, pixel)
  claim @builds_on(old self)
  claim every each: Pixel { @group_at(each) == (old self).group_at(each) }
  claim every a: Pixel, b: Pixel {
    if @group_at(a) == first and @group_at(b) == second { @root_at(a) == @root_at(b) }
  }

  proof seed_shares_its_area(self, first, pixel)
  proof seed_shares_its_area(self, second, pixel)
  first_root = find_root(edit @list, first)
  second_root = find_root(edit @list, second)
  if first_root == second_root { return }
  (root, child) = (min(first_root, second_root), max(first_root, second_root))
  spec before = @list
  @list[child].parent = root
  @list[root].area.absorb(@list[child].area)
  @list[root].is_marked |= @list[child].is_marked
  prove every other: Pixel {
    are_joined(@mask, @seams, before[root].seed, other)
      == are_joined(@mask, @seams, before[child].seed, other)
  }

  prove before[root].area.is_tight(@mask, @seams, before[root].seed)
  prove before[child].area.is_tight(@mask, @seams, before[child].seed)
  prove @list[root].area.is_tight(@mask, @seams, before[root].seed)
  prove has_mark(@mask, @seams, @marks, before[root].seed) or not @list[root].is_marked
  prove every other in 0..@list.size {
    root_of(@list, other)
      == if root_of(before, other) == child { root } else { root_of(before, other) }
  }
}

// Marks the group that has this marked pixel.
pub fn Groups.mark(edit self, group: Size, pixel: ProofOnly<Pixel>) {
  proved require @group_at(pixel) == group, pixel.is_in(@marks)
  claim @builds_on(old self)
  claim every each: Pixel { @group_at(each) == (old self).group_at(each) }
  claim @is_marked_at(pixel)

  root = find_root(edit @list, group)
  spec before = @list
  @list[root].is_marked = true
  prove every other in 0..@list.size { root_of(@list, other) == root_of(before, other) }
}

// Whether all of the mask's pixels above this row have been added, and no others, with each in the
// same group as its neighbors.
pub spec fn Groups.has_rows_above(self, y: Int) -> Bool {
  @keeps_neighbors_together() and every pixel: Pixel {
    (@group_at(pixel) >= 0) == (pixel.is_in(@mask) and pixel.y < y)
  }
}

pub spec fn Groups.keeps_neighbors_together(self) -> Bool {
  every a: Pixel, b: Pixel {
    if @group_at(a) >= 0 and @group_at(b) >= 0 and a.touches(b, @seams) {
      @root_at(a) == @root_at(b)
    }
  }
}

pub spec fn Groups.has_marks_above(self, y: Int) -> Bool {
  every pixel: Pixel {
    if pixel.is_in(@marks) and pixel.y < y { @is_marked_at(pixel) }
  }
}

pub fn Groups.unmarked_areas(self) -> List<Area> {
  proved require @has_rows_above(@mask.bottom), @has_marks_above(@mask.bottom)
  claim are_unmarked_areas(result, @mask, @seams, @marks)

  proof groups_are_whole_areas(self)
  var areas = List<Area>()
  for at, group in @list {
    invariant every done in 0..at {
      if @list[done].parent == done and not @list[done].is_marked { areas.has(@list[done].area) }
    }

    if group.parent == at and not group.is_marked { areas.push(group.area) }
  }

  areas
}

// Whether these are pixels of the mask that haven't been added yet.
pub spec fn Groups.lacks(self, run: Run, y: Size) -> Bool {
  run.start < run.end and run.is_unbroken(@mask, @seams, y) and every pixel: Pixel {
    if run.has(y, pixel) { @group_at(pixel) == -1 }
  }
}

pub spec fn Groups.is_in_area_of(self, group: Size, pixel: Pixel) -> Bool {
  any member: Pixel {
    @group_at(member) == group and are_joined(@mask, @seams, pixel, member)
  }
}

fn find_root(edit list: [Group], group: Size) -> Size {
  proved require parents_come_first(list)
  claim result == root_of(old list, group)
  claim has_same_groups(list, old list)

  var at = group
  while list[at].parent != at {
    invariant root_of(old list, at) == root_of(old list, group) and has_same_groups(list, old list)

    spec before = list
    list[at].parent = list[list[at].parent].parent  // This shortens later searches.
    prove root_of(before, list[at].parent) == root_of(before, at)

    at = list[at].parent
  }

  at
}
