// A union-find of the runs that have been read so far. Each patch is a piece of one area of a mask.
part proofs/patches

import ./area { Area, are_unmarked_areas, has_mark }
import ./mask { Mask }
import ./pixel { Pixel, Walk, a_run_is_joined, are_joined, joined_pixels_share_an_area }
import ./run { Run }
import ./seams { Seams }

// Only a root, which is its own parent, is up to date. `seed` is one of its pixels.
type Patch { parent: Size, area: Area, is_marked: Bool, seed: ProofOnly<Pixel> }

// Records a run, with its row and the patch that it was given.
spec data Entry { run: Run, y: Int, patch: Size }

pub type Patches {
  list: List<Patch>,
  entries: ProofOnly<List<Entry>>,
  pub readonly mask: ProofOnly<Mask>,
  pub readonly seams: ProofOnly<Seams>,
  pub readonly marks: ProofOnly<Mask>,
}
  claim parents_come_first(@list)
  claim every pixel: Pixel { entered_patch(@entries, pixel) < @list.size }

  // A root has no pixel of another area, and no mark or edge that its own area doesn't have.
  claim every root, patch in @list {
    if root_of(@list, root) == root {
      root_of(@list, entered_patch(@entries, patch.seed)) == root
        and patch.area.is_tight(@mask, @seams, patch.seed)
        and (has_mark(@mask, @seams, @marks, patch.seed) or not patch.is_marked)
    }
  }
  claim every pixel: Pixel {
    root = root_of(@list, entered_patch(@entries, pixel))
    if root >= 0 {
      are_joined(@mask, @seams, @list[root].seed, pixel) and @list[root].area.contains(pixel)
    }
  }

spec fn parents_come_first(list: [Patch]) -> Bool {
  every at, patch in list { patch.parent <= at }
}

// This is -1 if there's no such patch.
spec fn root_of(list: [Patch], patch: Int) -> Int {
  opaque

  decreases max(patch, 0)
  claim if 0 <= patch < list.size {
    0 <= result <= patch and list[result].parent >= result
  } else {
    result == -1
  }

  claim if 0 <= patch < list.size { (result == patch) == (list[patch].parent >= patch) }

  if not (0 <= patch < list.size) { return -1 }
  if list[patch].parent < patch { root_of(list, list[patch].parent) } else { patch }
}

spec fn entered_patch(entries: [Entry], pixel: Pixel) -> Int {
  claim result >= -1

  last = entries.last() else return -1
  if last.run.has(last.y, pixel) {
    last.patch
  } else {
    entered_patch(entries[..entries.size - 1], pixel)
  }
}

// The patch that a pixel's run was given, or -1 if it hasn't been added.
pub spec fn Patches.patch_at(self, pixel: Pixel) -> Int { entered_patch(@entries, pixel) }

pub spec fn Patches.root_at(self, pixel: Pixel) -> Int { root_of(@list, @patch_at(pixel)) }

pub spec fn Patches.is_marked_at(self, pixel: Pixel) -> Bool {
  @root_at(pixel) >= 0 and @list[@root_at(pixel)].is_marked
}

// Whether no patch has been split, or has lost its mark.
pub spec fn Patches.builds_on(self, earlier: Patches) -> Bool {
  @mask == earlier.mask
    and @seams == earlier.seams
    and @marks == earlier.marks
    and (every a: Pixel, b: Pixel {
      if earlier.root_at(a) == earlier.root_at(b) and earlier.root_at(a) >= 0 {
        @root_at(a) == @root_at(b)
      }
    })
    and every pixel: Pixel {
      if earlier.is_marked_at(pixel) { @is_marked_at(pixel) }
    }
}

pub spec fn Patches.has_added(self, earlier: Patches, run: Run, y: Size, patch: Size) -> Bool {
  every pixel: Pixel {
    @patch_at(pixel) == if run.has(y, pixel) { patch } else { earlier.patch_at(pixel) }
  }
}

pub fn Patches.new(mask: Mask, seams: Seams, marks: Mask) -> Patches {
  claim result.mask == mask and result.seams == seams and result.marks == marks
  claim every pixel: Pixel { result.patch_at(pixel) == -1 }

  Patches {
    list: [],
    entries: proof_only([]),
    mask: proof_only(mask),
    seams: proof_only(seams),
    marks: proof_only(marks),
  }
}

// Adds a run as a new patch, and returns that.
pub fn Patches.start(edit self, run: Run, y: Size) -> Size {
  proved require @lacks(run, y)
  claim @builds_on(old self)
  claim @has_added(old self, run, y, result)

  proof a_run_is_a_piece(@mask, @seams, run, y)
  patch = @list.size
  seed: ProofOnly<Pixel> = proof_only(run.first(y))
  @list.push(Patch { parent: patch, area: Area.of_run(run, y), is_marked: false, seed })
  @entries = proof_only(@entries + [Entry { run, y, patch }])
  prove every other in 0..patch { root_of(@list, other) == root_of(old @list, other) }
  prove every pixel: Pixel {
    entered_patch(@entries, pixel)
      == if run.has(y, pixel) { patch } else { entered_patch(old @entries, pixel) }
  }

  patch
}

// Adds a run to a patch of the same area.
pub fn Patches.extend(edit self, patch: Size, run: Run, y: Size) {
  proved require @lacks(run, y), @is_in_area_of(patch, run.first(y))
  claim @builds_on(old self)
  claim @has_added(old self, run, y, patch)

  proof a_run_is_a_piece(@mask, @seams, run, y)
  proof seed_shares_its_area(self, patch, run.first(y))
  root = find_root(edit @list, patch)
  spec before = @list
  @list[root].area.absorb(Area.of_run(run, y))
  @entries = proof_only(@entries + [Entry { run, y, patch }])
  prove every other in 0..@list.size { root_of(@list, other) == root_of(before, other) }
  prove every pixel: Pixel {
    entered_patch(@entries, pixel)
      == if run.has(y, pixel) { patch } else { entered_patch(old @entries, pixel) }
  }
}

// Makes one patch of two, which are both in the area of this pixel.
pub fn Patches.merge(edit self, first: Size, second: Size, pixel: ProofOnly<Pixel>) {
  proved require @is_in_area_of(first, pixel), @is_in_area_of(second, pixel)
  claim @builds_on(old self)
  claim every each: Pixel { @patch_at(each) == (old self).patch_at(each) }
  claim every a: Pixel, b: Pixel {
    if @patch_at(a) == first and @patch_at(b) == second { @root_at(a) == @root_at(b) }
  }

  proof seed_shares_its_area(self, first, pixel)
  proof seed_shares_its_area(self, second, pixel)
  first_root = find_root(edit @list, first)
  second_root = find_root(edit @list, second)
  if first_root == second_root { return }
  (root, child) = (min(first_root, second_root), max(first_root, second_root))
  spec before = @list
  @list[child].parent = root
  @list[root].area.absorb(@list[child].area)
  @list[root].is_marked |= @list[child].is_marked
  prove every other: Pixel {
    are_joined(@mask, @seams, before[root].seed, other)
      == are_joined(@mask, @seams, before[child].seed, other)
  }

  prove before[root].area.is_tight(@mask, @seams, before[root].seed)
  prove before[child].area.is_tight(@mask, @seams, before[child].seed)
  prove @list[root].area.is_tight(@mask, @seams, before[root].seed)
  prove has_mark(@mask, @seams, @marks, before[root].seed) or not @list[root].is_marked
  prove every other in 0..@list.size {
    root_of(@list, other)
      == if root_of(before, other) == child { root } else { root_of(before, other) }
  }
}

// Marks the patch that has this marked pixel.
pub fn Patches.mark(edit self, patch: Size, pixel: ProofOnly<Pixel>) {
  proved require @patch_at(pixel) == patch, pixel.is_in(@marks)
  claim @builds_on(old self)
  claim every each: Pixel { @patch_at(each) == (old self).patch_at(each) }
  claim @is_marked_at(pixel)

  root = find_root(edit @list, patch)
  spec before = @list
  @list[root].is_marked = true
  prove every other in 0..@list.size { root_of(@list, other) == root_of(before, other) }
}

// Whether all of the mask's pixels above this row have been added, and no others, with each in the
// same patch as its neighbors.
pub spec fn Patches.has_rows_above(self, y: Int) -> Bool {
  @keeps_neighbors_together() and every pixel: Pixel {
    (@patch_at(pixel) >= 0) == (pixel.is_in(@mask) and pixel.y < y)
  }
}

pub spec fn Patches.keeps_neighbors_together(self) -> Bool {
  every a: Pixel, b: Pixel {
    if @patch_at(a) >= 0 and @patch_at(b) >= 0 and a.touches(b, @seams) {
      @root_at(a) == @root_at(b)
    }
  }
}

pub spec fn Patches.has_marks_above(self, y: Int) -> Bool {
  every pixel: Pixel {
    if pixel.is_in(@marks) and pixel.y < y { @is_marked_at(pixel) }
  }
}

pub fn Patches.unmarked_areas(self) -> List<Area> {
  proved require @has_rows_above(@mask.bottom), @has_marks_above(@mask.bottom)
  claim are_unmarked_areas(result, @mask, @seams, @marks)

  proof patches_are_whole_areas(self)
  var areas = List<Area>()
  for at, patch in @list {
    invariant every done in 0..at {
      if @list[done].parent == done and not @list[done].is_marked { areas.has(@list[done].area) }
    }

    if patch.parent == at and not patch.is_marked { areas.push(patch.area) }
  }

  areas
}

// Whether these are pixels of the mask that haven't been added yet.
pub spec fn Patches.lacks(self, run: Run, y: Size) -> Bool {
  run.start < run.end and run.is_unbroken(@mask, @seams, y) and every pixel: Pixel {
    if run.has(y, pixel) { @patch_at(pixel) == -1 }
  }
}

pub spec fn Patches.is_in_area_of(self, patch: Size, pixel: Pixel) -> Bool {
  any member: Pixel {
    @patch_at(member) == patch and are_joined(@mask, @seams, pixel, member)
  }
}

fn find_root(edit list: [Patch], patch: Size) -> Size {
  proved require parents_come_first(list)
  claim result == root_of(old list, patch)
  claim has_same_patches(list, old list)

  var at = patch
  while list[at].parent != at {
    invariant root_of(old list, at) == root_of(old list, patch) and has_same_patches(list, old list)

    spec before = list
    list[at].parent = list[list[at].parent].parent  // This shortens later searches.
    prove root_of(before, list[at].parent) == root_of(before, at)

    at = list[at].parent
  }

  at
}
