// Finds the areas of a mask, which are the sets of pixels that are joined side to side. Pixels
// that meet only at a corner aren't joined, or half of a counterchanged figure would count as part
// of the field on the division's other side. Nor are two with a seam between them.
//
// It reads each row as runs of pixels, and joins those to the runs above them by union-find.
part proofs/area

import ./mask { Mask }
import ./patches { Patches, a_run_is_a_piece }
import ./pixel {
  Pixel, a_lone_pixel_is_its_own_area, are_joined, joined_pixels_share_an_area,
  neighbors_are_joined,
}
import ./run { Run, are_runs_of, read_runs }
import ./seams { Seams }

// `right` and `bottom` are just past the area.
pub data Area { left: Int, top: Int, right: Int, bottom: Int, pixels: Int }

pub fn Area.of_run(run: Run, y: Int) -> Area {
  Area { left: run.start, top: y, right: run.end, bottom: y + 1, pixels: run.end - run.start }
}

pub spec fn Area.contains(self, pixel: Pixel) -> Bool {
  @left <= pixel.x < @right and @top <= pixel.y < @bottom
}

// Whether this pixel's area reaches all four sides, and the count tells if it's a lone pixel.
pub spec fn Area.is_tight(self, mask: Mask, seams: Seams, pixel: Pixel) -> Bool {
  @pixels >= 1
    and (@pixels == 1) == (@right == @left + 1 and @bottom == @top + 1)
    and (any other: Pixel { are_joined(mask, seams, pixel, other) and other.x == @left })
    and (any other: Pixel {
      are_joined(mask, seams, pixel, other) and other.x == @right - 1
    })
    and (any other: Pixel { are_joined(mask, seams, pixel, other) and other.y == @top })
    and any other: Pixel {
      are_joined(mask, seams, pixel, other) and other.y == @bottom - 1
    }
}

// Whether this is the smallest rectangle that holds all of this pixel's area.
pub spec fn Area.is_around(self, mask: Mask, seams: Seams, pixel: Pixel) -> Bool {
  opaque

  claim if result { pixel.is_in(mask) }

  @is_tight(mask, seams, pixel) and every other: Pixel {
    if are_joined(mask, seams, pixel, other) { @contains(other) }
  }
}

pub spec fn has_mark(mask: Mask, seams: Seams, marks: Mask, pixel: Pixel) -> Bool {
  any other: Pixel { are_joined(mask, seams, pixel, other) and other.is_in(marks) }
}

// Whether the list has every area that's without a mark, and nothing else.
pub spec fn are_unmarked_areas(areas: [Area], mask: Mask, seams: Seams, marks: Mask) -> Bool {
  (every pixel: Pixel {
    if pixel.is_in(mask) and not has_mark(mask, seams, marks, pixel) {
      any area in areas { area.is_around(mask, seams, pixel) }
    }
  })
    and every area in areas {
      any pixel: Pixel {
        area.is_around(mask, seams, pixel) and not has_mark(mask, seams, marks, pixel)
      }
    }
}

// Returns the areas that have none of the marks in them, in the order of their first pixels.
pub fn unmarked_areas(mask: Mask, seams: Seams, marks: Mask) -> List<Area> {
  proved require every pixel: Pixel {
    if pixel.is_in(marks) { pixel.is_in(mask) }
  }

  claim are_unmarked_areas(result, mask, seams, marks)

  var patches = Patches.new(mask, seams, marks), above = Row {}, row = Row {}, marked = List<Run>()
  for y in mask.top..mask.bottom {
    // The patches are the areas as far as the rows above show them, with the marks in those rows.
    invariant patches.has_rows_above(y) and patches.has_marks_above(y)

    read_runs(mask, seams, y, edit row.runs)
    row.add_to(edit patches, above, seams, y)
    read_runs(marks, seams, y, edit marked)
    row.mark(edit patches, marked, proof_only(y))
    swap(edit above, edit row)
  }

  patches.unmarked_areas()
}

// `patches` has the patch of each run.
type Row { runs: List<Run> = [], patches: List<Size> = [] }

fn Row.add_to(edit self, edit patches: Patches, above: Row, seams: Seams, y: Size) {
  proved require patches.seams == seams,
    patches.has_rows_above(y),
    above.is_added(patches, y - 1),
    are_runs_of(@runs, patches.mask, patches.seams, y)
  claim patches.builds_on(old patches) and patches.has_rows_above(y + 1) and @is_added(patches, y)

  @patches.clear()
  var first = 0, unparted = List<Size>()
  for at, run in @runs {
    invariant @runs == old @runs and @patches.size == at and @agrees_with(patches, y)
    invariant patches.builds_on(old patches) and patches.keeps_neighbors_together()
    invariant every pixel: Pixel {
      (patches.patch_at(pixel) >= 0)
        == (pixel.is_in(patches.mask)
          and (pixel.y < y or pixel.y == y and at > 0 and pixel.x < @runs[at - 1].end))
    }

    (start, end) = run.overlapping(above.runs, first)
    first = start
    touching: [Size] = if seams.above.top <= y < seams.above.bottom {
      above.find_touching(start, end, run, seams, y, edit unparted)
      unparted[..]
    } else {
      above.patches[start..end]
    }

    proof touching_runs_have_the_patches_above(patches, above, touching, run, y, start, end)

    @patches.push(add_run(edit patches, run, y, touching))
  }
}

// Replaces the list's patches with those of the runs from `start` to `end` that the one below
// touches.
fn Row.find_touching(
  self,
  start: Size,
  end: Size,
  below: Run,
  seams: Seams,
  y: Size,
  edit touching: List<Size>,
) {
  proved require start <= end <= @runs.size, @patches.size == @runs.size
  claim @are_touching(touching, start, end, below, seams, y)

  touching.clear()
  for at in start..end {
    if below.touches(@runs[at], seams, y) { touching.push(@patches[at]) }
  }
}

// Joins a run to the patches that it touches, and returns its patch.
fn add_run(edit patches: Patches, run: Run, y: Size, touching: [Size]) -> Size {
  proved require patches.lacks(run, y), are_patches_above(touching, patches, run, y)
  proved require patches.keeps_neighbors_together()
  proved require every pixel: Pixel {
    if patches.patch_at(pixel) >= 0 {
      pixel.y < y
        or pixel.y == y and pixel.x < run.start and not pixel.touches(run.first(y), patches.seams)
    }
  }

  claim patches.builds_on(old patches) and patches.keeps_neighbors_together()
  claim patches.has_added(old patches, run, y, result)

  [first, ..] = touching else return patches.start(run, y)
  patches.extend(first, run, y)
  for at in 1..touching.size {
    invariant patches.builds_on(old patches) and patches.has_added(old patches, run, y, first)
    invariant every done in 0..at {
      every pixel: Pixel {
        if patches.patch_at(pixel) == touching[done] {
          patches.root_at(pixel) == patches.root_at(run.first(y))
        }
      }
    }

    patches.merge(first, touching[at], proof_only(run.first(y)))
  }

  first
}

fn Row.mark(self, edit patches: Patches, marked: [Run], y: ProofOnly<Int>) {
  proved require @is_added(patches, y), are_runs_of(marked, patches.marks, patches.seams, y)
  proved require patches.has_marks_above(y)
  proved require every pixel: Pixel {
    if pixel.is_in(patches.marks) { pixel.is_in(patches.mask) }
  }

  claim patches.builds_on(old patches) and patches.has_marks_above(y + 1)
  claim every pixel: Pixel { patches.patch_at(pixel) == (old patches).patch_at(pixel) }

  for at, mark in marked {
    invariant every done in 0..at {
      every pixel: Pixel {
        if marked[done].has(y, pixel) { patches.is_marked_at(pixel) }
      }
    }

    holder = @runs.partition_point(run => run.end <= mark.start)
    prove holder < @runs.size and @runs[holder].has(y, mark.first(y))
    prove mark.end <= @runs[holder].end
    patches.mark(@patches[holder], proof_only(mark.first(y)))
  }
}

// Whether this is one pixel that touches a larger area at a corner. A sharp point that runs at a
// slant, such as a star's, often ends in one.
pub fn Area.is_loose_tip(self, mask: Mask, seams: Seams) -> Bool {
  claim every pixel: Pixel {
    if @is_around(mask, seams, pixel) { result == pixel.is_tip(mask, seams) }
  } by {
    only_a_lone_pixel_counts_one(self, mask, seams, pixel)
  }

  @pixels == 1 and [(-1, -1), (1, -1), (-1, 1), (1, 1)].any(((dx, dy)) => {
    is_in_larger_area(mask, seams, @left + dx, @top + dy)
  })
}

fn is_in_larger_area(mask: Mask, seams: Seams, x: Int, y: Int) -> Bool {
  claim result == Pixel { x, y }.is_in_larger_area(mask, seams)

  mask.has(x, y)
    and (mask.has(x - 1, y) and not seams.left.has(x, y)
      or mask.has(x + 1, y) and not seams.left.has(x + 1, y)
      or mask.has(x, y - 1) and not seams.above.has(x, y)
      or mask.has(x, y + 1) and not seams.above.has(x, y + 1))
}

pub fn Area.absorb(edit self, other: Area) {
  @left = min(@left, other.left)
  @top = min(@top, other.top)
  @right = max(@right, other.right)
  @bottom = max(@bottom, other.bottom)
  @pixels += other.pixels
}
