// Terms and lemmas for the proof that each run is joined to just the runs that it touches.
part of area

spec fn Row.is_added(self, patches: Patches, y: Int) -> Bool {
  are_runs_of(@runs, patches.mask, patches.seams, y)
    and @patches.size == @runs.size
    and @agrees_with(patches, y)
}

spec fn Row.agrees_with(self, patches: Patches, y: Int) -> Bool {
  @patches.size <= @runs.size and every at in 0..@patches.size {
    every pixel: Pixel {
      if @runs[at].has(y, pixel) { patches.patch_at(pixel) == @patches[at] }
    }
  }
}

spec fn Row.are_touching(
  self,
  touching: [Size],
  start: Int,
  end: Int,
  below: Run,
  seams: Seams,
  y: Size,
) -> Bool {
  0 <= start
    and end <= @runs.size
    and @patches.size == @runs.size
    and (every at in start..end {
      if below.is_open_to(@runs[at], seams, y) { touching.has(@patches[at]) }
    })
    and every patch in touching {
      any at in start..end {
        patch == @patches[at] and below.is_open_to(@runs[at], seams, y)
      }
    }
}

spec fn are_patches_above(touching: [Size], patches: Patches, run: Run, y: Size) -> Bool {
  (every patch in touching { patches.is_in_area_of(patch, run.first(y)) }) and every pixel: Pixel {
    if run.has(y - 1, pixel)
        and not patches.seams.above.covers(pixel.x, y)
        and patches.patch_at(pixel) >= 0 {
      any patch in touching { patch == patches.patch_at(pixel) }
    }
  }
}

proof fn touching_runs_have_the_patches_above(
  patches: Patches,
  above: Row,
  touching: [Size],
  run: Run,
  y: Size,
  start: Size,
  end: Size,
) {
  require above.is_added(patches, y - 1), patches.lacks(run, y)
  require above.are_touching(touching, start, end, run, patches.seams, y)
  require every at, other in above.runs { run.overlaps(other) == (start <= at < end) }
  claim are_patches_above(touching, patches, run, y)

  a_run_is_a_piece(patches.mask, patches.seams, run, y)
  prove every at in start..end, x in run.start..run.end {
    if above.runs[at].start <= x < above.runs[at].end and not patches.seams.above.covers(x, y) {
      patches.is_in_area_of(above.patches[at], run.first(y))
    }
  } by {
    joined_pixels_share_an_area(patches.mask, patches.seams, run.first(y), Pixel { x, y })
    neighbors_are_joined(patches.mask, patches.seams, Pixel { x, y }, Pixel { x, y: y - 1 })
  }
}

proof fn only_a_lone_pixel_counts_one(area: Area, mask: Mask, seams: Seams, pixel: Pixel) {
  require area.is_around(mask, seams, pixel)
  claim (area.pixels == 1) == pixel.is_alone(mask, seams)
  claim if area.pixels == 1 { area.left == pixel.x and area.top == pixel.y }

  neighbors_are_joined(mask, seams, pixel, pixel)
  if pixel.is_alone(mask, seams) {
    a_lone_pixel_is_its_own_area(mask, seams, pixel)
  } else {
    prove every x in pixel.x - 1..pixel.x + 2, y in pixel.y - 1..pixel.y + 2 {
      if mask.covers(x, y) and pixel.touches(Pixel { x, y }, seams) { area.pixels != 1 }
    }
  }
}
