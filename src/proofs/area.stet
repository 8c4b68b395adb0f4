// Terms and lemmas for the proof that each run is joined to just the runs that it touches.
part of area

spec fn Row.is_added(self, groups: Groups, y: Int) -> Bool {
  are_runs_of(@runs, groups.mask, groups.seams, y)
    and @groups.size == @runs.size
    and @agrees_with(groups, y)
}

spec fn Row.agrees_with(self, groups: Groups, y: Int) -> Bool {
  @groups.size <= @runs.size and every at in 0..@groups.size {
    every pixel: Pixel {
      if @runs[at].has(y, pixel) { groups.group_at(pixel) == @groups[at] }
    }
  }
}

spec fn Row.are_touching(
  self,
  touching: [Size],
  start: Int,
  end: Int,
  below: Run,
  seams: Seams,
  y: Size,
) -> Bool {
  0 <= start
    and end <= @runs.size
    and @groups.size == @runs.size
    and (every at in start..end {
      if below.is_open_to(@runs[at], seams, y) { touching.has(@groups[at]) }
    })
    and every group in touching {
      any at in start..end {
        group == @groups[at] and below.is_open_to(@runs[at], seams, y)
      }
    }
}

spec fn are_groups_above(touching: [Size], groups: Groups, run: Run, y: Size) -> Bool {
  (every group in touching { groups.is_in_area_of(group, run.first(y)) }) and every pixel: Pixel {
    if run.has(y - 1, pixel)
        and not groups.seams.above.covers(pixel.x, y)
        and groups.group_at(pixel) >= 0 {
      any group in touching { group == groups.group_at(pixel) }
    }
  }
}

proof fn touching_runs_have_the_groups_above(
  groups: Groups,
  above: Row,
  touching: [Size],
  run: Run,
  y: Size,
  start: Size,
  end: Size,
) {
  require above.is_added(groups, y - 1), groups.lacks(run, y)
  require above.are_touching(touching, start, end, run, groups.seams, y)
  require every at, other in above.runs { run.overlaps(other) == (start <= at < end) }
  claim are_groups_above(touching, groups, run, y)

  a_run_is_a_piece(groups.mask, groups.seams, run, y)
  prove every at in start..end, x in run.start..run.end {
    if above.runs[at].start <= x < above.runs[at].end and not groups.seams.above.covers(x, y) {
      groups.is_in_area_of(above.groups[at], run.first(y))
    }
  } by {
    joined_pixels_share_an_area(groups.mask, groups.seams, run.first(y), Pixel { x, y })
    neighbors_are_joined(groups.mask, groups.seams, Pixel { x, y }, Pixel { x, y: y - 1 })
  }
}

proof fn only_a_lone_pixel_counts_one(area: Area, mask: Mask, seams: Seams, pixel: Pixel) {
  require area.is_around(mask, seams, pixel)
  claim (area.pixels == 1) == pixel.is_alone(mask, seams)
  claim if area.pixels == 1 { area.left == pixel.x and area.top == pixel.y }

  neighbors_are_joined(mask, seams, pixel, pixel)
  if pixel.is_alone(mask, seams) {
    a_lone_pixel_is_its_own_area(mask, seams, pixel)
  } else {
    prove every x in pixel.x - 1..pixel.x + 2, y in pixel.y - 1..pixel.y + 2 {
      if mask.covers(x, y) and pixel.touches(Pixel { x, y }, seams) { area.pixels != 1 }
    }
  }
}
