import random
import ./drawings { full_mask, mask_of, mask_where }
import ./model

type TestWidth = Int where 1 <= it <= 130

fn sizes(drawing: Str, marks: Str) -> List<Int> {
  mask = mask_of(drawing)
  unmarked_areas(mask, Seams.empty(mask.width), mask_of(marks)).map(area => area.pixels)
}

test "pixels that meet at a corner are separate areas" {
  expect sizes("##. ..#", "... ...") == [2, 1]
}

test "a mark in one arm counts for arms that join it further down" {
  expect sizes("#.#.# ###.#", "..#.. .....") == [2]
}

test "a run can reach the end of its last word" {
  width = each(64, 128)
  areas = unmarked_areas(full_mask(width, 1), Seams.empty(width), Mask.empty(width, 0, 1))
  expect areas[0].pixels == width
}

test "it finds the same areas as a flood fill" (seed: u32, width: TestWidth) {
  var rng = random.new(seed)
  density = rng.float()
  mask = mask_where(width, 1, 10, (_, _) => rng.chance(density))
  marks = mask_where(width, 1, 10, (x, y) => mask.has(x, y) and rng.chance(0.01))
  expect unmarked_areas(mask, Seams.empty(width), marks)
    == model.areas_without(mask, (x, y) => marks.has(x, y))
}

test "a lone pixel is a tip only if a larger area touches it" {
  mask = mask_of("#...#. .##..#")
  areas = unmarked_areas(mask, Seams.empty(6), Mask.empty(6, 0, 2))
  expect areas.map(area => area.is_loose_tip(mask, Seams.empty(6))) == [true, false, false, false]
}

test "a seam parts an area, unless there's a gap in it" {
  (above, expected) = each(("... ###", "[3, 1, 2]"), ("... ##.", "[5, 1]"))
  seams = Seams { left: mask_of("... .#."), above: mask_of(above) }
  areas = unmarked_areas(full_mask(3, 2), seams, Mask.empty(3, 0, 2))
  expect "{areas.map(area => area.pixels)}" == expected
}

test "it finds the same areas as a flood fill that stops at seams" (seed: u32, width: TestWidth) {
  var rng = random.new(seed)
  (density, seam_density, mark_density) = (rng.float().sqrt(), rng.float(), rng.float().powi(4))
  mask = mask_where(width, 1, 10, (_, _) => rng.chance(density))
  marks = mask_where(width, 1, 10, (x, y) => mask.has(x, y) and rng.chance(mark_density))
  seams = Seams {
    left: mask_where(width, 0, 8, (_, _) => rng.chance(seam_density)),
    above: mask_where(width, 3, 10, (_, _) => rng.chance(seam_density)),
  }

  expect unmarked_areas(mask, seams, marks)
    == model.seamed_areas_without(mask, seams, (x, y) => marks.has(x, y))
}

test "lone pixels that seams part from each other aren't tips" {
  mask = full_mask(2, 2)
  seams = Seams { left: mask_of(".# .#"), above: mask_of(".. ##") }
  areas = unmarked_areas(mask, seams, Mask.empty(2, 0, 2))
  expect areas.map(area => area.is_loose_tip(mask, seams)) == [false, false, false, false]
}

test "a pixel isn't the tip of an area that it meets only across a seam" {
  mask = full_mask(3, 1)
  seams = Seams { left: mask_of(".#."), above: mask_of("...") }
  areas = unmarked_areas(mask, seams, Mask.empty(3, 0, 1))
  expect areas.map(area => (area.pixels, area.is_loose_tip(mask, seams)))
    == [(1, false), (2, false)]
}
