import random
import ./drawings { full_mask, mask_of, mask_where }
import ./model

type TestWidth = Int where 1 <= it <= 130

fn sizes(drawing: Str, marks: Str) -> List<Int> {
  unmarked_areas(mask_of(drawing), mask_of(marks)).map(area => area.pixels)
}

test "pixels that meet at a corner are separate areas" {
  expect sizes("##. ..#", "... ...") == [2, 1]
}

test "a mark in one arm counts for arms that join it further down" {
  expect sizes("#.#.# ###.#", "..#.. .....") == [2]
}

test "a run can reach the end of its last word" {
  width = each(64, 128)
  expect unmarked_areas(full_mask(width, 1), Mask.empty(width, 0, 1))[0].pixels == width
}

test "it finds the same areas as a flood fill" (seed: u32, width: TestWidth) {
  var rng = random.new(seed)
  density = rng.float()
  mask = mask_where(width, 1, 10, (_, _) => rng.chance(density))
  marks = mask_where(width, 1, 10, (x, y) => mask.has(x, y) and rng.chance(0.01))
  expect unmarked_areas(mask, marks) == model.areas_without(mask, (x, y) => marks.has(x, y))
}

test "a lone pixel is a tip only if a larger area touches it" {
  mask = mask_of("#...#. .##..#")
  areas = unmarked_areas(mask, Mask.empty(6, 0, 2))
  expect areas.map(area => area.is_loose_tip(mask)) == [true, false, false, false]
}
