import random
import ./drawings { drawing_of, mask_of, mask_where }

type TestWidth = Int where 1 <= it <= 200

test "a mask has no pixels outside its rows and columns" {
  mask = mask_of("## .#")
  expect drawing_of(mask) == "## .#" and mask.count() == 3
  expect not mask.has(each(-1, 2, 64), 0) and not mask.has(1, each(-1, 2))
}

test "masks with different rows combine as their pixels do" (seed: u32, width: TestWidth) {
  var rng = random.new(seed)
  tall = mask_where(width, 1, 7, (_, _) => rng.chance(0.5))
  short = mask_where(width, 3, 5, (_, _) => rng.chance(0.5))
  var either = copy tall, only_tall = copy tall, both = copy short
  either.add(short)
  only_tall.remove(short)
  both.intersect(tall)
  expect either == mask_where(width, 1, 7, (x, y) => tall.has(x, y) or short.has(x, y))
  expect only_tall == mask_where(width, 1, 7, (x, y) => tall.has(x, y) and not short.has(x, y))
  expect both == mask_where(width, 3, 5, (x, y) => tall.has(x, y) and short.has(x, y))
}

test "trimming drops the blank rows at each end, and no others" {
  expect mask_of(".. #. .. .# ..").trimmed() == mask_where(2, 1, 4, (x, y) => y == 2 * x + 1)
  expect mask_of(".. ..").trimmed().words == []
}
