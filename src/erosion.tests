import random
import ./drawings { full_mask, mask_where }
import ./model

type TestWidth = Int where 1 <= it <= 140
type TestSide = Int where 1 <= it <= 9

test "eroding agrees with trying the square at each pixel" (
  seed: u32,
  width: TestWidth,
  side: TestSide,
) {
  var rng = random.new(seed)
  mask = mask_where(width, 1, 1 + rng.below(13), (_, _) => rng.chance(0.98))
  var eroded = copy mask
  erode(edit eroded, side)
  expect eroded == mask_where(width, 1, mask.bottom, (x, y) => model.has_square(mask, x, y, side))
}

test "a square may be wider than a word, or than the picture" {
  side = each(63, 64, 65, 127, 128, 129, 257, 280, 301, 1024)
  var mask = full_mask(300, 280)
  erode(edit mask, side)
  reach = (side - 1) / 2
  expect mask == mask_where(
    300,
    0,
    280,
    (x, y) => 0 <= x - reach <= 300 - side and 0 <= y - reach <= 280 - side,
  )
}
