import random
import ./drawings { drawing_of, full_mask, mask_where, random_shape, rectangle }
import ./model

type TestWidth = Int where 1 <= it <= 192

test "a pixel is in a shape if its center is" {
  expect drawing_of(rectangle(0.6, 0.6, 3.4, 2.6).mask(full_mask(4, 3))) == ".... .##. .##."
}

test "shapes that share an edge share no pixel, and leave no gap" {
  region = full_mask(4, 1)
  expect drawing_of(rectangle(0.0, 0.0, 1.5, 1.0).mask(region)) == "#..."
  expect drawing_of(rectangle(1.5, 0.0, 4.0, 1.0).mask(region)) == ".###"
}

test "a shape that overhangs the picture sets no bit past its width" {
  region = full_mask(each(1, 63, 64, 65, 128), 2)
  expect rectangle(-9.0, -9.0, 300.0, 9.0).mask(region) == region
}

test "filling agrees with testing each pixel" (seed: u32, width: TestWidth) {
  var rng = random.new(seed)
  region = mask_where(width, 2, 12, (_, _) => rng.chance(0.9))
  shape = random_shape(edit rng, width, 14)
  expected = mask_where(width, 0, 14, (x, y) => region.has(x, y) and model.is_in(shape, x, y))
  var actual = Mask.empty(width, 0, 14)
  actual.add(shape.mask(region))
  expect actual == expected
}
