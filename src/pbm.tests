import random
import ./drawings { mask_where }

type TestWidth = Int where 1 <= it <= 200

test "each pixel can be read back from the file" (seed: u32, width: TestWidth) {
  var rng = random.new(seed)
  ink = mask_where(width, 0, 5, (_, _) => rng.chance(0.5))
  file = encode(ink)
  bits = file.strip_prefix("P4\n{width} 5\n") else panic("the header is wrong")
  stride = (width + 7) / 8
  expect bits.size == 5 * stride
  expect ink
    == mask_where(width, 0, 5, (x, y) => (bits[y * stride + x / 8] >> (7 - x % 8)) & 1 == 1)
}
