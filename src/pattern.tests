import random
import ./drawings { mask_where }

type TileWidth = Int where 1 <= it <= 70
type TestWidth = Int where 1 <= it <= 1000

test "a strip is the tile, repeated at its own size" (
  seed: u32,
  tile_width: TileWidth,
  width: TestWidth,
) {
  var rng = random.new(seed)
  tile = mask_where(tile_width, 0, 3, (_, _) => rng.chance(0.5))
  pattern = Pattern.new(tile_width, 3, (x, y) => tile.has(x, y))
  expect pattern.strip(width) == mask_where(width, 0, 3, (x, y) => tile.has(x % tile_width, y))
}
