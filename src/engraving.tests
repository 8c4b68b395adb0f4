import random
import ./drawings { drawing_of, full_mask, mask_of, mask_where, random_canvas }
import ./model

type TestWidth = Int where 1 <= it <= 140
type TestLine = Int where 0 <= it <= 3

fn blank(room_needed: Size = 1) -> Hatching {
  Hatching { pattern: Pattern.new(1, 1, (_, _) => false), room_needed }
}

test "a pattern carries on behind another color" {
  var canvas = Canvas.new(full_mask(13, 1), 2)
  canvas.paint(mask_of(".....###....."), 1)
  stripes = Hatching { pattern: Pattern.new(3, 1, (x, _) => x == 0), room_needed: 3 }
  expect drawing_of(engrave(canvas, [stripes, blank()], 0).ink) == "#..#.....#..#"
}

test "the rim and the line between two colors are equally wide" {
  var canvas = Canvas.new(full_mask(12, 7), 2)
  canvas.paint(mask_where(12, 0, 7, (x, _) => x >= 6), 1)
  line = each(0..4)
  middle = ["............", "#....#.....#", "##...##...##", "###.###..###"][line]
  expect drawing_of(engrave(canvas, [blank(), blank()], line).ink).words().get(3) == middle
}

test "each pixel is paper, outline, or its color's tile at that place" (
  seed: u32,
  width: TestWidth,
  line: TestLine,
) {
  var rng = random.new(seed)
  canvas = random_canvas(edit rng, width, 12)
  tiles = List.filled_by(
    3,
    _ => mask_where(1 + rng.below(9), 0, 1 + rng.below(5), (_, _) => rng.chance(0.5)),
  )
  patterns = tiles.map(tile => Pattern.new(tile.width, tile.bottom, (x, y) => tile.has(x, y)))
  expected = mask_where(width, 0, 12, (x, y) => {
    color = canvas.planes.find_where(plane => plane.has(x, y)) else return false
    tile = tiles[color]
    model.is_outline(canvas, color, x, y, line) or tile.has(x % tile.width, y % tile.bottom)
  })

  expect engrave(canvas, patterns.map(pattern => Hatching { pattern, room_needed: 1 }), line).ink
    == expected
}

test "an area is small unless a square fits in it, clear of the outlines" (
  seed: u32,
  line: TestLine,
) {
  var rng = random.new(seed)
  canvas = random_canvas(edit rng, 70, 16)
  sides = List.filled_by(3, _ => 1 + rng.below(5))
  engraving = engrave(canvas, sides.map(side => blank(side)), line)
  for color, plane in canvas.planes {
    clear = mask_where(70, 0, 16, (x, y) => not model.is_outline(canvas, color, x, y, line))
    small = model.areas_without(plane, (x, y) => model.has_square(clear, x, y, sides[color]))
    expect engraving.small_areas[color] == small.filter(
      area => area.pixels > 1 or not model.is_beside_larger_area(plane, area.left, area.top)
    )
  }
}
