import random
import ./design { Source }
import ./drawings {
  drawing_of, full_mask, mask_of, mask_where, random_canvas, random_design, random_shape,
}
import ./model
import ./ruling { Ruling }

type TestWidth = Int where 1 <= it <= 140
type TestLine = Int where 0 <= it <= 3

fn blank(room_needed: Size = 1) -> Hatching {
  Hatching { pattern: Pattern.new(1, 1, (_, _) => false), room_needed }
}

fn unruled(width: Size, thickness: Size) -> Borders {
  Borders { thickness, ruled: Mask.empty(width, 0, 0), seams: Seams.empty(width) }
}

test "a pattern carries on behind another color" {
  var canvas = Canvas.new(full_mask(13, 1), 2)
  canvas.paint(mask_of(".....###....."), 1)
  stripes = Hatching { pattern: Pattern.new(3, 1, (x, _) => x == 0), room_needed: 3 }
  expect drawing_of(engrave(canvas, [stripes, blank()], unruled(13, 0)).ink) == "#..#.....#..#"
}

test "the rim and the line between two colors are equally wide" {
  var canvas = Canvas.new(full_mask(12, 7), 2)
  canvas.paint(mask_where(12, 0, 7, (x, _) => x >= 6), 1)
  line = each(0..4)
  middle = ["............", "#....#.....#", "##...##...##", "###.###..###"][line]
  ink = engrave(canvas, [blank(), blank()], unruled(12, line)).ink
  expect drawing_of(ink).words().get(3) == middle
}

fn expect_plain_ink(canvas: Canvas, tiles: [Mask], borders: Borders) {
  patterns = tiles.map(tile => Pattern.new(tile.width, tile.bottom, (x, y) => tile.has(x, y)))
  expected = mask_where(canvas.shield.width, 0, canvas.shield.bottom, (x, y) => {
    color = canvas.planes.find_where(plane => plane.has(x, y)) else return false
    tile = tiles[color]
    model.is_outline(canvas, color, x, y, borders) or tile.has(x % tile.width, y % tile.bottom)
  })

  expect engrave(canvas, patterns.map(pattern => Hatching { pattern, room_needed: 1 }), borders).ink
    == expected
}

fn random_tiles(edit rng: random.Rng, max_width: Int, max_height: Int) -> List<Mask> {
  List.filled_by(3, _ => {
    mask_where(1 + rng.below(max_width), 0, 1 + rng.below(max_height), (_, _) => rng.chance(0.5))
  })
}

test "each pixel is paper, outline, or its color's tile at that place" (
  seed: u32,
  width: TestWidth,
  line: TestLine,
) {
  var rng = random.new(seed)
  canvas = random_canvas(edit rng, width, 12)
  expect_plain_ink(canvas, random_tiles(edit rng, 9, 5), unruled(width, line))
}

test "tiles as large as a real key's repeat down a tall canvas" (seed: u32, line: TestLine) {
  var rng = random.new(seed)
  canvas = random_canvas(edit rng, 60 + rng.below(80), 70)
  expect_plain_ink(canvas, random_tiles(edit rng, 70, 33), unruled(canvas.shield.width, line))
}

fn expect_plain_small_areas(canvas: Canvas, sides: [Int], borders: Borders) {
  engraving = engrave(canvas, sides.map(side => blank(side)), borders)
  for color, side in sides {
    expect engraving.small_areas[color] == model.small_areas(canvas, color, side, borders)
  }
}

test "an area is small unless a square fits in it, clear of the outlines" (
  seed: u32,
  line: TestLine,
) {
  var rng = random.new(seed)
  canvas = random_canvas(edit rng, 70, 16)
  sides = List.filled_by(3, _ => 1 + rng.below(5))
  expect_plain_small_areas(canvas, sides, unruled(70, line))
}

test "areas are judged alike when they need as much room as in a real key" (
  seed: u32,
  line: TestLine,
) {
  var rng = random.new(seed)
  canvas = random_canvas(edit rng, 60 + rng.below(80), 70)
  sides = List.filled_by(3, _ => 6 + rng.below(20))
  expect_plain_small_areas(canvas, sides, unruled(canvas.shield.width, line))
}

test "ruled lines count as outlines, in the ink and in what's flagged" (seed: u32, line: TestLine) {
  var rng = random.new(seed), sources = List<Source>()
  canvas = random_canvas(edit rng, 70, 16)
  ruling = Ruling.of(random_design(edit rng, edit sources, 70, 16, 2), canvas.shield, line)
  borders = Borders { thickness: line, ruled: ruling.ink, seams: ruling.seams }
  expect_plain_ink(canvas, random_tiles(edit rng, 9, 5), borders)
  expect_plain_small_areas(canvas, List.filled_by(3, _ => 1 + rng.below(5)), borders)
}

test "a square has no room across a seam, even where there's no ink" (seed: u32, line: TestLine) {
  var rng = random.new(seed), borders = unruled(70, line)
  canvas = random_canvas(edit rng, 70, 16)
  for _ in 0..3 {
    inside = random_shape(edit rng, 70, 16).mask(canvas.shield)
    borders.seams.add(inside, mask_where(70, 0, 16, (x, y) => not inside.has(x, y)), 16)
  }

  expect_plain_small_areas(canvas, List.filled_by(3, _ => 1 + rng.below(5)), borders)
}

test "a rectangle is flagged if it's one pixel too narrow or too low, and not if it just fits" {
  room = each(2, 10, 16, 65)
  line = each(0, 3, 8)
  (short_across, short_down) = each((0, 0), (1, 0), (0, 1))
  (left, top) = (each(20, 60, 64), 20)
  (right, bottom) = (left + room + line - short_across, top + room + line - short_down)
  var canvas = Canvas.new(full_mask(160, 110), 2)
  canvas.paint(mask_where(160, top, bottom, (x, _) => left <= x < right), 1)

  area = Area { left, top, right, bottom, pixels: (right - left) * (bottom - top) }
  flagged = engrave(canvas, [blank(), blank(room)], unruled(160, line)).small_areas[1]
  expect flagged == List.filled(short_across + short_down, area)
}
