import random
import server/scenarios
import ./drawings { drawing_of }
import ./main { expect_notes, expect_refusal }
import ./mistakes { mistake_in }

fn tile_of(description: Str) -> Text {
  pattern = Key.parse("(color {description})").patterns["color"]
  drawing_of(pattern.strip(pattern.width))
}

fn refusal(text: Str) -> Text {
  mistake_in(() => { _ = Key.parse(text) })
}

test "each kind of pattern" {
  expect tile_of("blank") == "." and tile_of("solid") == "#"
  expect tile_of("horizontal (every 3)") == "### ... ..."
  expect tile_of("vertical (every 3) (weight 2)") == "##. ##. ##."
  expect tile_of("falling (every 3)") == "#.. .#. ..#"
  expect tile_of("rising (every 3)") == "#.. ..# .#."
  expect tile_of("dots (every 6) (weight 2)") == "##.... ##.... ...... ...##. ...##. ......"
  expect tile_of("(every 3) vertical horizontal") == "### #.. #.."
  expect tile_of("(tile .#. #.#)") == ".#. #.#"
}

test "a mistake in a key is refused" {
  expect refusal("(or blank)\n(or solid)") == "2:1: or is in the key twice"
  expect refusal("(or dotted)").starts_with("1:1: or needs a pattern: horizontal, ")
  expect refusal("(or dots)") == "1:1: or needs a spacing, as in (every 8)"
  expect refusal("(or dots (every 1))") == "1:10: every takes a whole number from 2 to 1024"
  expect refusal("(or dots (every 4) (weight 3))")
    == "1:20: weight takes a whole number from 1 to 2"
  expect refusal("(or rising (every 4) (weight 4))")
    == "1:22: weight takes a whole number from 1 to 3"
  expect refusal("(or blank dots)") == "1:11: dots doesn't belong in this or"
  expect refusal("(or (tile))") == "1:5: a tile needs at least one row"
  expect refusal("(or (tile #. #))") == "1:14: a tile's rows have to be equally long"
  expect refusal("(or (tile xo))") == "1:11: a tile is drawn with # for ink and . for paper"
}

test "a pattern needs room for one repeat, and a flat color for the key's largest" {
  key = Key.parse("(a blank) (b solid) (c dots (every 9)) (d (tile # . .))")
  expect ["a", "b", "c", "d"].map(color => key.room_needed(color)) == [9, 9, 9, 3]
}

test "slanting strokes with dots don't print as the strokes alone" {
  strokes = each("falling", "rising", "falling rising (weight 2)")
  expect tile_of("{strokes} dots (every 14)") != tile_of("{strokes} (every 14)")
}

test "dots that have to move go midway between the strokes" {
  expect tile_of("falling dots (every 8)")
    == "#...#... .#...... ..#..... ...#.... #...#... .....#.. ......#. .......#"
}

fn pattern_of(description: Str) -> Pattern { Key.parse("(color {description})").patterns["color"] }

// Returns the corner of each square that's all ink, or all paper, and has only paper around it.
// They are taken from the second repeat each way, so a square may run on into the next.
fn lone_squares(pattern: Pattern, side: Int, is_ink: Bool) -> List<(Int, Int)> {
  square(pattern.width, pattern.width, pattern.width).filter(((left, top)) => {
    for y in -1..=side {
      for x in -1..=side {
        is_inside = 0 <= x < side and 0 <= y < side
        if pattern.is_ink(left + x, top + y) != (is_ink and is_inside) { return false }
      }
    }

    true
  })
}

fn square(left: Int, top: Int, side: Int) -> List<(Int, Int)> {
  List.filled_by(side * side, at => (left + at % side, top + at / side))
}

fn expect_dots_or_refusal(strokes: Str, spacing: Int, weight: Int) {
  sizes = "(every {spacing}) (weight {weight})"
  mix = "{strokes} dots {sizes}"
  (bare, dots) = (pattern_of("{strokes} {sizes}"), pattern_of("dots {sizes}"))
  if lone_squares(bare, weight, is_ink: false).is_empty() {
    expect (mix, refusal("(or {mix})"))
      == (mix, "1:1: or has no room for a dot between its strokes")
    return
  }

  shown = lone_squares(pattern_of(mix), weight, is_ink: true)
  expect (mix, shown.is_empty()) == (mix, false)

  // The dots stay where they are if one of them shows. Otherwise there's no ink but the strokes and
  // whole dots.
  var expected = Pattern.new(spacing, spacing, (x, y) => bare.is_ink(x, y) or dots.is_ink(x, y))
  if lone_squares(expected, weight, is_ink: true).is_empty() {
    pixels = shown.flat_map(((left, top)) => square(left, top, weight))
    in_tile = Set.of(pixels.map(((x, y)) => (x % spacing, y % spacing)))
    expected = Pattern.new(spacing, spacing, (x, y) => bare.is_ink(x, y) or in_tile.has((x, y)))
  }

  expect (mix, tile_of(mix)) == (mix, drawing_of(expected.strip(spacing)))
}

// Each bit of the number stands for one kind of stroke.
fn strokes_numbered(number: Int) -> Text {
  names: List<Str> = ["horizontal", "vertical", "falling", "rising"]
  [0, 1, 2, 3].filter(bit => (number >> bit) % 2 == 1).map(bit => names[bit]).join(" ")
}

test "every fine mix shows a whole dot that touches no stroke, unless there's no room for one" {
  strokes = strokes_numbered(each(1..16))
  for spacing in 2..=20 {
    for weight in 1..=spacing / 2 { expect_dots_or_refusal(strokes, spacing, weight) }
  }
}

test "coarser mixes show their dots too" (seed: u32) {
  var rng = random.new(seed)
  spacing = 21 + rng.below(40)
  expect_dots_or_refusal(strokes_numbered(1 + rng.below(15)), spacing, 1 + rng.below(spacing / 3))
}

test "a key can mix dots with slanting strokes" with scenarios {
  key = """
    (vert falling (every 14))
    (tenne falling dots (every 14))
    (sanguine rising dots (every 14) (weight 3))
    (murrey falling rising dots (every 14) (weight 2))
    """
  expect_notes("(shield a (quarterly vert tenne sanguine murrey))", key, "-w 400", [])
}

test "a key is refused if its strokes leave no room for its dots" with scenarios {
  (first, mix) = each(
    ("falling (every 8) (weight 3)", "falling dots (every 8) (weight 3)"),
    ("dots (every 8) (weight 4)", "horizontal vertical dots (every 8) (weight 4)"),
  )
  key = "(vert {first})\n(tenne {mix})\n"
  message = "key:2:1: tenne has no room for a dot between its strokes"
  expect_refusal("(shield a (per-pale vert tenne))", key, message)
}
