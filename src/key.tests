import ./drawings { drawing_of }
import ./mistakes { mistake_in }

fn tile_of(description: Str) -> Text {
  pattern = Key.parse("(color {description})").patterns["color"]
  drawing_of(pattern.strip(pattern.width))
}

fn refusal(text: Str) -> Text {
  mistake_in(() => { _ = Key.parse(text) })
}

test "each kind of pattern" {
  expect tile_of("blank") == "." and tile_of("solid") == "#"
  expect tile_of("horizontal (every 3)") == "### ... ..."
  expect tile_of("vertical (every 3) (weight 2)") == "##. ##. ##."
  expect tile_of("falling (every 3)") == "#.. .#. ..#"
  expect tile_of("rising (every 3)") == "#.. ..# .#."
  expect tile_of("dots (every 6) (weight 2)") == "##.... ##.... ...... ...##. ...##. ......"
  expect tile_of("(every 3) vertical horizontal") == "### #.. #.."
  expect tile_of("(tile .#. #.#)") == ".#. #.#"
}

test "a mistake in a key is refused" {
  expect refusal("(or blank)\n(or solid)") == "2:1: or is in the key twice"
  expect refusal("(or dotted)").starts_with("1:1: or needs a pattern: horizontal, ")
  expect refusal("(or dots)") == "1:1: or needs a spacing, as in (every 8)"
  expect refusal("(or dots (every 1))") == "1:10: every takes a whole number from 2 to 1024"
  expect refusal("(or dots (every 4) (weight 3))")
    == "1:20: weight takes a whole number from 1 to 2"
  expect refusal("(or rising (every 4) (weight 4))")
    == "1:22: weight takes a whole number from 1 to 3"
  expect refusal("(or blank dots)") == "1:11: dots doesn't belong in this or"
  expect refusal("(or (tile))") == "1:5: a tile needs at least one row"
  expect refusal("(or (tile #. #))") == "1:14: a tile's rows have to be equally long"
  expect refusal("(or (tile xo))") == "1:11: a tile is drawn with # for ink and . for paper"
}

test "a pattern needs room for one repeat, and a flat color for the key's largest" {
  key = Key.parse("(a blank) (b solid) (c dots (every 9)) (d (tile # . .))")
  expect ["a", "b", "c", "d"].map(color => key.room_needed(color)) == [9, 9, 9, 3]
}

test "slanting strokes with dots don't print as the strokes alone" {
  strokes = each("falling", "rising", "falling rising (weight 2)")
  expect tile_of("{strokes} dots (every 14)") != tile_of("{strokes} (every 14)")
}
