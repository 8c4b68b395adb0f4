// Checks that notches leave a band or a stripe in one piece, in the finished picture.
import random
import ./band { Band }
import ./model { areas_without }
import ./samples { islands, pixels_of }
import ./words { divisions_in_stripes, spelled }

fn count_pieces(color: Str, description: Str) -> Int {
  areas_without(pixels_of(color, description, 400), (_, _) => false).size
}

test count_pieces {
  "b", "a (pale notched (size 5) b)" => 1
  "b", "a (bend notched (size 8) b)" => 1
  "a", "(barry notched (of 20) a b)" => 10
  "b", "(barry notched (of 20) a b)" => 12  // The rim cuts two corners off the last stripe.
}

// Returns some arms with this field, in a rectangle whose sides are half the shield's width or
// more.
fn placed_anywhere(edit rng: random.Rng, field: Str) -> Text {
  places = ["X", "(per-pale X .)", "(per-fess X .)", ". (billet (size 100) X)", ". (roundel X)"]
  places[rng.below(places.size)].replace("X", field)
}

// The edge of a field can cut the corner off a tooth, so these two look only for loose pieces that
// don't touch it.
test "no notched band falls into blocks" (seed: u32) {
  var rng = random.new(seed)
  for band in Band.all {
    options = "notched (repeats {1 + rng.below(10)}) (size {6 + rng.below(30)})"
    field = "(field a ({spelled(band.name)} {options} b))"
    description = placed_anywhere(edit rng, field)
    expect (description, islands("b", description, 200)) == (description, [])
  }
}

test "no notched stripe falls into blocks" (seed: u32) {
  var rng = random.new(seed)
  for division in divisions_in_stripes {
    options = "notched (repeats {1 + rng.below(10)}) (of {2 + rng.below(19)})"
    description = placed_anywhere(edit rng, "({division} {options} a b)")
    for color in ["a", "b"] {
      expect (description, islands(color, description, 200)) == (description, [])
    }
  }
}
