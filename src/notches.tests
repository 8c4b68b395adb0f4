// Checks that notches leave a band or a stripe in one piece, in the finished picture.
import random
import server/scenarios
import ./band { Band }
import ./main { expect_notes, expect_refusal, usual_key }
import ./model { areas_without }
import ./samples { islands, pixels_of }
import ./words { divisions_in_stripes, spelled }

fn count_pieces(color: Str, description: Str) -> Int {
  areas_without(pixels_of(color, description, 400), (_, _) => false).size
}

test count_pieces {
  "b", "a (pale notched (size 5) b)" => 1
  "b", "a (bend notched (size 8) b)" => 1
  "a", "(barry notched (of 20) a b)" => 10
  "b", "(barry notched (of 20) a b)" => 12  // The rim cuts two corners off the last stripe.
}

// Returns some arms with this field, in a rectangle whose sides are half the shield's width or
// more.
fn placed_anywhere(edit rng: random.Rng, field: Str) -> Text {
  places = ["X", "(per-pale X .)", "(per-fess X .)", ". (billet (size 100) X)", ". (roundel X)"]
  places[rng.below(places.size)].replace("X", field)
}

// The edge of a field can cut the corner off a tooth, so these two look only for loose pieces that
// don't touch it.
test "no notched band falls into blocks" (seed: u32) {
  var rng = random.new(seed)
  for band in Band.all {
    options = "notched (repeats {1 + rng.below(10)}) (size {6 + rng.below(30)})"
    field = "(field a ({spelled(band.name)} {options} b))"
    description = placed_anywhere(edit rng, field)
    expect (description, islands("b", description, 200)) == (description, [])
  }
}

test "no notched stripe falls into blocks" (seed: u32) {
  var rng = random.new(seed)
  for division in divisions_in_stripes {
    options = "notched (repeats {1 + rng.below(10)}) (of {2 + rng.below(19)})"
    description = placed_anywhere(edit rng, "({division} {options} a b)")
    for color in ["a", "b"] {
      expect (description, islands(color, description, 200)) == (description, [])
    }
  }
}

test "a narrow notched band is one area, and so gets one note" with scenarios {
  arms = """
    (shield bar (per-fess (field argent (fess notched (size 5) or)) gules))
    (shield pallet (per-fess (field argent (pale notched (size 3) or)) gules))
    """
  expect_notes(arms, usual_key, "-w 400", [
    "bar-400.png: or in middle chief is too small to show its pattern (400x18 at 0,111)",
    "pallet-400.png: or in middle chief is too small to show its pattern (18x240 at 191,0)",
  ])
}

test "each narrow notched stripe is one area" with scenarios {
  arms = "(shield teeth gules (billet (size 48) (paly notched (repeats 2) or azure)))"
  expect_notes(arms, usual_key, "-w 200", [
    "teeth-200.png: or in the center is too small to show its pattern (10x96 at 76,72)",
    "teeth-200.png: or in the center is too small to show its pattern (12x96 at 90,72)",
    "teeth-200.png: or in the center is too small to show its pattern (12x96 at 106,72)",
    "teeth-200.png: azure in the center is too small to show its pattern (12x96 at 82,72)",
    "teeth-200.png: azure in the center is too small to show its pattern (12x96 at 98,72)",
    "teeth-200.png: azure in the center is too small to show its pattern (10x96 at 114,72)",
  ])
}

test "checky can't be notched" with scenarios {
  arms = "(shield plain argent)\n(shield broken (checky notched argent sable))\n"
  expect_refusal(arms, usual_key, "arms:2:16: checky can be straight or wavy, but not notched")
}
