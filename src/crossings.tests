// Checks the places where two wavy, notched or indented lines meet, in the finished picture.
import random
import ./samples { islands, notes_on }

test "a saltire on half a shield has no holes" {
  style = each("wavy", "notched", "indented")
  expect islands("a", "(per-pale (field a (saltire {style} b)) .)", 400) == []
}

test "a pale that's parted per saltire has no islands" {
  expect islands("a", ". (pale (per-saltire {each("notched", "indented")} a b))", 400) == []
}

// Returns some arms with a field X, in a rectangle up to six times as long as it's broad, and the
// length of that rectangle's shorter side as a percentage of the shield's width.
fn random_place(edit rng: random.Rng) -> (Text, Int) {
  size = 20 + rng.below(81)
  match rng.below(4) {
    0 => (". (pale (size {size}) X)", size)
    1 => (". (fess (size {size}) X)", min(size * 6 / 5, 100))
    2 => (". (chief (size {size}) X)", min(size * 6 / 5, 100))
    else => (". (roundel (size {size}) X)", size)
  }
}

test "lines that meet cut off no islands, in a field of any proportions" (seed: u32) {
  var rng = random.new(seed)
  (place, side) = random_place(edit rng)

  // A repeat is at least 20 pixels long, so that the gaps between teeth can be drawn.
  style = ["wavy", "notched", "indented"][rng.below(3)]
  line = "{style} (repeats {1 + rng.below(side / 10)})"
  for band in ["saltire", "cross", "chevron"] {
    description = place.replace("X", "a ({band} {line} (size {1 + rng.below(60)}) b)")
    expect (description, islands("a", description, 200)) == (description, [])
  }

  for division in ["per-saltire", "quarterly", "per-chevron"] {
    description = place.replace("X", "({division} {line} a b)")
    for color in ["a", "b"] {
      expect (description, islands(color, description, 200)) == (description, [])
    }
  }
}

test "notches cut off no islands where two lines meet" {
  description = each(
    "a (saltire notched b)",
    "a (cross notched b)",
    "(per-chevron notched a b)",
    "(per-saltire notched a b)",
  )
  expect not notes_on(description, each(150, 360)).any(note => note.contains("the center"))
}
