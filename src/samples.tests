// Helpers for tests that start from the text of some arms.
import ./area { Area }
import ./arms { Arms }
import ./catalog
import ./geometry { Width }
import ./key { Key }
import ./mask { Mask }
import ./model { areas_without }
import ./plate { Plate, draw }

// Its colors are named by one character, so that a test can show them as a grid.
pub fn sample_key() -> Key {
  Key.parse("(. blank) (a vertical (every 4)) (b horizontal (every 5)) (c dots (every 6))")
}

pub fn sample_arms(description: Str) -> Arms {
  catalog.parse("(shield x\n{description})", sample_key())[0]
}

// Returns the pixels that have one color in the finished picture.
pub fn pixels_of(color: Str, description: Str, width: Int) -> Mask {
  arms = sample_arms(description)
  entries = arms.colors.map(name => "({name} {if name == color { "solid" } else { "blank" }})")
  draw(arms, Key.parse(entries.join("")), width, 0).ink
}

// Returns the areas of one color that the other surrounds, in a field whose colors are a and b.
// Lone pixels don't count: two waves can cross at 12 degrees, and the wedge trails off in those.
pub fn islands(color: Str, description: Str, width: Int) -> List<Area> {
  (a, b) = (pixels_of("a", description, width), pixels_of("b", description, width))
  surrounded = areas_without(if color == "a" { a } else { b }, (x, y) => {
    neighbors = [(x - 1, y), (x + 1, y), (x, y - 1), (x, y + 1)]
    neighbors.any(((u, v)) => not a.has(u, v) and not b.has(u, v))
  })

  surrounded.filter(area => area.pixels > 1)
}

pub fn sample_plate(description: Str, width: Width, line: Size = 1) -> Plate {
  draw(sample_arms(description), sample_key(), width, line)
}

pub fn notes_on(description: Str, width: Width) -> List<Text> {
  plate = sample_plate(description, width)
  plate.notes.map(note => note.describe(width, plate.ink.bottom))
}
