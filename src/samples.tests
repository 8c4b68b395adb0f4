// Helpers for tests that start from the text of some arms.
import ./arms { Arms }
import ./catalog
import ./key { Key }
import ./mask { Mask }
import ./plate { draw }

// Its colors are named by one character, so that a test can show them as a grid.
pub fn sample_key() -> Key {
  Key.parse("(. blank) (a vertical (every 4)) (b horizontal (every 5)) (c dots (every 6))")
}

pub fn sample_arms(description: Str) -> Arms {
  catalog.parse("(shield x\n{description})", sample_key())[0]
}

// Returns the pixels that have one color in the finished picture.
pub fn pixels_of(color: Str, description: Str, width: Int) -> Mask {
  arms = sample_arms(description)
  entries = arms.colors.map(name => "({name} {if name == color { "solid" } else { "blank" }})")
  draw(arms, Key.parse(entries.join("")), width, 0).ink
}
