// Helpers for tests that start from the text of some arms.
import ./arms { Arms }
import ./catalog
import ./key { Key }

// Its colors are named by one character, so that a test can show them as a grid.
pub fn sample_key() -> Key {
  Key.parse("(. blank) (a vertical (every 4)) (b horizontal (every 5)) (c dots (every 6))")
}

pub fn sample_arms(description: Str) -> Arms {
  catalog.parse("(shield x\n{description})", sample_key())[0]
}
