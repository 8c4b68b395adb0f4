// Helpers for tests that put together the text of some arms.
import random
import ./line { Style }

pub const divisions_in_two: List<Text> = [
  "per-pale", "per-fess", "per-bend", "per-bend-sinister", "per-chevron",
]

pub const divisions_in_four: List<Text> = ["quarterly", "per-saltire"]
pub const divisions_in_two_or_four = divisions_in_two + divisions_in_four
pub const divisions_in_stripes: List<Text> = ["paly", "barry", "bendy", "bendy-sinister"]
pub const stripes_and_checks: List<Text> = divisions_in_stripes + ["checky"]
pub const all_divisions = divisions_in_two_or_four + stripes_and_checks

// Spells a case's name, such as bend_sinister, as arms do.
pub fn spelled(name: Str) -> Text { name.replace("_", "-") }

// Returns a line that this division or band can have, with one of these numbers of repeats.
pub fn random_line(edit rng: random.Rng, word: Str, repeats: [Int]) -> Text {
  styles = Style.all.filter(style => word != "checky" or style is :straight | :wavy)
  "{styles[rng.below(styles.size)].name} (repeats {repeats[rng.below(repeats.size)]})"
}
