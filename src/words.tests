// Helpers for tests that put together the text of some arms.
import random
import ./line { Style }

pub const divisions_in_two: List<Text> = [
  "per-pale", "per-fess", "per-bend", "per-bend-sinister", "per-chevron",
]

pub const divisions_in_four: List<Text> = ["quarterly", "per-saltire"]
pub const divisions_in_two_or_four = divisions_in_two + divisions_in_four
pub const divisions_in_stripes: List<Text> = ["paly", "barry", "bendy", "bendy-sinister"]
pub const stripes_and_checks: List<Text> = divisions_in_stripes + ["checky"]
pub const all_divisions = divisions_in_two_or_four + stripes_and_checks

// Spells a case's name, such as bend_sinister, as arms do.
pub fn spelled(name: Str) -> Text { name.replace("_", "-") }

// Returns a line that this division or band can have, with one of these numbers of repeats.
pub fn random_line(edit rng: random.Rng, word: Str, repeats: [Int]) -> Text {
  styles = Style.all.filter(style => word != "checky" or style is :straight | :wavy)
  "{styles[rng.below(styles.size)].name} (repeats {repeats[rng.below(repeats.size)]})"
}

pub fn pick(edit rng: random.Rng, words: Str) -> Text {
  choices = words.words().list()
  choices[rng.below(choices.size)]
}

const extreme_repeats: List<Int> = [1, 5, 32_768]

// The suffix is added to each color's name.
pub fn random_field(edit rng: random.Rng, depth: Int, suffix: Str = "") -> Text {
  if depth == 0 { return pick(edit rng, ". a b c") + suffix }
  first = random_field(edit rng, rng.below(depth), suffix)
  second = random_field(edit rng, depth - 1, suffix)
  if rng.chance(0.4) {
    division = all_divisions[rng.below(all_divisions.size)]
    line = random_line(edit rng, division, extreme_repeats)
    return "({division} {line} {first} {second})"
  }

  percentages = "0 1e-300 1 33.3 60 100"
  outline = if rng.chance(0.5) {
    band = pick(edit rng, "chief fess pale bend bend-sinister chevron cross saltire")
    "{band} {random_line(edit rng, band, extreme_repeats)}"
  } else {
    figure =
      pick(edit rng, "roundel annulet crescent mullet lozenge billet cross-couped escutcheon")
    "{figure} (at {pick(edit rng, percentages)} {pick(edit rng, percentages)})"
  }

  coloring = if rng.chance(0.3) { "(counterchanged a{suffix} b{suffix})" } else { second }
  "(field {first} ({outline} (size {pick(edit rng, percentages)}) {coloring}))"
}

// Returns a division with its line, and how many parts it has.
pub fn random_division(edit rng: random.Rng) -> (Text, Size) {
  name = divisions_in_two_or_four[rng.below(divisions_in_two_or_four.size)]
  line = random_line(edit rng, name, extreme_repeats)
  ("{name} {line}", if divisions_in_four.has(name) { 4 } else { 2 })
}
