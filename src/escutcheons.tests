// Checks the line around an escutcheon, in the finished picture and its notes.
import random
import server/scenarios
import ./main { expect_notes, usual_key }
import ./samples { pixels_of, sample_plate }
import ./twins { TestLine, flagged_areas, ink_of }
import ./words { pick, random_field }

test "an escutcheon of pretence shows on its own color" {
  expect ink_of("(per-pale ruled . .) (escutcheon (size 30) . (crescent a))", 400, 3)
    == ink_of("(per-pale ruled . .) (escutcheon (size 30) .0 (crescent a))", 400, 3)
}

// Returns arms with escutcheons that nothing cuts off, though they may touch their field's edge. F
// stands for each field around them, and X for their own.
fn random_escutcheons(edit rng: random.Rng) -> List<Text> {
  sized = "(escutcheon (size {rng.below(101)}) X)"
  group = "(escutcheon (rows {1 + rng.below(3)} {1 + rng.below(3)}) X)"
  [
    "F (escutcheon (at {rng.below(101)} {rng.below(101)}) X)",
    "F {group}",
    "F (bend F {group})",
    "F (roundel (size 90) F (escutcheon X))",
    "(quarterly (field F {sized}) F)",
    "(per-fess F (field F (escutcheon (size {95 + rng.below(6)}) X)))",
    "(per-fess (field F (escutcheon (size 100) X)) F)",
    "F (fess F (escutcheon (size 100) X))",
  ]
}

test "an escutcheon is drawn and flagged as if it had no color in common with what's around it" (
  seed: u32,
  line: TestLine,
) {
  var rng = random.new(seed)
  width = 1 + rng.below(200)
  around = random_field(edit rng, rng.below(3))
  var twin = copy rng
  (own, recolored) = (random_field(edit rng, 2), random_field(edit twin, 2, "0"))
  for setting in random_escutcheons(edit rng) {
    arms = setting.replace("F", around)
    (alike, unlike) = (arms.replace("X", own), arms.replace("X", recolored))
    expect (alike, ink_of(alike, width, line)) == (alike, ink_of(unlike, width, line))
    if line == 0 { continue }
    expect (alike, flagged_areas(alike, width, line)) == (alike, flagged_areas(unlike, width, line))
  }
}

// A counterchanged escutcheon has only the outline that its colors give it.
test "an escutcheon's outline is that between two colors, but for what a later charge covers" (
  seed: u32,
  line: TestLine,
) {
  var rng = random.new(seed)
  width = 1 + rng.below(200)
  figure = "{pick(edit rng, "annulet mullet lozenge")} (at {rng.below(100)} 50)"
  for setting in random_escutcheons(edit rng) {
    arms = setting.replace("F", ".")
    var expected = ink_of(arms.replace("X", "(counterchanged . .0)"), width, line)
    expected.remove(pixels_of("a", ". ({figure} a)", width))
    expected.add(ink_of(". (bend b)", width, line))
    covered = "{arms.replace("X", ".")} ({figure} .) (bend (counterchanged . b))"
    expect (covered, ink_of(covered, width, line)) == (covered, expected)
  }
}

test "with no outlines, an escutcheon is neither drawn nor cut off" {
  plate = sample_plate("a (escutcheon (size 3) a)", 100, 0)
  expect plate.ink == sample_plate("a", 100, 0).ink and plate.notes == []
}

test "no other figure has an outline of its own, and nor has a counterchanged escutcheon" {
  figures = "roundel annulet crescent mullet lozenge billet cross-couped"
  for charge in figures.words().map(figure => "{figure} .") + ["escutcheon (counterchanged a b)"] {
    expect ink_of(". ({charge})", 100, 3) == ink_of(".", 100, 3)
  }
}

test "an escutcheon has no line where its field cuts it off" {
  ink = ink_of("(per-pale (field . (escutcheon (size 96) (at 100 50) .)) .)", 100, 2)
  expect List.filled_by(90, at => 5 + at).filter(x => ink.has(x, 50)) == [29, 30]
}

test "an escutcheon in its field's color is an area of its own, unlike a roundel" with scenarios {
  arms = """
    (shield heiress (per-pale ruled
        (field argent (roundel (rows 2 1) gules))
        (field argent (mullet (rows 2 1) azure)))
      (escutcheon (size 30) argent (crescent sable)))
    (shield tiny argent (escutcheon (size 5) argent))
    (shield other argent (roundel (size 5) argent))
    """
  expect_notes(arms, usual_key, "-w 400", [
    "tiny-400.png: argent in the center is too small to show its pattern (16x20 at 192,230)",
  ])
}

test "a later charge hides the half of the line that's outside their field, by its uncut shape" {
  for (later, expected) in [("", "[28, 29, 30]"), ("(chief (size 0) a)", "[30]")] {
    ink = ink_of(". (fess (size 50) . (escutcheon (size 100) .) {later})", 100, 3)
    expect "{List.filled_by(20, at => 20 + at).filter(y => ink.has(50, y))}" == expected
  }
}
