import random
import ./samples { notes_on, sample_arms, sample_plate }
import ./twins { flagged_areas }
import ./words { pick, random_division, random_field }

type TestWidth = Int where 1 <= it <= 70

test "the points of a large figure aren't flagged" {
  figure = each("mullet", "crescent", "lozenge")
  expect notes_on("a ({figure} b)", each(100..160)) == []
}

test "a part that has no pixels at this size is flagged" {
  edged = "a (pale . (size 22)) (pale b (size 20))"
  expect notes_on(edged, 40) == [". from line 2, column 9 is hidden or too small to draw"]
  expect notes_on(edged, 800) == []
  expect notes_on("a (roundel b (size 1) (at 25 25) (at 75 25))", 40)
    == ["b from line 2, column 12 is hidden or too small to draw in 2 places"]
}

test "a counterchange that changes next to nothing is flagged" {
  lost = "counterchanged from line 3, column 10 is hidden or too small to draw"
  expect notes_on("(quarterly a b)\n(roundel counterchanged (size 2))", 100) == [lost]
  expect notes_on("(per-pale a b) (fess c)\n(roundel counterchanged (size 20))", 100) == [lost]
}

test "lost parts are noted in the order of the arms, and before the small areas" {
  expect notes_on("b (pale c) (fess (quarterly . c))\n(pale (size 100) a) (billet b (size 8))", 100)
    == [
      "b from line 2, column 1 is hidden or too small to draw",
      "c from line 2, column 9 is hidden or too small to draw",
      ". from line 2, column 29 is hidden or too small to draw in 2 places",
      "c from line 2, column 31 is hidden or too small to draw in 2 places",
      "b in the center is too small to show its pattern (4x8 at 48,56)",
    ]
}

test "a note names the point of the shield that its area is in" {
  (place, point) = each(
    ("30 30", "dexter chief"),
    ("36 30", "middle chief"),
    ("70 30", "sinister chief"),
    ("30 36", "the dexter flank"),
    ("64 64", "the center"),
    ("70 64", "the sinister flank"),
    ("30 70", "dexter base"),
    ("64 70", "middle base"),
    ("70 70", "sinister base"),
  )
  expect notes_on("a (billet b (size 8) (at {place}))", 100) is [note]
    and note.starts_with("b in {point} is too small")
}

test "each piece of a counterchanged figure is judged by itself" {
  expect notes_on("(per-pale a b) (billet counterchanged (size 40) (at 43 50))", 100)
    == ["a in the center is too small to show its pattern (3x40 at 50,40)"]
}

test "separate areas of a color share one pattern, which is the same at every size" {
  width = each(60, 130, 250)
  ink = sample_plate("(paly (of 5) a .)", width, 0).ink
  for x in 0..width {
    expect ink.has(x, 7) == (5 * x / width % 2 == 0 and x % 4 == 0)
  }
}

test "a figure of no size can hold a bend" {
  expect notes_on("a (roundel (size 0) (per-bend b c))", 40).size == 2
}

test "any arms cover the whole shield, and nothing outside it" (seed: u32, width: TestWidth) {
  var rng = random.new(seed)
  all_black = Key.parse("(. solid) (a solid) (b solid) (c solid)")
  arms = sample_arms(random_field(edit rng, 4))
  expect draw(arms, all_black, width, 0).ink == draw(sample_arms("a"), all_black, width, 0).ink
}

test "notches cut off no islands where two lines meet" {
  description = each(
    "a (saltire notched b)",
    "a (cross notched b)",
    "(per-chevron notched a b)",
    "(per-saltire notched a b)",
  )
  expect not notes_on(description, each(150, 360)).any(note => note.contains("the center"))
}

// Round sizes and places often put a charge's edge right on a division's.
test "a counterchanged charge is flagged as if it had no color in common with its field" (
  seed: u32,
) {
  var rng = random.new(seed)
  width = if rng.chance(0.5) { 100 } else { 1 + rng.below(200) }
  divided = "({random_division(edit rng).0} a b)"
  for field in [divided, "(checky (columns 10) a b)", random_field(edit rng, 3)] {
    figure = "{pick(edit rng, "roundel annulet mullet billet billet cross-couped")}"
    placed = "{figure} (at {rng.below(101)} {rng.below(101)})"
    for outline in [placed, pick(edit rng, "fess pale bend chevron saltire")] {
      charge = "{outline} (size {4 * rng.below(8)})"
      alike = "{field} ({charge} (counterchanged a b))"
      unlike = "{field} ({charge} (counterchanged a b0)) ({charge} (counterchanged b a0))"
      expect (alike, flagged_areas(alike, width, 0)) == (alike, flagged_areas(unlike, width, 0))
    }
  }
}

test "a counterchanged piece borrows no room from an area of its color that it lies along" {
  (arms, box) = each(
    ("(per-pale a b) (billet counterchanged (size 8) (at 48 50))", "4x8 at 46,56"),
    ("(per-pale b a) (billet counterchanged (size 8) (at 52 50))", "4x8 at 50,56"),
    ("(per-fess a b) (chief counterchanged (size 50)) (chief c (size 47))", "100x4 at 0,56"),
  )
  notes = sample_plate(arms, 100, each(0, 1)).notes.map(note => note.describe(100, 120))
  expect notes == ["b in the center is too small to show its pattern ({box})"]
}

test "a later charge joins the two sides of a counterchange's edge only if it covers that" {
  arms = "(per-pale a b) (billet counterchanged (size 8) (at 48 50))"
  expect notes_on("{arms} (fess b (size 2))", 100) == []
  expect notes_on("{arms} (fess (counterchanged b c) (size 50))", 100)
    == ["c in the center is too small to show its pattern (4x8 at 46,56)"]
  expect notes_on("{arms} (billet b (size 8) (at 48 50))", 100)
    == ["counterchanged from line 2, column 24 is hidden or too small to draw"]
}

test "a field that's too fine is counted once for each place, and noted among the lost parts" {
  checks = "(checky (columns 99) (rows 99) b\nc)"
  expect notes_on("(quarterly a\n{checks}) (pale (size 100) .) (billet b (size 8))", 100) == [
    "a from line 2, column 12 is hidden or too small to draw in 2 places",
    "checky from line 3, column 1 is hidden or too small to draw in 2 places",
    "b from line 3, column 32 is hidden or too small to draw in 2 places",
    "c from line 4, column 1 is hidden or too small to draw in 2 places",
    "b in the center is too small to show its pattern (4x8 at 48,56)",
  ]
  expect notes_on("a (roundel (rows 2 1) (bendy-sinister (of 99) a a))", 100)
    == ["bendy-sinister from line 2, column 23 is hidden or too small to draw in 3 places"]
}
