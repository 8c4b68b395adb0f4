import random
import ./samples { notes_on, sample_arms, sample_plate }
import ./words { random_field }

type TestWidth = Int where 1 <= it <= 70

test "the points of a large figure aren't flagged" {
  figure = each("mullet", "crescent", "lozenge")
  expect notes_on("a ({figure} b)", each(100..160)) == []
}

test "a part that has no pixels at this size is flagged" {
  edged = "a (pale . (size 22)) (pale b (size 20))"
  expect notes_on(edged, 40) == [". from line 2, column 9 is hidden or too small to draw"]
  expect notes_on(edged, 800) == []
  expect notes_on("a (roundel b (size 1) (at 25 25) (at 75 25))", 40)
    == ["b from line 2, column 12 is hidden or too small to draw in 2 places"]
}

test "a counterchange that changes next to nothing is flagged" {
  lost = "counterchanged from line 3, column 10 is hidden or too small to draw"
  expect notes_on("(quarterly a b)\n(roundel counterchanged (size 2))", 100) == [lost]
  expect notes_on("(per-pale a b) (fess c)\n(roundel counterchanged (size 20))", 100) == [lost]
}

test "lost parts are noted in the order of the arms, and before the small areas" {
  expect notes_on("b (pale c) (fess (quarterly . c))\n(pale (size 100) a) (billet b (size 8))", 100)
    == [
      "b from line 2, column 1 is hidden or too small to draw",
      "c from line 2, column 9 is hidden or too small to draw",
      ". from line 2, column 29 is hidden or too small to draw in 2 places",
      "c from line 2, column 31 is hidden or too small to draw in 2 places",
      "b in the center is too small to show its pattern (4x8 at 48,56)",
    ]
}

test "a note names the point of the shield that its area is in" {
  (place, point) = each(
    ("30 30", "dexter chief"),
    ("36 30", "middle chief"),
    ("70 30", "sinister chief"),
    ("30 36", "the dexter flank"),
    ("64 64", "the center"),
    ("70 64", "the sinister flank"),
    ("30 70", "dexter base"),
    ("64 70", "middle base"),
    ("70 70", "sinister base"),
  )
  expect notes_on("a (billet b (size 8) (at {place}))", 100) is [note]
    and note.starts_with("b in {point} is too small")
}

test "separate areas of a color share one pattern, which is the same at every size" {
  width = each(60, 130, 250)
  ink = sample_plate("(paly (of 5) a .)", width, 0).ink
  for x in 0..width {
    expect ink.has(x, 7) == (5 * x / width % 2 == 0 and x % 4 == 0)
  }
}

test "a figure of no size can hold a bend" {
  expect notes_on("a (roundel (size 0) (per-bend b c))", 40).size == 2
}

test "any arms cover the whole shield, and nothing outside it" (seed: u32, width: TestWidth) {
  var rng = random.new(seed)
  all_black = Key.parse("(. solid) (a solid) (b solid) (c solid)")
  arms = sample_arms(random_field(edit rng, 4))
  expect draw(arms, all_black, width, 0).ink == draw(sample_arms("a"), all_black, width, 0).ink
}
