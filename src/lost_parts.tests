// Checks the note for a color or a counterchange that's hidden or too small to draw.
import ./samples { notes_on }

test "a part that has no pixels at this size is flagged" {
  edged = "a (pale . (size 22)) (pale b (size 20))"
  expect notes_on(edged, 40) == [". from line 2, column 9 is hidden or too small to draw"]
  expect notes_on(edged, 800) == []
  expect notes_on("a (roundel b (size 1) (at 25 25) (at 75 25))", 40)
    == ["b from line 2, column 12 is hidden or too small to draw in 2 places"]
}

test "a counterchange that changes next to nothing is flagged" {
  lost = "counterchanged from line 3, column 10 is hidden or too small to draw"
  expect notes_on("(quarterly a b)\n(roundel counterchanged (size 2))", 100) == [lost]
  expect notes_on("(per-pale a b) (fess c)\n(roundel counterchanged (size 20))", 100) == [lost]
}

test "a figure of no size can hold a bend" {
  expect notes_on("a (roundel (size 0) (per-bend b c))", 40).size == 2
}

test "lost parts are noted in the order of the arms, and before the small areas" {
  expect notes_on("b (pale c) (fess (quarterly . c))\n(pale (size 100) a) (billet b (size 8))", 100)
    == [
      "b from line 2, column 1 is hidden or too small to draw",
      "c from line 2, column 9 is hidden or too small to draw",
      ". from line 2, column 29 is hidden or too small to draw in 2 places",
      "c from line 2, column 31 is hidden or too small to draw in 2 places",
      "b in the center is too small to show its pattern (4x8 at 48,56)",
    ]
}
