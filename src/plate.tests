import ./samples { sample_arms, sample_key }

fn sample_plate(description: Str, width: Width, line: Size = 1) -> Plate {
  draw(sample_arms(description), sample_key(), width, line)
}

fn notes_on(description: Str, width: Width) -> List<Text> {
  plate = sample_plate(description, width)
  plate.notes.map(note => note.describe(width, plate.ink.bottom))
}

test "the points of a large figure aren't flagged" {
  figure = each("mullet", "crescent", "lozenge")
  expect notes_on("a ({figure} b)", each(100..160)) == []
}

test "a part that has no pixels at this size is flagged" {
  edged = "a (pale . (size 22)) (pale b (size 20))"
  expect notes_on(edged, 40) == [". from line 2, column 9 is hidden or too small to draw"]
  expect notes_on(edged, 800) == []
  expect notes_on("a (roundel b (size 1) (at 25 25) (at 75 25))", 40)
    == ["b from line 2, column 12 is hidden or too small to draw in 2 places"]
}

test "a counterchange that changes next to nothing is flagged" {
  lost = "counterchanged from line 3, column 10 is hidden or too small to draw"
  expect notes_on("(quarterly a b)\n(roundel counterchanged (size 2))", 100) == [lost]
  expect notes_on("(per-pale a b) (fess c)\n(roundel counterchanged (size 20))", 100) == [lost]
}

test "each piece of a counterchanged figure is judged by itself" {
  expect notes_on("(per-pale a b) (billet counterchanged (size 40) (at 43 50))", 100)
    == ["a in the center is too small to show its pattern (3x40 at 50,40)"]
}
