import ./samples { sample_arms, sample_key }

fn sample_plate(description: Str, width: Width, line: Size = 1) -> Plate {
  draw(sample_arms(description), sample_key(), width, line)
}

fn notes_on(description: Str, width: Width) -> List<Text> {
  plate = sample_plate(description, width)
  plate.notes.map(note => note.describe(width, plate.ink.bottom))
}

test "the points of a large figure aren't flagged" {
  figure = each("mullet", "crescent", "lozenge")
  expect notes_on("a ({figure} b)", each(100..160)) == []
}
