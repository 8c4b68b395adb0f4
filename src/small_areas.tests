// Checks the note for an area that's too small to show its pattern.
import server/scenarios { CommandResult, run_command, write_file }
import ./main { expect_notes, usual_key, with_tool }
import ./samples { notes_on }

test "an area is flagged at just the sizes where it's too small" with scenarios {
  with_tool(() => {
    write_file("key", "(argent blank) (gules vertical (every 8))")
    write_file("arms", "(shield x argent (billet gules (size 20) (at 20 25)))")
    expect run_command("arms -k key -w 100 -w 110 -o out") == CommandResult {
      stdout: "x-100.png: gules in dexter chief is too small to show its pattern (10x20 at 15,20)\n",
    }
  })
}

test "the points of a large figure aren't flagged" {
  figure = each("mullet", "crescent", "lozenge")
  expect notes_on("a ({figure} b)", each(100..160)) == []
}

test "a note names the point of the shield that its area is in" {
  (place, point) = each(
    ("30 30", "dexter chief"),
    ("36 30", "middle chief"),
    ("70 30", "sinister chief"),
    ("30 36", "the dexter flank"),
    ("64 64", "the center"),
    ("70 64", "the sinister flank"),
    ("30 70", "dexter base"),
    ("64 70", "middle base"),
    ("70 70", "sinister base"),
  )
  expect notes_on("a (billet b (size 8) (at {place}))", 100) is [note]
    and note.starts_with("b in {point} is too small")
}

test "a printed note goes by thirds of the picture's width and of its height" with scenarios {
  arms = "(shield x argent (billet gules (size 8) (at 68 65) (at 32 35)))"
  expect_notes(arms, usual_key, "-w 100", [
    "x-100.png: gules in the dexter flank is too small to show its pattern (4x8 at 30,38)",
    "x-100.png: gules in the sinister flank is too small to show its pattern (4x8 at 66,74)",
  ])
}

test "a tile needs room for its longer side, and solid ink for as much" with scenarios {
  key = "(argent blank) (sable solid) (tenne (tile ###... ...... ...### ......))"
  arms = """
    (shield tile argent (billet (size 16) tenne))
    (shield ink argent (billet (size 16) sable))
    (shield fits argent (billet (size 20) sable))
    """
  expect_notes(arms, key, "-w 100 -w 200 -w 100 --format pbm", [
    "tile-100.pbm: tenne in the center is too small to show its pattern (8x16 at 46,52)",
    "ink-100.pbm: sable in the center is too small to show its pattern (8x16 at 46,52)",
  ])
}

test "a thick outline takes room from a pattern" with scenarios {
  arms = """
    (shield fits argent (billet (size 10) gules))
    (shield tight argent (billet (size 9) gules))
    """
  expect_notes(arms, usual_key, "-w 400 --line 10", [
    "tight-400.png: gules in the center is too small to show its pattern (18x36 at 191,222)",
  ])
}
