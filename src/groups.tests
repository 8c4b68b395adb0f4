// Checks where the command puts a group's figures, by their notes. arrange.tests has the rules for
// any room.
import server/scenarios
import ./main { expect_notes, expect_refusal, sparse_key, usual_key }

test "a group's rows are spread over the shield, and its size is only a ceiling" with scenarios {
  arms = """
    (shield six gules (billet (rows 3 2 1) or))
    (shield small gules (billet (rows 2 1) (size 10) or))
    (shield large gules (billet (rows 2 1) (size 90) or))
    """
  expect_notes(arms, sparse_key, "-w 960", [
    "six-960.png: or in dexter chief is too small to show its pattern (120x240 at 100,72)",
    "six-960.png: or in middle chief is too small to show its pattern (120x240 at 420,72)",
    "six-960.png: or in sinister chief is too small to show its pattern (120x240 at 740,72)",
    "six-960.png: or in the dexter flank is too small to show its pattern (120x240 at 181,456)",
    "six-960.png: or in the sinister flank is too small to show its pattern (120x240 at 659,456)",
    "six-960.png: or in middle base is too small to show its pattern (120x240 at 420,840)",
    "small-960.png: or in dexter chief is too small to show its pattern (48x96 at 216,240)",
    "small-960.png: or in sinister chief is too small to show its pattern (48x96 at 696,240)",
    "small-960.png: or in middle base is too small to show its pattern (48x96 at 456,816)",
    "large-960.png: or in dexter chief is too small to show its pattern (180x360 at 150,108)",
    "large-960.png: or in sinister chief is too small to show its pattern (180x360 at 630,108)",
    "large-960.png: or in middle base is too small to show its pattern (180x360 at 390,684)",
  ])
}

test "a group stands around a chevron or a fess" with scenarios {
  arms = """
    (shield chevron gules (chevron azure) (billet (rows 2 1) or))
    (shield fess gules (fess azure) (billet (rows 3 2 1) or))
    """
  expect_notes(arms, sparse_key, "-w 525", [
    "chevron-525.png: or in dexter chief is too small to show its pattern (67x133 at 92,91)",
    "chevron-525.png: or in sinister chief is too small to show its pattern (67x133 at 366,91)",
    "chevron-525.png: or in middle base is too small to show its pattern (67x133 at 229,406)",
    "fess-525.png: or in dexter chief is too small to show its pattern (41x83 at 67,75)",
    "fess-525.png: or in middle chief is too small to show its pattern (41x83 at 242,75)",
    "fess-525.png: or in sinister chief is too small to show its pattern (41x83 at 417,75)",
    "fess-525.png: or in dexter base is too small to show its pattern (41x83 at 129,414)",
    "fess-525.png: or in sinister base is too small to show its pattern (41x83 at 355,414)",
    "fess-525.png: or in middle base is too small to show its pattern (41x83 at 242,530)",
  ])
}

test "a group fits itself to each quarter that it's in" with scenarios {
  arms = "(shield quarters (quarterly (field gules (billet (rows 2 1) or)) azure))"
  expect_notes(arms, sparse_key, "-w 320", [
    "quarters-320.png: or in dexter chief is too small to show its pattern (30x60 at 25,18)",
    "quarters-320.png: or in middle chief is too small to show its pattern (30x60 at 105,18)",
    "quarters-320.png: or in the dexter flank is too small to show its pattern (30x60 at 65,114)",
    "quarters-320.png: or in the center is too small to show its pattern (20x40 at 188,220)",
    "quarters-320.png: or in the sinister flank is too small to show its pattern (20x40 at 264,220)",
    "quarters-320.png: or in middle base is too small to show its pattern (20x40 at 196,316)",
  ])
}

test "a group follows the band that it's on" with scenarios {
  arms = "(shield bend gules (bend azure (billet (rows 1 1 1) or)))"
  expect_notes(arms, sparse_key, "-w 965", [
    "bend-965.png: or in dexter chief is too small to show its pattern (89x178 at 110,86)",
    "bend-965.png: or in the center is too small to show its pattern (89x178 at 393,436)",
    "bend-965.png: or in sinister base is too small to show its pattern (89x178 at 677,786)",
  ])
}

test "a group leaves room for a later chief, which can have a group of its own" with scenarios {
  arms = "(shield chief gules (billet (rows 2 1) or) (chief azure (billet (rows 2) or)))"
  expect_notes(arms, sparse_key, "-w 840", [
    "chief-840.png: or in dexter chief is too small to show its pattern (106x212 at 157,35)",
    "chief-840.png: or in sinister chief is too small to show its pattern (106x212 at 577,35)",
    "chief-840.png: or in the dexter flank is too small to show its pattern (128x257 at 146,335)",
    "chief-840.png: or in the sinister flank is too small to show its pattern (128x257 at 566,335)",
    "chief-840.png: or in middle base is too small to show its pattern (128x257 at 356,698)",
  ])
}

test "a group can be counterchanged, and one with no room gets a note" with scenarios {
  arms = """
    (shield swap (per-pale gules azure) (billet (rows 2 1) counterchanged))
    (shield full gules (pale (size 100) azure) (roundel (rows 2 1) or))
    """
  expect_notes(arms, sparse_key, "-w 400", [
    "full-400.png: gules from line 2, column 14 is hidden or too small to draw",
    "full-400.png: or from line 2, column 64 is hidden or too small to draw in 3 places",
  ])
}

test "a figure with both rows and a place is refused" with scenarios {
  arms = """
    (shield good gules (mullet (rows 2 1) or))
    (shield both gules (mullet (rows 2 1) (at 50 50) or))
    """
  expect_refusal(arms, usual_key, "arms:2:28: a figure can have rows or at, but not both")
}
