// Checks ruled divisions, in the finished picture and its notes.
import random
import server/scenarios { read_file_bytes }
import ./main { expect_notes, refused, run_on, sparse_key, usual_key, with_tool }
import ./samples { notes_on, pixels_of, sample_plate }
import ./twins { TestLine, ink_of }
import ./words { pick, random_division, random_field }

test "a ruled division is drawn as if its parts had no color in common" (
  seed: u32,
  line: TestLine,
) {
  var rng = random.new(seed)
  width = 1 + rng.below(200)
  (division, count) = random_division(edit rng)
  var alike = "", unlike = ""
  for part in 0..count {
    var twin = copy rng
    alike += " " + random_field(edit rng, 2)
    unlike += " " + random_field(edit twin, 2, "{part}")
  }

  // What's around it has colors of its own, and so the same outlines in both.
  for place in ["X", "X (mullet a4)", "(per-bend a4 X)", "(paly X b4)", "c4 (escutcheon X)"] {
    ruled = place.replace("X", "({division} ruled {alike})")
    recolored = place.replace("X", "({division} {unlike})")
    expect (ruled, ink_of(ruled, width, line)) == (ruled, ink_of(recolored, width, line))
  }
}

test "ruling adds all of the line that no charge covers, and changes nothing else" (
  seed: u32,
  line: TestLine,
) {
  var rng = random.new(seed)
  width = 1 + rng.below(200)
  (division, count) = random_division(edit rng)
  parts = List.filled_by(count, _ => random_field(edit rng, rng.below(3))).join(" ")
  figure = "{pick(edit rng, "annulet mullet lozenge escutcheon")} (at {rng.below(100)} 50)"
  charges = "({figure} {random_field(edit rng, rng.below(2))}) (bend (counterchanged a b))"

  var expected = ink_of("({division} {[".0", ".1", ".2", ".3"][..count].join(" ")})", width, line)
  expected.remove(pixels_of("a", ". ({figure} a)", width))
  expected.add(ink_of("({division} {parts}) {charges}", width, line))
  ruled = "({division} ruled {parts}) {charges}"
  expect (ruled, ink_of(ruled, width, line)) == (ruled, expected)
}

test "divisions inside and around a ruled one are ruled only if they say so" {
  halves = ink_of("(per-pale ruled . .)", 100, 3)
  expect ink_of("(per-pale ruled (per-fess . .) (quarterly . .))", 100, 3) == halves
  expect ink_of("(per-fess (per-pale ruled . .) (per-pale ruled . .))", 100, 3) == halves
  expect ink_of("(barry (per-pale ruled . .) (per-pale ruled . .))", 100, 3) == halves
  expect ink_of("(per-pale ruled (per-fess ruled . .) (per-fess ruled . .))", 100, 3)
    == ink_of("(quarterly ruled . .)", 100, 3)
}

test "a sliver that's ruled off from the rest of its color is flagged" {
  coats = "(field b (billet a (size 20) (at 98 50))) a"
  expect notes_on("(per-pale {coats})", 50) == []
  expect notes_on("(per-pale ruled {coats})", 50)
    == ["a in the center is too small to show its pattern (2x5 at 23,27)"]
  expect sample_plate("(per-pale ruled {coats})", 50, 0).notes == []
}

test "a ruled line takes room from a pattern, and a charge across it joins its two sides" {
  expect notes_on("b (billet (size 16) (per-pale a a))", 100) == []
  expect notes_on("b (billet (size 16) (per-pale ruled a a))", 100) == [
    "a in the center is too small to show its pattern (4x16 at 46,52)",
    "a in the center is too small to show its pattern (4x16 at 50,52)",
  ]
  expect notes_on("b (billet (size 16) (per-pale ruled a a) (fess (size 50) a))", 100) == []
}

test "coats can be ruled at any depth, with any kind of line" with scenarios {
  arms = each(
    """
      (shield marriage (per-pale ruled
        (field argent (roundel (rows 2 1) gules))
        (field argent (mullet (rows 2 1) azure))))
      """,
    """
      (shield waves (per-fess wavy ruled (repeats 4) azure azure)
        (roundel (counterchanged azure argent)))
      (shield heir or (escutcheon (size 60) (per-pale ruled notched gules gules)))
      """,
  )
  expect_notes(arms, usual_key, "-w 400", [])
}

test "a ruled line moves no group" with scenarios {
  arms = "(shield quarters (quarterly ruled (field gules (billet (rows 2 1) or)) gules))"
  expect_notes(arms, sparse_key, "-w 320", [
    "quarters-320.png: or in dexter chief is too small to show its pattern (30x60 at 25,18)",
    "quarters-320.png: or in middle chief is too small to show its pattern (30x60 at 105,18)",
    "quarters-320.png: or in the dexter flank is too small to show its pattern (30x60 at 65,114)",
    "quarters-320.png: or in the center is too small to show its pattern (20x40 at 188,220)",
    "quarters-320.png: or in the sinister flank is too small to show its pattern (20x40 at 264,220)",
    "quarters-320.png: or in middle base is too small to show its pattern (20x40 at 196,316)",
  ])
}

test "a figure that lies over a ruled line is in one piece" with scenarios {
  arms = "(shield over (per-pale ruled gules gules) (billet (rows 2 1) (size 10) or))"
  expect_notes(arms, sparse_key, "-w 400", [
    "over-400.png: or in dexter chief is too small to show its pattern (20x40 at 90,100)",
    "over-400.png: or in sinister chief is too small to show its pattern (20x40 at 290,100)",
    "over-400.png: or in middle base is too small to show its pattern (20x40 at 190,340)",
  ])
}

test "ruled arms can be drawn with no outlines" with scenarios {
  arms = "(shield bare (per-fess ruled (field gules (billet (size 10) or)) gules))"
  expect_notes(arms, usual_key, "-w 400 --line 0", [
    "bare-400.png: or in middle chief is too small to show its pattern (12x24 at 194,108)",
  ])
}

test "ruled is refused on stripes, on a band, and a second time" with scenarios {
  (bad, message) = each(
    ("(shield stripes (paly ruled or azure))", "arms:2:23: paly can't be ruled"),
    ("(shield band or (fess ruled gules))", "arms:2:23: fess can't be ruled"),
    ("(shield twice (quarterly ruled ruled or azure))", "arms:2:32: ruled is given twice"),
  )
  arms = "(shield good (per-bend ruled gules gules))\n{bad}"
  with_tool(() => {
    expect run_on(arms, usual_key, "-w 400") == refused(message)
    expect read_file_bytes("out/good-400.png") is none
  })
}
