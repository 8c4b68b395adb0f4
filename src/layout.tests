import server/scenarios
import ./main { expect_notes, usual_key }
import ./model
import ./samples { sample_arms }

// Shows the color of each pixel in a frame of this size, with a word for each row.
fn grid(description: Str, width: Int = 4, height: Int = 4) -> Text {
  arms = sample_arms(description)
  frame = Frame {
    center: Vector(F64(width) / 2.0, F64(height) / 2.0),
    width: F64(width),
    height: F64(height),
  }

  design = Layout.of(arms.field, frame, :rings([frame.outline()])).design
  rows = List.filled_by(
    height,
    y => List.filled_by(width, x => arms.colors[model.color_at(design, x, y)]),
  )
  rows.map(row => row.join("")).join(" ")
}

test "a division's first part is at the top, or else on the left" {
  expect grid("(per-pale a .)") == "aa.. aa.. aa.. aa.."
  expect grid("(per-fess a .)") == "aaaa aaaa .... ...."
  expect grid("(per-bend a .)", 4, 2) == ".aaa ...a"
  expect grid("(per-bend-sinister a .)", 4, 2) == "aaa. a..."
}

test "four parts are in reading order, and two alternate" {
  expect grid("(quarterly a b c .)") == "aabb aabb cc.. cc.."
  expect grid("(quarterly a .)") == "aa.. aa.. ..aa ..aa"
  expect grid("(per-saltire a b c .)", 4, 2) == "baac b..c"
  expect grid("(per-saltire a .)", 4, 2) == ".aa. .aa."
}

test "a half or a quarter is divided in its own frame" {
  expect grid("(per-pale . (per-pale a b))", 4, 1) == "..ab"
  expect grid("(per-fess (per-fess a b) .)", 1, 4) == "a b . ."
  expect grid("(quarterly . (quarterly a b))") == "..ab ..ba ab.. ba.."
}

test "notches are square or pointed, and centered on the frame" {
  expect grid("(per-fess notched (repeats 1) a .)") == "aaaa a..a a..a ...."
  expect grid("(per-pale notched (repeats 1) a .)") == "aaa. a... a... aaa."
  expect grid("(per-fess indented (repeats 1) a .)", 6, 6)
    == "aaaaaa aaaaaa aa..aa a....a ...... ......"
}

test "stripes and checks begin with their first part, however many there are" {
  expect grid("(paly a .)", 6, 1) == "a.a.a."
  expect grid("(paly (of 3) a .)", 6, 1) == "aa..aa"
  expect grid("(paly (of 1) a .)", 6, 1) == "aaaaaa"
  expect grid("(barry (of 4) a .)", 1, 4) == "a . a ."
  expect grid("(bendy (of 3) a .)") == "..aa ...a a... aa.."
  expect grid("(bendy-sinister (of 3) a .)") == "aa.. a... ...a ..aa"
  expect grid("(checky (columns 4) (rows 2) a .)") == "a.a. a.a. .a.a .a.a"
  expect grid("(checky a .)", 5, 6) == "a.a.a .a.a. a.a.a .a.a. a.a.a .a.a."
}

test "a chevron points up" {
  expect grid("(per-chevron a .)", 6, 4) == "aaaaaa aaaaaa aa..aa a....a"
}

test "each band" {
  expect grid(". (chief a)") == "aaaa .... .... ...."
  expect grid(". (fess (size 50) a)") == ".... aaaa aaaa ...."
  expect grid(". (pale (size 50) a)", 4, 1) == ".aa."
  expect grid(". (bend a)") == "a... .a.. ..a. ...a"
  expect grid(". (bend-sinister a)") == "...a ..a. .a.. a..."
  expect grid(". (chevron a)", 5, 5) == "..... ..a.. .a.a. a...a ....."
  expect grid(". (cross a)", 3, 3) == ".a. aaa .a."
  expect grid(". (saltire a)", 3, 3) == "a.a .a. a.a"
}

test "a later charge covers an earlier one, and a band has a field of its own" {
  expect grid(". (fess a) (pale b)", 3, 3) == ".b. aba .b."
  expect grid(". (chief (size 50) (per-fess a b) (pale (size 50) c))") == "acca bccb .... ...."
  expect grid("(per-pale (field . (pale a)) b)", 6, 1) == ".a.bbb"
}

test "each figure" {
  expect grid(". (roundel (size 100) a)") == ".aa. aaaa aaaa .aa."
  expect grid(". (annulet (size 100) a)") == ".aa. a..a a..a .aa."
  expect grid(". (crescent (size 100) a)") == ".... a..a aaaa .aa."
  expect grid(". (mullet (size 100) a)", 7, 7)
    == "...a... ...a... aaaaaaa ..aaa.. ..aaa.. ..a.a.. ......."
  expect grid(". (lozenge (size 100) a)", 3, 3) == ".a. aaa .a."
  expect grid(". (billet (size 100) a)") == ".aa. .aa. .aa. .aa."
  expect grid(". (cross-couped a)", 5, 5) == "..... ..a.. .aaa. ..a.. ....."
  expect grid(". (escutcheon (size 100) a)", 5, 5) == "aaaaa aaaaa aaaaa .aaa. .aaa."
}

test "a figure is drawn at each of its places, and isn't stretched to a wide frame" {
  expect grid(". (roundel (size 100) (at 12.5 50) (at 75 50) (per-pale a b))", 8, 2)
    == "ab...ab. ab...ab."
}

test "a counterchanged charge swaps colors wherever it crosses a division" {
  expect grid("(per-pale a .) (roundel counterchanged)") == "aa.. a.a. a.a. aa.."
  expect grid("(quarterly a .) (roundel counterchanged)") == "aa.. a.a. .a.a ..aa"
  expect grid("(per-pale a .) (roundel (at 12.5 50) counterchanged)", 4, 1) == ".a.."
  expect grid("(per-pale a .) (fess counterchanged) (fess counterchanged)", 4, 1) == "aa.."
}

test "a counterchange can take in an earlier charge, and leaves a third color alone" {
  expect grid(". (fess a) (pale counterchanged)", 3, 3) == ".a. a.a .a."
  expect grid("(per-pale a .) (pale b) (fess counterchanged)", 3, 1) == ".ba"
  expect grid("(per-pale a .) (pale b) (fess (counterchanged a b))", 3, 1) == "ba."
}

test "a counterchange can take its second color from an earlier counterchange" {
  expect grid(". (fess (counterchanged . a)) (pale counterchanged)", 3, 3) == ".a. a.a .a."
}

test "what's left out has its usual value" {
  (short, full) = each(
    ("chief", "chief (size 28)"),
    ("fess", "fess (size 26)"),
    ("pale", "pale (size 30)"),
    ("bend", "bend (size 26)"),
    ("bend-sinister", "bend-sinister (size 26)"),
    ("chevron", "chevron (size 20)"),
    ("cross", "cross (size 24)"),
    ("saltire", "saltire (size 20) straight"),
    ("fess wavy", "fess wavy (repeats 5)"),
    ("billet", "billet (size 50) (at 50 50)"),
    ("billet (at 20 20)", "billet (size 50) (at 20 20)"),
    ("billet (at 20 20) (at 70 70)", "billet (size 28) (at 20 20) (at 70 70)"),
  )
  expect grid(". ({short} a)", 200, 200) == grid(". ({full} a)", 200, 200)
}

test "a pale of size 50 covers half of a billet" with scenarios {
  arms = "(shield pale gules (billet (size 48) or (pale (size 50) azure)))"
  expect_notes(arms, usual_key, "-w 200", [
    "pale-200.png: or in the center is too small to show its pattern (12x96 at 76,72)",
    "pale-200.png: or in the center is too small to show its pattern (12x96 at 112,72)",
  ])
}

test "sizes and places on an escutcheon or a lozenge go by its own width" with scenarios {
  arms = """
    (shield pretence gules
      (escutcheon (size 60) (quarterly (field or (billet (size 8) azure)) argent argent or)))
    (shield lozenge gules (lozenge argent (billet (size 20) (at 25 50) or)))
    """
  expect_notes(arms, usual_key, "-w 400", [
    "pretence-400.png: azure in the center is too small to show its pattern (4x8 at 148,176)",
    "lozenge-400.png: or in the center is too small to show its pattern (14x28 at 158,226)",
  ])
}
