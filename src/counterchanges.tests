// Checks that an area ends at a counterchanged charge's edge, by the notes on the picture.
import random
import server/scenarios
import ./main { expect_notes, usual_key }
import ./samples { notes_on, sample_plate }
import ./twins { flagged_areas }
import ./words { pick, random_division, random_field }

test "each piece of a counterchanged figure is judged by itself" {
  expect notes_on("(per-pale a b) (billet counterchanged (size 40) (at 43 50))", 100)
    == ["a in the center is too small to show its pattern (3x40 at 50,40)"]
}

// Round sizes and places often put a charge's edge right on a division's.
test "a counterchanged charge is flagged as if it had no color in common with its field" (
  seed: u32,
) {
  var rng = random.new(seed)
  width = if rng.chance(0.5) { 100 } else { 1 + rng.below(200) }
  divided = "({random_division(edit rng).0} a b)"
  for field in [divided, "(checky (columns 10) a b)", random_field(edit rng, 3)] {
    figure = "{pick(edit rng, "roundel annulet mullet billet billet cross-couped")}"
    placed = "{figure} (at {rng.below(101)} {rng.below(101)})"
    for outline in [placed, pick(edit rng, "fess pale bend chevron saltire")] {
      charge = "{outline} (size {4 * rng.below(8)})"
      alike = "{field} ({charge} (counterchanged a b))"
      unlike = "{field} ({charge} (counterchanged a b0)) ({charge} (counterchanged b a0))"
      expect (alike, flagged_areas(alike, width, 0)) == (alike, flagged_areas(unlike, width, 0))
    }
  }
}

test "a counterchanged piece borrows no room from an area of its color that it lies along" {
  (arms, box) = each(
    ("(per-pale a b) (billet counterchanged (size 8) (at 48 50))", "4x8 at 46,56"),
    ("(per-pale b a) (billet counterchanged (size 8) (at 52 50))", "4x8 at 50,56"),
    ("(per-fess a b) (chief counterchanged (size 50)) (chief c (size 47))", "100x4 at 0,56"),
  )
  notes = sample_plate(arms, 100, each(0, 1)).notes.map(note => note.describe(100, 120))
  expect notes == ["b in the center is too small to show its pattern ({box})"]
}

test "a later charge joins the two sides of a counterchange's edge only if it covers that" {
  arms = "(per-pale a b) (billet counterchanged (size 8) (at 48 50))"
  expect notes_on("{arms} (fess b (size 2))", 100) == []
  expect notes_on("{arms} (fess (counterchanged b c) (size 50))", 100)
    == ["c in the center is too small to show its pattern (4x8 at 46,56)"]
  expect notes_on("{arms} (billet b (size 8) (at 48 50))", 100)
    == ["counterchanged from line 2, column 24 is hidden or too small to draw"]
}

test "each half of a small counterchanged charge is flagged" with scenarios {
  arms = """
    (shield a (per-bend or gules) (roundel (size 6) counterchanged))
    (shield b (per-pale or gules) (bend (size 3) counterchanged))
    (shield c or (bend gules) (roundel (size 6) (at 67 50) counterchanged))
    """
  expect_notes(arms, usual_key, "-w 400", [
    "a-400.png: or in the center is too small to show its pattern (19x21 at 188,231)",
    "a-400.png: gules in the center is too small to show its pattern (19x21 at 193,228)",
    "b-400.png: or in the sinister flank is too small to show its pattern (138x174 at 200,231)",
    "b-400.png: gules in dexter chief is too small to show its pattern (200x249 at 0,0)",
    "c-400.png: or in the center is too small to show its pattern (19x21 at 256,231)",
    "c-400.png: gules in the sinister flank is too small to show its pattern (19x21 at 261,228)",
  ])
}

test "a counterchange ends an area with no outlines too, but not a third color's" with scenarios {
  arms = """
    (shield small (per-bend or gules) (roundel (size 4) counterchanged))
    (shield large (per-pale or gules) (bend counterchanged))
    (shield third (per-pale or gules) (fess azure) (billet (size 40) (at 25 21) counterchanged))
    """
  expect_notes(arms, usual_key, "-w 400 --line 0", [
    "small-400.png: or in the center is too small to show its pattern (13x14 at 192,234)",
    "small-400.png: gules in the center is too small to show its pattern (13x14 at 195,232)",
  ])
}

test "where its field cuts a counterchanged charge off, that ends no area" with scenarios {
  arms = """
    (shield cut (per-pale (field or (billet (size 8) (at 100 50) (counterchanged or gules))) gules))
    (shield edge (per-pale (field or (billet (size 8) (at 98 50) (counterchanged or gules))) gules))
    (shield plain (per-pale (field or (billet (size 8) (at 98 50) gules)) gules))
    """
  expect_notes(arms, usual_key, "-w 400", [
    "edge-400.png: gules in the center is too small to show its pattern (8x16 at 192,232)",
  ])
}
