// Checks striped fields in the finished picture.
import random
import server/scenarios
import ./area { unmarked_areas }
import ./drawings { count_shared, mask_where }
import ./geometry { Vector }
import ./main { expect_notes, usual_key }
import ./mask { Mask }
import ./plate { draw }
import ./samples { notes_on, pixels_of, sample_arms, sample_key }
import ./seams { Seams }
import ./words { stripes_and_checks }

fn count_stripes(description: Str, width: Int) -> Int {
  ["a", "b"].sum(color => {
    mask = pixels_of(color, description, width)
    areas =
      unmarked_areas(mask, Seams.empty(mask.width), Mask.empty(mask.width, mask.top, mask.bottom))
    areas.count(area => not area.is_loose_tip(mask, Seams.empty(mask.width)))
  })
}

test count_stripes {
  "(bendy a b)", 400                                     => 6
  "(bendy a b)", 600                                     => 6
  "(bendy (of 8) a b)", 400                              => 8
  "(bendy (of 10) a b)", 400                             => 10
  "(bendy-sinister a b)", 400                            => 6
  "(per-pale (bendy a b) .)", 600                        => 6
  "(quarterly . . (bendy a b) .)", 600                   => 6
  ". (escutcheon (size 80) (at 50 45) (bendy a b))", 600 => 6
  ". (billet (size 48) (paly a b))", 200                 => 6
}

// Some arms in which X stands for a field. `tallness` is the height of that field's frame over its
// width, which is the slope of a bend there. For a part, it's relative to the frame around it.
data Place { arms: Text, tallness: F64 }

fn Place.new(arms: Str, tallness: F64 = 1.0) -> Place { Place { arms, tallness } }

fn Place.with_field(self, field: Str) -> Text { @arms.replace("X", field) }

fn holders() -> List<Place> {
  figures = [
    ("roundel", 1.0),
    ("annulet", 1.0),
    ("crescent", 1.0),
    ("mullet", 1.0),
    ("lozenge", 1.0 / 0.7),
    ("billet", 2.0),
    ("cross-couped", 1.0),
    ("escutcheon", 1.2),
  ]

  [Place("X", 1.2)]
    + figures.map(((figure, tallness)) => Place(". ({figure} (size 90) (at 50 42) X)", tallness))
}

fn parts() -> List<Place> {
  [
    Place("X"),
    Place("(per-pale X .)", 2.0),
    Place("(per-pale . X)", 2.0),
    Place("(per-fess X .)", 0.5),
    Place("(per-fess . X)", 0.5),
    Place("(quarterly X . . .)"),
    Place("(quarterly . X . .)"),
    Place("(quarterly . . X .)"),
    Place("(quarterly . . . X)"),
    Place("(field . (chief (size 35) X))", 0.35),  // On a cross, this ends where the arms begin.
    Place("(field . (fess (size 40) X))", 0.4),
    Place("(field . (pale (size 40) X))", 2.5),
    Place("(per-fess . (field . (pale (size 80) (per-pale X .))))", 1.25),
  ]
}

// Each has its count of stripes, and the direction from the first of them to the last.
fn striped_divisions(tallness: F64) -> List<(Text, Int, Vector)> {
  [
    ("paly (of 4)", 4, Vector(1.0, 0.0)),
    ("barry (of 3)", 3, Vector(0.0, 1.0)),
    ("bendy (of 4)", 4, Vector(-tallness, 1.0)),
    ("bendy-sinister (of 5)", 5, Vector(tallness, 1.0)),
    ("checky (columns 3) (rows 1)", 3, Vector(1.0, 0.0)),
    ("checky (columns 1) (rows 4)", 4, Vector(0.0, 1.0)),
  ]
}

// A shape's pixels stop short of its outline, so they place a line only to within this distance.
const pixel_margin = 1.5

// Expects `count` equal stripes from one end of the shape to the other, going `toward` the last.
// Pixels within `margin` of a stripe's edge may have either color.
fn expect_spanned(shape: Mask, first_color: Mask, count: Int, toward: Vector, margin: F64) {
  length = toward.x.hypot(toward.y)
  var pixels = List<(F64, Bool)>(), start = F64.infinity(), end = -F64.infinity()
  for y in 0..shape.bottom {
    for x in 0..shape.width {
      if not shape.has(x, y) { continue }
      distance = (F64(x) * toward.x + F64(y) * toward.y) / length
      start = min(start, distance)
      end = max(end, distance)
      pixels.push((distance, first_color.has(x, y)))
    }
  }

  breadth = (end - start) / F64(count)
  expect breadth > 3.0 * margin
  for stripe in 0..count {
    edge = start + breadth * F64(stripe)
    expect pixels.all(((distance, is_first_color)) => {
      is_first_color == (stripe % 2 == 0)
        or not (edge + margin < distance < edge + breadth - margin)
    })
  }
}

// The shape is measured by its pixels, with a plain color in place of the stripes.
test "stripes are equally broad, and together span the shape that they're on" {
  holder = each(holders())
  part = each(parts())
  place = Place(holder.with_field(part.arms), holder.tallness * part.tallness)
  shape = pixels_of("a", place.with_field("a"), 200)
  for (division, count, toward) in striped_divisions(place.tallness) {
    stripes = pixels_of("a", place.with_field("({division} a b)"), 200)
    expect_spanned(shape, stripes, count, toward, pixel_margin)
  }
}

// Expects the stripes in some arms to be those of other arms, as far as they can be seen in both.
fn expect_same_stripes(first: Str, second: Str) {
  for (color, other) in [("a", "b"), ("b", "a")] {
    stripes = pixels_of(color, first, 100)
    expect count_shared(stripes, pixels_of(color, second, 100)) > 0
    expect count_shared(stripes, pixels_of(other, second, 100)) == 0
  }
}

test "stripes aren't moved by what covers them, cuts them off or makes their edge wavy" {
  field = "({each(stripes_and_checks)} a b)"
  for covered in ["{field} (chief .) (pale .)", "(per-bend {field} .)", ". (saltire {field})"] {
    expect_same_stripes(covered, field)
  }

  cut_star = ". (lozenge (size 100) . (mullet (size 100) {field}))"
  expect_same_stripes(cut_star, ". (mullet (size 70) {field})")
  expect_same_stripes("(per-pale wavy (repeats 1) {field} .)", "(per-pale {field} .)")
  expect_same_stripes(". (chief notched {field})", ". (chief {field})")
}

test "stripes span the whole rectangle of a chief that's seen only in its teeth" {
  expect_same_stripes(". (chief indented (size 0) (paly a b))", "(paly a b)")

  // Taken as straight, this one ends above the horns.
  chief = "(chief notched (repeats 1) (size 11) (paly a b))"
  expect_same_stripes(". (crescent (size 100) . {chief})", "(paly a b)")
}

test "wavy, notched and indented stripes follow the lines of straight ones" {
  place = Place(". (lozenge (size 100) (at 50 45) X)", 1.0 / 0.7)
  shape = pixels_of("a", place.with_field("a"), 200)
  style = each("wavy", "notched", "indented")
  tooth = 5.0  // A tooth is at most a quarter as high as its repeat is long.
  for (division, count, toward) in striped_divisions(place.tallness) {
    if division.starts_with("checky") and style != "wavy" { continue }
    stripes = pixels_of("a", place.with_field("({division} {style} (repeats 10) a b)"), 200)
    expect_spanned(shape, stripes, count, toward, pixel_margin + tooth)
    expect stripes != pixels_of("a", place.with_field("({division} a b)"), 200)
  }
}

test "notches between stripes are 0.4 of a repeat deep, or half a stripe if that's less" {
  (count, repeats) = each((3, 5), (4, 1), (9, 2), (14, 5))

  // Each figure is 160 pixels high, and its center is at 100,96.
  (figure, width) = each(("billet", 80.0), ("roundel", 160.0))
  (division, x_step, y_step) = each(
    ("paly", 1.0, 0.0),
    ("barry", 0.0, 1.0),
    ("bendy", -160.0, width),
    ("bendy-sinister", 160.0, width),
  )
  toward = Vector(x_step / x_step.hypot(y_step), y_step / x_step.hypot(y_step))
  span = if figure == "billet" { toward.x.abs() * width + toward.y * 160.0 } else { 160.0 }
  (breadth, repeat) = (span / F64(count), width / F64(repeats))
  depth = min(0.4 * repeat, breadth / 2.0)

  place = Place(". ({figure} (size 80) (at 50 40) X)")
  field = "({division} notched (of {count}) (repeats {repeats}) a b)"
  shape = pixels_of("a", place.with_field("a"), 200)
  first_color = pixels_of("a", place.with_field(field), 200)
  for y in 0..shape.bottom {
    for x in 0..shape.width {
      if not shape.has(x, y) { continue }
      (right, down) = (F64(x) - 99.5, F64(y) - 95.5)
      along = (right * toward.y - down * toward.x) / repeat
      past_crest = ((along - along.round()).abs() - 0.25) * repeat
      shift = if past_crest < 0.0 { depth / 2.0 } else { -depth / 2.0 }
      stripes = (right * toward.x + down * toward.y + span / 2.0 + shift) / breadth

      // A pixel that's this close to an edge may fall on either side.
      if min(past_crest.abs(), (stripes - stripes.round()).abs() * breadth) < 0.12 { continue }
      stripe = stripes.floor().to_int_clamped(0, count - 1)
      expect (x, y, first_color.has(x, y)) == (x, y, stripe % 2 == 0)
    }
  }
}

test "checks on a whole shield divide the picture's width and height, to the pixel" {
  width = each(1, 2, 7, 45, 64, 99)
  (columns, rows) = each((6, 1), (1, 6), (5, 6), (14, 9))
  shield = pixels_of("a", "a", width)
  checks = pixels_of("a", "(checky (columns {columns}) (rows {rows}) a b)", width)
  expect checks == mask_where(width, 0, shield.bottom, (x, y) => {
    column = (2 * x + 1) * columns / (2 * width)
    row = (2 * y + 1) * rows / (2 * shield.bottom)
    shield.has(x, y) and (column + row) % 2 == 0
  })
}

test "the last stripe of a bendy field is more than specks under the rim" with scenarios {
  expect_notes("(shield burgundy (bendy or azure))", usual_key, "-w 400 -w 600", [])
  expect_notes("(shield mirror (bendy-sinister or azure))", usual_key, "-w 400", [])
  expect_notes(
    "(shield heir gules (escutcheon (size 80) (at 50 45) (bendy or azure)))",
    usual_key,
    "-w 600",
    [],
  )
  expect_notes("(shield impaled (per-pale (bendy or azure) gules))", usual_key, "-w 600", [])
}

test "the eighth stripe is azure, so there's no or on it to counterchange" with scenarios {
  expect_notes(
    "(shield eighth (bendy (of 8) or azure)\n  (roundel (counterchanged or gules) (size 4) (at 17 77)))",
    usual_key,
    "-w 400",
    ["eighth-400.png: counterchanged from line 2, column 12 is hidden or too small to draw"],
  )
}

test "a paly billet has six equal stripes" with scenarios {
  arms = "(shield billet gules (billet (size 48) (paly or azure)))"
  expect_notes(arms, usual_key, "-w 200", [
    "billet-200.png: or in the center is too small to show its pattern (8x96 at 76,72)",
    "billet-200.png: or in the center is too small to show its pattern (8x96 at 92,72)",
    "billet-200.png: or in the center is too small to show its pattern (8x96 at 108,72)",
    "billet-200.png: azure in the center is too small to show its pattern (8x96 at 84,72)",
    "billet-200.png: azure in the center is too small to show its pattern (8x96 at 100,72)",
    "billet-200.png: azure in the center is too small to show its pattern (8x96 at 116,72)",
  ])
}

test "the rim cuts two checks of a checky shield short" with scenarios {
  expect_notes("(shield warenne (checky or azure))", usual_key, "-w 400", [
    "warenne-400.png: azure in dexter base is too small to show its pattern (15x15 at 65,400)",
    "warenne-400.png: azure in sinister base is too small to show its pattern (15x15 at 320,400)",
  ])
}

// Returns the number of places in which this word is noted as hidden or too small to draw.
fn places_undrawn(word: Str, description: Str, width: Int) -> Int {
  draw(sample_arms(description), sample_key(), width, 1).notes.sum(note => {
    if note is :undrawn(source, copies) and source.word == word { copies } else { 0 }
  })
}

// Returns how far a mask's pixels reach in one direction.
fn span_of(mask: Mask, toward: Vector) -> F64 {
  var start = F64.infinity(), end = -F64.infinity()
  for y in 0..mask.bottom {
    for x in 0..mask.width {
      if not mask.has(x, y) { continue }
      distance = F64(x) * toward.x + F64(y) * toward.y
      (start, end) = (min(start, distance), max(end, distance))
    }
  }

  (end - start) / toward.x.hypot(toward.y)
}

test "a field gets a note if it has more stripes than its shape has pixels, square to them" {
  holder = each(holders())
  part = each(parts())
  place = Place(holder.with_field(part.arms), holder.tallness * part.tallness)
  shape = pixels_of("a", place.with_field("a"), 200)
  for (division, usual_count, toward) in striped_divisions(place.tallness) {
    (word, _) = division.cut(' ')
    span = span_of(shape, toward)
    for (stripes, expected) in [(span - 2.0 * pixel_margin, 0), (span + 2.0 * pixel_margin, 1)] {
      arms =
        place.with_field("({division.replace("{usual_count}", "{stripes.floor() + 1.0}")} a b)")
      expect (arms, places_undrawn(word, arms, 200)) == (arms, expected)
    }
  }
}

// The billet is `width` by twice that, wherever it's put.
test "stripes of just one pixel get no note, and any finer do, whatever lies on top" (seed: u32) {
  var rng = random.new(seed)
  width = 1 + rng.below(50)
  billet = "billet (size {2 * width}) (at {100.0 * rng.float()} {100.0 * rng.float()})"
  line = if rng.chance(0.5) { "straight" } else { "wavy" }
  for (word, option, pixels) in [
    ("paly", "(of N)", width),
    ("barry", "(of N)", 2 * width),
    ("checky", "(columns N) (rows 1)", width),
    ("checky", "(columns 1) (rows N)", 2 * width),
  ] {
    for more in [0, 1, rng.below(300)] {
      field = "({word} {line} {option.replace("N", "{pixels + more}")} a b)"
      arms = ". ({billet} {field}) (pale (size {50 * rng.below(3)}) c)"
      expect (arms, places_undrawn(word, arms, 100)) == (arms, min(more, 1))
    }
  }
}

test "stripes and checks that are finer than a pixel get a note" with scenarios {
  arms = """
    (shield a (paly (of 806) or gules))
    (shield b (barry (of 966) or gules))
    (shield c (checky (columns 806) (rows 2) or gules))
    (shield d (paly or gules))
    """
  expect_notes(arms, usual_key, "-w 400", [
    "a-400.png: paly from line 1, column 11 is hidden or too small to draw",
    "b-400.png: barry from line 2, column 11 is hidden or too small to draw",
    "c-400.png: checky from line 3, column 11 is hidden or too small to draw",
  ])
}

test "a field that's too fine is counted once for each place, and noted among the lost parts" {
  checks = "(checky (columns 99) (rows 99) b\nc)"
  expect notes_on("(quarterly a\n{checks}) (pale (size 100) .) (billet b (size 8))", 100) == [
    "a from line 2, column 12 is hidden or too small to draw in 2 places",
    "checky from line 3, column 1 is hidden or too small to draw in 2 places",
    "b from line 3, column 32 is hidden or too small to draw in 2 places",
    "c from line 4, column 1 is hidden or too small to draw in 2 places",
    "b in the center is too small to show its pattern (4x8 at 48,56)",
  ]
  expect notes_on("a (roundel (rows 2 1) (bendy-sinister (of 99) a a))", 100)
    == ["bendy-sinister from line 2, column 23 is hidden or too small to draw in 3 places"]
}

test "stripes of one color are too fine as soon as they outnumber the pixels" with scenarios {
  arms = """
    (shield one (paly (of 400) or or))
    (shield finer (paly (of 401) or or))
    (shield two (quarterly (barry (of 241) or or) or) (roundel (size 0) azure) (billet (size 5) gules))
    """
  expect_notes(arms, usual_key, "-w 400", [
    "finer-400.png: paly from line 2, column 15 is hidden or too small to draw",
    "two-400.png: barry from line 3, column 24 is hidden or too small to draw in 2 places",
    "two-400.png: azure from line 3, column 69 is hidden or too small to draw",
    "two-400.png: gules in the center is too small to show its pattern (10x20 at 195,230)",
  ])
}
