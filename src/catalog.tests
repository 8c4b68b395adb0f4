import random
import server/scenarios
import ./main { expect_notes, expect_refusal }
import ./mistakes { mistake_in }
import ./samples { sample_arms, sample_key }
import ./words { divisions_in_four, divisions_in_two_or_four, spelled, stripes_and_checks }

fn refusal(text: Str) -> Text {
  mistake_in(() => { _ = parse(text, sample_key()) })
}

// The description is on line 2.
fn field_refusal(description: Str) -> Text {
  mistake_in(() => { _ = sample_arms(description) })
}

test "each shield lists just the colors that it uses" {
  catalog = parse("(shield Évreux-2 (quarterly c a a b)) (shield y b)", sample_key())
  expect catalog.map(arms => "{arms.name} {arms.colors.join("")}") == ["Évreux-2 cab", "y b"]
}

test "a shield's name has to make a file name of its own" {
  expect refusal("(shield Vere a)\n(shield vere b)") == "2:1: there's already a shield named vere"
  expect refusal("(shield ../x a)") == "1:9: a shield's name can have only letters, digits, - and _"
  expect refusal(each("(shield a)", "(arms x a)")).starts_with("1:1: expected (shield NAME FIELD")
}

test "a mistake in a field is refused" {
  expect field_refusal("(per-pale a red)") == "2:13: the key has no color named red"
  expect field_refusal("(per-pall a b)") == "2:1: per-pall isn't a division"
  expect field_refusal("(per-pale a b c)") == "2:1: per-pale takes two fields"
  expect field_refusal("(quarterly a b c)") == "2:1: quarterly takes two fields, or four"
}

test "a line has one style, and a whole number of repeats" {
  expect field_refusal("(per-pale wavy notched a b)")
    == "2:1: a line can't be both wavy and notched"
  expect field_refusal("(per-pale (wavy 3) a b)") == "2:17: 3 doesn't belong in this wavy"
  expect field_refusal("(per-pale wavy (repeats 0) a b)")
    == "2:16: repeats takes a whole number from 1 to 32768"
}

test "checky takes any line without teeth, wherever it is, and stripes take any at all" {
  division = each("checky", "checky (columns 1) (repeats 9)", "paly", "barry")
  style = each(Style.all).name
  place = each("X", "(quarterly a X)", "a (fess X)", "a (billet (size 0) X)")
  is_refused = division.starts_with("checky") and style != "straight" and style != "wavy"
  expect field_refusal(place.replace("X", "\n({division} {style} a b)"))
    == if is_refused {
      "3:1: checky can be straight or wavy, but not {style}"
    } else {
      "no mistake"
    }
}

test "a mistake in a charge is refused" {
  expect field_refusal("a (lion b)") == "2:3: lion isn't a band or a figure"
  expect field_refusal("a (mullet (at 5) b)") == "2:11: at takes two percentages, across and down"
  expect field_refusal("a (fess wavy)") == "2:3: this fess needs a color"
  expect field_refusal("a (fess (size 1 2) b)") == "2:9: size takes one percentage"
  size = each("-1", "100.5", "nan", "inf", "big")
  expect field_refusal("a (fess (size {size}) b)") == "2:15: expected a percentage from 0 to 100"
}

test "a counterchange is refused unless it's clear which two colors it exchanges" {
  unclear = each(
    "a (fess counterchanged)",
    "(quarterly a b c a) (fess counterchanged)",
    "a (pale b) (chief c) (fess counterchanged)",
    "a (fess (counterchanged a a))",
    "a (fess (counterchanged a b c))",
  )
  expect field_refusal(unclear).contains("name two different colors")
}

test "a counterchanged charge has no color of its own" {
  expect field_refusal("(paly a b) (fess counterchanged c)")
    == "2:33: c doesn't belong in this fess"
}

test "a comment ends at a carriage return, and doesn't hide the shields after it" {
  catalog = parse("(shield x a) ; Vere\r(shield y b)\r", sample_key())
  expect catalog.map(arms => arms.name) == ["x", "y"]
}

const too_many_parts = "1:1: a shield can have at most 10,000 parts"

fn at_places(count: Int) -> Text { "(at 50 50)\n".repeat(count) }

// Returns a field, and how many parts it has.
fn random_field(edit rng: random.Rng, depth: Int) -> (Text, Int) {
  if depth == 0 { return ("a", 1) }
  (first, in_first) = random_field(edit rng, rng.below(depth))
  (second, in_second) = random_field(edit rng, depth - 1)
  in_both = in_first + in_second
  count = 1 + rng.below(5)
  match rng.below(7) {
    0 => {
      division = ["per-pale", "per-chevron", "paly (of 9)", "bendy", "checky"][rng.below(5)]
      ("({division} {first} {second})", in_both)
    }
    1 => ("({divisions_in_four[rng.below(2)]} {first} {second})", 2 * in_both)
    2 => ("({divisions_in_four[rng.below(2)]} {first} b c {second})", in_both + 2)
    3 => ("(field {first} ({["cross", "mullet"][rng.below(2)]} {second}))", in_both)
    4 => ("(field {first} (billet {at_places(count)} {second}))", in_first + count * in_second)
    5 => ("(field {second} (billet {at_places(count)} (counterchanged a b)))", in_second + count)
    else => ("(field (paly a b) (fess counterchanged) (pale {second}))", 3 + in_second)
  }
}

test "any arms can be filled up to 10,000 parts, and no further" (seed: u32) {
  var rng = random.new(seed)
  (field, parts) = random_field(edit rng, 4)
  hundred = "a (billet {at_places(99)} b)"
  hundreds = (9999 - parts) / 100
  for (total, expected) in [(10_000, "no mistake"), (10_001, too_many_parts)] {
    ones = total - parts - 100 * hundreds
    filling = "(billet {at_places(hundreds)} {hundred}) (billet {at_places(ones)} c)"
    expect (field, field_refusal("{field} {filling}")) == (field, expected)
  }
}

test "each way of doubling is refused, down to the deepest nesting" {
  opening = each("(quarterly a ", "(per-saltire a ", "(billet {at_places(2)} a ")
  for depth in 13..=98 {
    (ground, innermost) = if opening.starts_with("(billet") { ("a", "") } else { ("", "b") }
    expect field_refusal("{ground} {opening.repeat(depth)}{innermost}{")".repeat(depth)}")
      == too_many_parts
  }
}

test "each shield's parts are counted by themselves" {
  field = "(quarterly a ".repeat(11) + "b" + ")".repeat(11)  // This has 6,142.
  expect refusal("(shield x {field}) (shield y {field})") == "no mistake"
}

test "a group's rows are whole numbers from 1 to 32,768" {
  rows =
    each("rows", "(rows)", "(rows 0)", "(rows 2 -1)", "(rows 1.5)", "(rows 1 32769)", "(rows b)")
  expect field_refusal("a (mullet {rows} b)")
    == "2:11: rows takes a whole number from 1 to 32768 for each row"
  expect field_refusal("a (mullet (rows (2 1)) b)") == "2:20: 1 doesn't belong in this 2"
  expect field_refusal("a (mullet (rows 32768) b)") == too_many_parts
}

test "rows can be given once, to a figure with no place" {
  expect field_refusal("a (mullet (rows 2) (rows 1) b)") == "2:20: rows is given twice"
  expect field_refusal("a (mullet (at 5 5) (rows 1) b)")
    == "2:20: a figure can have rows or at, but not both"
  band = spelled(each(Band.all).name)
  expect field_refusal("a ({band}\n(rows 2) b)") == "3:1: a figure can have rows, but a band can't"
}

test "the rows of checky are its own, even on a group" {
  expect field_refusal("a (billet (checky (rows 3) a b) (rows 2 1))") == "no mistake"
  expect field_refusal("(checky (rows 2 1) a b)")
    == "2:9: rows takes a whole number from 1 to 32768"
}

test "a color can still be named rows" {
  arms = "(shield x rows (fess rows) (mullet rows) (billet rows (rows 2 1)))"
  expect parse(arms, Key.parse("(rows blank)"))[0].field.has_group()
}

test "groups can fill a shield up to 10,000 parts, and no further" {
  for (last, expected) in [(49, "no mistake"), (50, too_many_parts)] {
    expect field_refusal("a (billet (rows 50 51) b (billet (rows 49 {last}) c))") == expected
    expect field_refusal("(paly a b) (billet (rows 9949 {last}) counterchanged)") == expected
  }

  nested = "(billet (rows 32768 32768) a ".repeat(98) + ")".repeat(98)
  expect field_refusal("a {nested}") == too_many_parts
}

test "a division in two or four can be ruled once, wherever it can be wavy" {
  division = each(divisions_in_two_or_four)
  place = each("X", "(paly a X)", "a (fess X)", "a (billet (rows 2) X)")
  (words, expected) = each(
    ("ruled a b", "no mistake"),
    ("a ruled notched b", "no mistake"),
    ("wavy (repeats 3) a b ruled", "no mistake"),
    ("ruled ruled a b", "3:7: ruled is given twice"),
    ("(ruled 3) a b", "3:8: 3 doesn't belong in this ruled"),
  )
  expect field_refusal(place.replace("X", "({division}\n{words})")) == expected
}

test "stripes and checks can't be ruled" {
  division = each(stripes_and_checks)
  expect field_refusal("({division} wavy\nruled a b)") == "3:1: {division} can't be ruled"
}

test "bands and figures can't be ruled" {
  names = Band.all.map(band => band.name) + Figure.all.map(figure => figure.name)
  charge = spelled(each(names))
  words = each("\nruled c", "c\nruled", "counterchanged\nruled")
  expect field_refusal("(paly a b) ({charge} {words})") == "3:1: {charge} can't be ruled"
}

test "a color can still be named ruled" {
  (field, expected) = each(
    ("(per-pale ruled a)", false),
    ("(quarterly ruled ruled a a)", false),
    ("(paly a ruled)", false),
    ("(per-pale ruled a a)", true),
    ("(per-pale ruled ruled a)", true),
  )
  arms = parse("(shield x {field} (fess ruled))", Key.parse("(ruled blank) (a solid)"))[0]
  expect arms.field is :charged(:divided(divided), _) and divided.is_ruled == expected
}

test "elsewhere, a color that's named for an option is read as the option" {
  (field, expected) = each(
    ("a (billet\n(rows 0) rows)", "2:1: rows takes a whole number from 1 to 32768 for each row"),
    ("(checky\nrows a)", "2:1: rows takes a whole number from 1 to 32768"),
    ("(paly a\nruled ruled)", "2:1: paly can't be ruled"),
    ("(per-pale\n(ruled 3) a a)", "2:8: 3 doesn't belong in this ruled"),
    ("a (fess\nsize)", "2:1: size takes one percentage"),
    ("\n(per-pale wavy a)", "2:1: per-pale takes two fields"),
  )
  key = Key.parse("(a solid) (rows blank) (ruled blank) (size blank) (wavy blank)")
  expect mistake_in(() => { _ = parse("(shield x {field})", key) }) == expected
}

const homonym_key = "(argent blank) (rows horizontal (every 10)) (ruled vertical (every 10))"

test "colors named rows and ruled are drawn beside those options" with scenarios {
  arms = """
    (shield color argent (billet (size 10) (per-pale ruled rows)))
    (shield whole argent (billet (size 10) (per-pale ruled ruled)))
    (shield line argent (billet (size 10) (per-pale ruled ruled ruled)))
    (shield group ruled (billet rows (rows 1) (size 5)))
    """
  expect_notes(arms, homonym_key, "-w 400", [
    "color-400.png: ruled in the center is too small to show its pattern (10x40 at 190,220)",
    "color-400.png: rows in the center is too small to show its pattern (10x40 at 200,220)",
    "line-400.png: ruled in the center is too small to show its pattern (10x40 at 190,220)",
    "line-400.png: ruled in the center is too small to show its pattern (10x40 at 200,220)",
    "group-400.png: rows in the center is too small to show its pattern (10x20 at 195,230)",
  ])
}

test "rows can't be given twice around a color named rows" with scenarios {
  arms = "(shield twice argent (billet (rows 2) rows (rows 1)))"
  expect_refusal(arms, homonym_key, "arms:1:44: rows is given twice")
}
