import random
import ./mistakes { mistake_in }

fn refusal(text: Str) -> Text {
  mistake_in(() => { _ = parse(text) })
}

test "forms nest, and remember where they were" {
  forms = parse("\u{feff}; a comment\r\n(fess (size 20) gulés; another\n) or")
  expect forms.map(form => form.name) == ["fess", "or"]
  expect forms[0].arguments.map(form => form.name) == ["size", "gulés"]
  expect forms[0].arguments[1].position == Position { line: 2, column: 17 }
  expect forms[0].arguments[0].whole_number(20, 20) == 20
}

test "parentheses have to match, and not go too deep" {
  expect refusal("(a\n  (b c") == "2:3: this ( is never closed"
  expect refusal("(a))") == "1:4: expected a word or ("
  expect refusal(each("()", "((a))", "(")) == "1:1: a list begins with a word"
  expect refusal("(a".repeat(100) + ")".repeat(100)) == "no mistake"
  expect refusal("(a".repeat(101)) == "1:201: lists can be nested at most 100 deep"
}

test "an option is given at most once, and nothing is left over" {
  var form = copy parse("(fess wavy (size 1) (size 2) odd)")[0]
  expect form.take_flag("wavy") and not form.take_flag("wavy")
  expect mistake_in(() => { _ = form.take_option("size") }) == "1:21: size is given twice"
  expect mistake_in(() => form.expect_no_more()) == "1:21: size doesn't belong in this fess"
}

test "a number is checked against its range" {
  form = parse(each("(n 0)", "(n 10)", "(n 1.5)", "(n 1 2)", "n"))[0]
  expect mistake_in(() => { _ = form.whole_number(1, 9) })
    == "1:1: n takes a whole number from 1 to 9"
}

test "no word has a line break in it, so a note that quotes one stays on its line" {
  expect parse("a\nb\rc\u{c}d").map(form => form.name) == ["a", "b", "c", "d"]
  line_break = each("\u{b}", "\u{85}", "\u{2028}", "\u{2029}")
  expect refusal("a{line_break}b") == "1:2: expected a word or ("
}

test "any text is either read or refused" (text: Text) { _ = refusal(text) }

type Piece = word | list | comment | line_break

test "every kind of line ending gives the same forms, at the same places" (pieces: List<Piece>) {
  text = pieces
    .map(piece => match piece {
      :word => "or "
      :list => "(fess\n gules)"
      :comment => "; vert "
      :line_break => "\n"
    })
    .join("")

  // A comment can hide a list's first line, and the rest of the list is then a mistake.
  other = text.replace("\n", each("\r\n", "\r"))
  expect refusal(other) == refusal(text)
  if refusal(text) == "no mistake" { expect parse(other) == parse(text) }
}

fn places_in(forms: [Form]) -> List<Position> {
  forms.flat_map(form => [form.position] + places_in(form.arguments))
}

test "every form is placed by the lines and characters before it" (seed: u32) {
  gaps: List<Str> = [" ", "\t ", "\n", " \n\n  ", "; é \u{1f6e1} (\n"]
  starts: List<Str> = ["or", "tenné", "\u{1f6e1}", "(fess", "( 紋章", "(\nfess"]
  var rng = random.new(seed), text = "", depth = 0, expected = List<Position>()
  for _ in 0..rng.below(40) {
    expected.push(scan.position(text, text.size))
    start = starts[rng.below(starts.size)]
    if start.starts_with("(") { depth += 1 }
    closed = rng.below(depth + 1)
    depth -= closed
    text.add("{start}{")".repeat(closed)}{gaps[rng.below(gaps.size)]}")
  }

  expect places_in(parse(text + ")".repeat(depth))) == expected
}
