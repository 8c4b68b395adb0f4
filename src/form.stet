// The syntax that arms and keys share: words, and lists in parentheses that begin with a word.
import scan { Position }

const max_nesting = 100  // This keeps the stack and the geometry's integers from overflowing.

// `(fess gules)` is a form with one argument, and the word `gules` is a form with none. A reader
// takes out the arguments that it knows, and any that are left are mistakes.
pub data Form { name: Text, position: Position, arguments: List<Form> }

pub data Mistake { position: Position, message: Text }

pub fn decode(file: [u8]) -> Str {
  if file.utf8() is some(text) { return text }
  bad_byte = file.find_invalid_utf8() else panic("bytes that aren't UTF-8 have a first bad one")
  before = normalized(file[..bad_byte].utf8_lossy())
  position = scan.LineIndex.new(before).position(before.size)
  fail Mistake { position, message: "this isn't UTF-8 text" }
}

// Some editors begin a file with a byte-order mark, and some end a line with CR alone.
fn normalized(file: Str) -> Text {
  file.trim_prefix("\u{feff}").replace("\r\n", "\n").replace("\r", "\n")
}

pub fn parse(file: Str) -> List<Form> {
  text = normalized(file)
  var input = scan.new(text, scan.Comments { line: ";" }), mark = Mark {}, forms = List<Form>()
  while input.skip_to_token() is not none { forms.push(parse_form(edit input, edit mark, 0)) }
  forms
}

// The last place that was worked out. The next is counted from there, since a line can be very
// long.
type Mark { offset: Size = 0, position: Position = Position { line: 1, column: 1 } }

fn Mark.advance_to(edit self, input: scan.Scanner) -> Position {
  for c in input.text_since(@offset).chars {
    if c == '\n' {
      @position = Position { line: @position.line + 1, column: 1 }
    } else {
      @position.column += 1
    }
  }

  @offset = input.offset()
  @position
}

fn parse_form(edit input: scan.Scanner, edit mark: Mark, depth: Int) -> Form {
  position = mark.advance_to(input)
  is_list = input.eat("(")
  _ = input.skip_to_token()
  name = input.eat_chars_while(c => not c.is_space() and c is not '(' | ')' | ';')
  var form = Form { name, position, arguments: [] }
  if name.is_empty() {
    fail form.mistake(if is_list { "a list begins with a word" } else { "expected a word or (" })
  }

  if not is_list { return form }
  if depth == max_nesting {
    fail form.mistake("lists can be nested at most {max_nesting} deep")
  }

  while not input.eat_token(")") {
    if input.skip_to_token() is none { fail form.mistake("this ( is never closed") }
    form.arguments.push(parse_form(edit input, edit mark, depth + 1))
  }

  form
}

pub fn Form.mistake(self, message: Str) -> Mistake { Mistake { position: @position, message } }

// Removes and returns the argument that has this name.
pub fn Form.take_option(edit self, name: Str) -> Form? {
  @take_option_by(arguments => arguments.find_where(argument => argument.name == name))
}

// Removes and returns the argument that `find` picks out. It mustn't find another among the rest.
pub fn Form.take_option_by(edit self, find: fn([Form]) -> Size?) -> Form? {
  option = @arguments.remove(try find(@arguments))
  if find(@arguments) is some(again) {
    fail @arguments[again].mistake("{option.name} is given twice")
  }

  option
}

// Removes this word from the arguments, and returns whether it was there.
pub fn Form.take_flag(edit self, name: Str) -> Bool {
  flag = @take_option(name) else return false
  flag.expect_no_more()
  true
}

pub fn Form.expect_no_more(self) {
  if @arguments.first() is some(extra) {
    fail extra.mistake("{extra.name} doesn't belong in this {@name}")
  }
}

// Reads the number in a form such as `(every 6)`.
pub fn Form.whole_number(self, low: Int, high: Int) -> Int {
  if @arguments is [word] and word.as_whole_number(low, high) is some(number) { return number }
  fail @mistake("{@name} takes a whole number from {low} to {high}")
}

// Reads this word itself as a number. Returns none if it isn't one, or is outside the range.
pub fn Form.as_whole_number(self, low: Int, high: Int) -> Int? {
  number = try @name.to_int()
  if not (low <= number <= high) { return none }
  @expect_no_more()
  number
}
