// Reads a file of arms.
import scan { Position }
import unicode
import ./arms { Arms, Charge, Coloring, DividedField, Division, Field, Group, Outline }
import ./band { Band }
import ./design { Exchange, Source }
import ./figure { Figure }
import ./form { Form, Mistake }
import ./geometry { max_width }
import ./key { Key }
import ./line { Course, Line, Style }

// A color that stands as a field, or a counterchange, is one part for each place that it's in.
const max_parts = 10_000

pub fn parse(text: Str, key: Key) -> List<Arms> {
  var catalog = List<Arms>(), names = Set<Text>()
  for entry in form.parse(text) {
    arms = read_arms(entry, key)

    // Some file systems ignore case, and would save both shields under one name.
    name = unicode.name_key(arms.name)
    if names.has(name) {
      fail entry.mistake("there's already a shield named {arms.name}")
    }

    names.add(name)
    catalog.push(arms)
  }

  catalog
}

fn read_arms(take entry: Form, key: Key) -> Arms {
  if entry.name != "shield" or entry.arguments.size < 2 {
    fail entry.mistake("expected (shield NAME FIELD CHARGE...)")
  }

  title = entry.arguments.remove(0)
  title.expect_no_more()
  if not title.name.chars.all(c => unicode.is_letter(c) or c is '0'..='9' | '-' | '_') {
    fail title.mistake("a shield's name can have only letters, digits, - and _")
  }

  var reader = Reader { key, shield_position: entry.position, colors: [] }
  field = reader.charged_field(entry)
  Arms { name: title.name, colors: reader.colors, field }
}

// Reads one shield's fields, collects the colors that they use, and counts their parts.
type Reader { key: read Key, shield_position: Position, colors: List<Text>, part_count: Int = 0 }

// Parts have to be counted before they're copied, since nested copies multiply.
fn Reader.count_parts(edit self, more: Int) {
  @part_count += more
  if @part_count > max_parts {
    message = "a shield can have at most {max_parts.with_commas()} parts"
    fail Mistake { position: @shield_position, message }
  }
}

fn Reader.field(edit self, take form: Form) -> Field {
  if form.arguments.is_empty() {
    @count_parts(1)
    return :plain(@color(form), source_of(form))
  }

  if form.name == "field" { @charged_field(form) } else { @divided_field(form) }
}

// Reads the form's remaining arguments as a field, and then the charges on it.
fn Reader.charged_field(edit self, form: Form) -> Field {
  first = form.arguments.first() else fail form.mistake("this {form.name} needs a color")
  ground = @field(first)

  // Unless a counterchange names its two colors, they're the field's. A field of one color gets its
  // second from the charges that are already on it.
  var usual_colors = ground.colors(), charges = List<Charge>()
  has_one_color = usual_colors.size == 1
  for argument in form.arguments[1..] {
    copies = @charges(argument, usual_colors)
    if has_one_color { usual_colors.add_all(copies[0].coloring.colors()) }
    charges.append(copies)
  }

  :charged(ground, charges)
}

// A figure that's given several places is a charge for each of them. A group is just one.
fn Reader.charges(edit self, take form: Form, usual_colors: Set<Size>) -> List<Charge> {
  outlines = take_outlines(edit form, @key)
  refuse_ruled(form, :ruled_in_charge, @key)
  parts_before = @part_count
  coloring: Coloring = if form.take_option("counterchanged") is some(option) {
    form.expect_no_more()
    @count_parts(1)
    @counterchange(option, usual_colors)
  } else {
    :own(@charged_field(form))
  }

  places = outlines.sum(outline => outline.place_count())
  @count_parts((places - 1) * (@part_count - parts_before))
  outlines.map(outline => Charge { outline, coloring })
}

fn Reader.counterchange(edit self, form: Form, usual_colors: Set<Size>) -> Coloring {
  colors = if form.arguments.is_empty() {
    usual_colors.keys()
  } else {
    form.arguments.map(name => @color(name))
  }

  if colors is [first, second] and first != second {
    return :counterchanged(Exchange { first, second, source: source_of(form) })
  }

  fail form.mistake("name two different colors to exchange, as in (counterchanged or gules)")
}

fn Reader.color(edit self, form: Form) -> Size {
  form.expect_no_more()
  if not @key.patterns.has(form.name) {
    fail form.mistake("the key has no color named {form.name}")
  }

  if @colors.find(form.name) is some(color) { return color }
  @colors.push(form.name)
  @colors.size - 1
}

fn Reader.divided_field(edit self, take form: Form) -> Field {
  division = take_division(edit form)
  line = take_line(edit form)

  // Where such lines cross, their teeth would cut off islands or run the checks together.
  if division is :checks(_, _) and line.style is :notched | :indented {
    fail form.mistake("checky can be straight or wavy, but not {line.style.name}")
  }

  is_ruled = take_ruled(edit form, division, @key)
  parts_before = @part_count
  var parts = form.arguments.map(part => @field(part))
  if division is :quarterly | :per_saltire {
    if parts.size == 2 {
      @count_parts(@part_count - parts_before)
      parts.append(parts.reversed())
    }

    if parts.size != 4 { fail form.mistake("{form.name} takes two fields, or four") }
  } else if parts.size != 2 {
    fail form.mistake("{form.name} takes two fields")
  }

  :divided(DividedField { division, line, is_ruled, parts, source: source_of(form) })
}

fn source_of(form: Form) -> Source { Source { word: form.name, position: form.position } }

fn take_division(edit form: Form) -> Division {
  match copy form.name {
    "per-pale" => :halves(:pale)
    "per-fess" => :halves(:fess)
    "per-bend" => :halves(:bend)
    "per-bend-sinister" => :halves(:bend_sinister)
    "per-chevron" => :per_chevron
    "paly" => take_stripes(edit form, :pale)
    "barry" => take_stripes(edit form, :fess)
    "bendy" => take_stripes(edit form, :bend)
    "bendy-sinister" => take_stripes(edit form, :bend_sinister)
    "checky" =>
      :checks(take_count(edit form, "columns") else 5, take_count(edit form, "rows") else 6)
    "quarterly" => :quarterly
    "per-saltire" => :per_saltire
    else => fail form.mistake("{form.name} isn't a division")
  }
}

fn take_stripes(edit form: Form, course: Course) -> Division {
  :stripes(course, take_count(edit form, "of") else 6)
}

// The options whose word can also be the name of a color.
table Homonym       | word: Str {
  rows_in_charge    | "rows"
  ruled_in_charge   | "ruled"
  ruled_in_division | "ruled"
}

// Returns where the word first stands as the option. If the key has a color of that name, the word
// is that color wherever one would fit.
fn Homonym.find_option(self, arguments: [Form], key: Key) -> Size? {
  arguments.find_where(argument => {
    argument.name == @word and not (key.patterns.has(@word) and @fits_as_color(argument, arguments))
  })
}

fn Homonym.fits_as_color(self, word: Form, arguments: [Form]) -> Bool {
  match self {
    :rows_in_charge => word.arguments.is_empty()
    :ruled_in_charge => true
    :ruled_in_division => arguments.size % 2 == 0  // Fields come in twos and fours.
  }
}

fn take_homonym(edit form: Form, option: Homonym, key: Key) -> Form? {
  form.take_option_by(arguments => option.find_option(arguments, key))
}

fn take_ruled(edit form: Form, division: Division, key: Key) -> Bool {
  if division is :stripes(_, _) | :checks(_, _) { refuse_ruled(form, :ruled_in_division, key) }
  flag = take_homonym(edit form, :ruled_in_division, key) else return false
  flag.expect_no_more()
  true
}

fn refuse_ruled(form: Form, option: Homonym, key: Key) {
  if option.find_option(form.arguments, key) is some(at) {
    fail form.arguments[at].mistake("{form.name} can't be ruled")
  }
}

fn take_outlines(edit form: Form, key: Key) -> List<Outline> {
  name = form.name.replace("-", "_")
  size = take_size(edit form)
  rows = take_homonym(edit form, :rows_in_charge, key)
  if Band.from_name(name) is some(band) {
    if rows is some(option) {
      fail option.mistake("a figure can have rows, but a band can't")
    }

    return [:band(band, take_line(edit form), size else band.usual_size)]
  }

  figure = Figure.from_name(name) else fail form.mistake("{form.name} isn't a band or a figure")
  var places = form.arguments.filter(argument => argument.name == "at").map(read_place)
  form.arguments.retain(argument => argument.name != "at")
  if rows is some(option) {
    if not places.is_empty() {
      fail option.mistake("a figure can have rows or at, but not both")
    }

    return [:group(Group { figure, rows: read_rows(option), max_size: size })]
  }

  if places.is_empty() { places.push((0.5, 0.5)) }
  usual_size = if places.size == 1 { 0.5 } else { 0.28 }
  places.map(((x, y)) => :figure(figure, x, y, size else usual_size))
}

fn read_rows(form: Form) -> List<Size> {
  mistake = form.mistake("rows takes a whole number from 1 to {max_width} for each row")
  if form.arguments.is_empty() { fail mistake }
  form.arguments.map(word => Size(word.as_whole_number(1, max_width) else fail mistake))
}

fn read_place(form: Form) -> (F64, F64) {
  [x, y] = form.arguments else fail form.mistake("at takes two percentages, across and down")
  (read_fraction(x), read_fraction(y))
}

fn take_line(edit form: Form) -> Line {
  styles = Style.all.filter(style => form.take_flag(style.name))
  if styles.size > 1 {
    fail form.mistake("a line can't be both {styles[0].name} and {styles[1].name}")
  }

  Line { style: styles.first() else :straight, repeats: take_count(edit form, "repeats") else 5 }
}

// No shield has room for more of anything than the widest has pixels.
fn take_count(edit form: Form, name: Str) -> Int? {
  (try form.take_option(name)).whole_number(1, max_width)
}

fn take_size(edit form: Form) -> F64? {
  option = try form.take_option("size")
  [percentage] = option.arguments else fail option.mistake("size takes one percentage")
  read_fraction(percentage)
}

fn read_fraction(percentage: Form) -> F64 {
  percentage.expect_no_more()
  if percentage.name.to_float() is some(number) and 0.0 <= number <= 100.0 { return number / 100.0 }
  fail percentage.mistake("expected a percentage from 0 to 100")
}
