// The hatching key, which gives each color its pattern.
import ./form { Form }
import ./pattern { Pattern }
import ./strokes { Stroke, Strokes }

const max_spacing = 1024

pub data Key { patterns: Map<Text, Pattern> }

pub fn Key.parse(text: Str) -> Key {
  var patterns = Map<Text, Pattern>()
  for entry in form.parse(text) {
    if patterns.has(entry.name) { fail entry.mistake("{entry.name} is in the key twice") }
    patterns[entry.name] = read_pattern(entry)
  }

  Key { patterns }
}

// Returns the side of the square that an area has to hold for a reader to tell its color. A flat
// color has no repeat, but could be taken for a gap or a stroke of the key's coarsest pattern.
pub fn Key.room_needed(self, color: Str) -> Size {
  spec pattern = @patterns[color]
  claim result >= pattern.width and result >= pattern.height
  claim if pattern.is_flat() {
    (every _, other in @patterns { result >= max(other.width, other.height) })
      and any _, other in @patterns { result == max(other.width, other.height) }
  } else {
    result == max(pattern.width, pattern.height)
  }

  var side = @patterns[color].repeat()
  if @patterns[color].is_flat() {
    for _, other in @patterns { side = max(side, other.repeat()) }
  }

  side
}

fn read_pattern(take entry: Form) -> Pattern {
  pattern = if entry.take_flag("blank") {
    Pattern.new(1, 1, (_, _) => false)
  } else if entry.take_flag("solid") {
    Pattern.new(1, 1, (_, _) => true)
  } else if entry.take_option("tile") is some(tile) {
    read_tile(tile)
  } else {
    take_strokes(edit entry)
  }

  entry.expect_no_more()
  pattern
}

fn read_tile(tile: Form) -> Pattern {
  rows = tile.arguments
  first = rows.first() else fail tile.mistake("a tile needs at least one row")
  for row in rows {
    row.expect_no_more()
    if not row.name.bytes.all(c => c is '#' | '.') {
      fail row.mistake("a tile is drawn with # for ink and . for paper")
    }

    if row.name.size != first.name.size {
      fail row.mistake("a tile's rows have to be equally long")
    }
  }

  Pattern.new(first.name.size, rows.size, (x, y) => rows[y].name[x] == '#')
}

fn take_strokes(edit entry: Form) -> Pattern {
  kinds = Stroke.all.filter(stroke => entry.take_flag(stroke.name))
  has_dots = entry.take_flag("dots")
  if kinds.is_empty() and not has_dots {
    names = Stroke.all.map(stroke => stroke.name).join(", ")
    fail entry.mistake("{entry.name} needs a pattern: {names}, dots, blank, solid or (tile ROW...)")
  }

  repeat = entry.take_option("every")
    else fail entry.mistake("{entry.name} needs a spacing, as in (every 8)")
  spacing = repeat.whole_number(2, max_spacing)

  // Heavier strokes would run together.
  max_weight = if has_dots { spacing / 2 } else { spacing - 1 }
  weight = if entry.take_option("weight") is some(option) {
    option.whole_number(1, max_weight)
  } else {
    1
  }

  strokes = Strokes { kinds, spacing, weight }
  if not has_dots { return strokes.pattern([]) }
  dots = strokes.place_dots()
  if dots.is_empty() {
    fail entry.mistake("{entry.name} has no room for a dot between its strokes")
  }

  strokes.pattern(dots)
}
