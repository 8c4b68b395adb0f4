// The patterns that stand for colors. A pattern is a tile that's repeated from the picture's top
// left corner. It knows nothing of areas or of the shield's size, so it can't be shifted or
// stretched to suit them.
import ./mask { Mask }

pub type Pattern { pub readonly width: Size, pub readonly height: Size, tile: List<Bool> }
  where width > 0 and height > 0 and tile.size == width * height

// Whether the pattern has ink at this pixel of any picture.
pub spec fn Pattern.covers(self, x: Int, y: Int) -> Bool {
  opaque

  x >= 0 and y >= 0 and @tile_has(x % @width, y % @height)
}

pub spec fn Pattern.tile_has(self, column: Int, row: Int) -> Bool {
  @tile.get(row * @width + column) else false
}

pub fn Pattern.new(width: Size, height: Size, is_ink: fn(Int, Int) -> Bool) -> Pattern {
  require width > 0, height > 0
  claim result.width == width and result.height == height
  claim every column in 0..width, row in 0..height {
    result.tile_has(column, row) == is_ink(column, row)
  }

  Pattern {
    width,
    height,
    tile: List.filled_by(width * height, at => is_ink(at % width, at / width)),
  }
}

pub fn Pattern.is_ink(self, x: Size, y: Size) -> Bool {
  claim result == @covers(x, y)

  @tile[y % @height * @width + x % @width]
}

// Whether it's all paper or all ink.
pub fn Pattern.is_flat(self) -> Bool {
  claim result
    == every column in 0..@width, row in 0..@height { @tile_has(column, row) == @tile_has(0, 0) }

  prove every at, pixel in @tile {
    pixel == @tile_has(at % @width, at / @width) and at / @width < @height
  }

  @tile.all(pixel => pixel == @tile[0])
}

// A square of this side holds a whole repeat of the pattern, wherever it's put.
pub fn Pattern.repeat(self) -> Size { max(@width, @height) }

// Returns one row of tiles, across a whole picture. Its rows are then copied a word at a time.
pub fn Pattern.strip(self, picture_width: Size) -> Mask {
  claim result.width == picture_width and result.top == 0 and result.bottom == @height
  claim every x in 0..picture_width, y in 0..@height { result.covers(x, y) == @covers(x, y) }

  var strip = Mask.empty(picture_width, 0, @height)
  for y in 0..@height {
    invariant strip.width == picture_width and strip.top == 0 and strip.bottom == @height
    invariant every at in 0..strip.stride(), row in 0..y {
      @matches(strip.word(at, row), at, row, picture_width)
    }

    @fill_row(edit strip.row(y), y, picture_width)
  }

  strip
}

// Whether this is the right word for its place in a picture.
spec fn Pattern.matches(self, word: u64, at: Int, y: Int, picture_width: Int) -> Bool {
  every bit in 0..min(64, picture_width - 64 * at) {
    has_bit(word, bit) == @covers(64 * at + bit, y)
  }
}

fn Pattern.fill_row(self, edit row: [u64], y: Size, picture_width: Size) {
  require row.size == picture_width.ceil_div(64)
  claim every at in 0..row.size { @matches(row[at], at, y, picture_width) }

  for at in 0..row.size {
    invariant every done in 0..at, bit in 0..64 {
      has_bit(row[done], bit) == @covers(64 * done + bit, y)
    }

    // Tiles and words line up again after as many words as the tile has columns.
    prove every bit in 0..64 {
      at < @width or @covers(64 * at + bit, y) == @covers(64 * (at - @width) + bit, y)
    }

    row[at] = if at < @width { @word_from(64 * at, y) } else { row[at - @width] }
  }

  if picture_width % 64 != 0 {
    row[row.size - 1] = low_bits(row[row.size - 1], picture_width % 64)
  }
}

inline fn low_bits(word: u64, count: Int) -> u64 {
  require 0 <= count < 64
  claim every bit in 0..64 { has_bit(result, bit) == (bit < count and has_bit(word, bit)) } by bits

  word & ((u64(1) << count) - 1)
}

fn Pattern.word_from(self, x: Size, y: Size) -> u64 {
  claim every bit in 0..64 { has_bit(result, bit) == @covers(x + bit, y) }

  var word: u64 = 0
  for bit in 0..64 {
    invariant every each in 0..64 { has_bit(word, each) == (each < bit and @covers(x + each, y)) }

    if @is_ink(x + bit, y) { word |= u64(1) << bit }
  }

  word
}
