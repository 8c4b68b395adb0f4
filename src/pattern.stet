// The patterns that stand for colors. A pattern is a tile that's repeated from the picture's top
// left corner. It knows nothing of areas or of the shield's size, so it can't be shifted or
// stretched to suit them.
import ./mask { Mask }

pub type Pattern { pub readonly width: Size, pub readonly height: Size, tile: List<Bool> }
  where width > 0 and height > 0

pub fn Pattern.new(width: Size, height: Size, is_ink: fn(Int, Int) -> Bool) -> Pattern {
  require width > 0, height > 0

  Pattern {
    width,
    height,
    tile: List.filled_by(width * height, at => is_ink(at % width, at / width)),
  }
}

pub fn Pattern.is_ink(self, x: Size, y: Size) -> Bool { @tile[y % @height * @width + x % @width] }

// Whether it's all paper or all ink.
pub fn Pattern.is_flat(self) -> Bool { @tile.all(pixel => pixel == @tile[0]) }

// A square of this side holds a whole repeat of the pattern, wherever it's put.
pub fn Pattern.repeat(self) -> Size { max(@width, @height) }

// Returns one row of tiles, across a whole picture. Its rows are then copied a word at a time.
pub fn Pattern.strip(self, picture_width: Size) -> Mask {
  var strip = Mask.empty(picture_width, 0, @height)
  for y in 0..@height {
    edit row = strip.row(y)
    for at in 0..row.size {
      // Tiles and words line up again after as many words as the tile has columns.
      row[at] = if at < @width { @word_from(64 * at, y) } else { row[at - @width] }
    }

    if picture_width % 64 != 0 { row[row.size - 1] &= (u64(1) << (picture_width % 64)) - 1 }
  }

  strip
}

fn Pattern.word_from(self, x: Size, y: Size) -> u64 {
  var word: u64 = 0
  for bit in 0..64 {
    if @is_ink(x + bit, y) { word |= u64(1) << bit }
  }

  word
}
