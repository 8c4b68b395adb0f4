// Sets of pixels, at one bit each, that are combined 64 pixels at a time.

// A mask holds only the rows from `top` to `bottom`, so that a small figure costs little, and has
// no pixels in the others. Each row begins a new word, whose lowest bit is its leftmost pixel. The
// bits past `width` are always 0.
pub data Mask { width: Size, top: Size, bottom: Size, words: List<u64> }
  where top <= bottom and words.size == (bottom - top) * width.ceil_div(64)

// Whether the mask has this pixel. All of the claims about pixels are in these terms.
pub spec fn Mask.covers(self, x: Int, y: Int) -> Bool {
  claim if result { 0 <= x < @width + 64 and @top <= y < @bottom }

  x >= 0 and has_bit(@word(x / 64, y), x % 64)
}

// The word at this position in a row, or 0 if the mask doesn't hold it.
pub spec fn Mask.word(self, at: Int, y: Int) -> u64 {
  stride = @width.ceil_div(64)
  if 0 <= at < stride and @top <= y < @bottom { @words[(y - @top) * stride + at] } else { 0 }
}

pub spec fn row_covers(row: [u64], x: Int) -> Bool {
  0 <= x < 64 * row.size and has_bit(row[x / 64], x % 64)
}

pub spec fn Mask.ends_at_its_width(self) -> Bool {
  every x: Int, y: Int { x < @width or not @covers(x, y) }
}

pub spec fn Mask.has_bounds_of(self, other: Mask) -> Bool {
  @width == other.width and @top == other.top and @bottom == other.bottom
}

pub fn Mask.empty(width: Size, top: Size, bottom: Size) -> Mask {
  require top <= bottom
  claim result.width == width and result.top == top and result.bottom == bottom
  claim every x: Int, y: Int { not result.covers(x, y) }

  Mask { width, top, bottom, words: List.filled((bottom - top) * width.ceil_div(64), u64(0)) }
}

// The number of words in a row.
pub fn Mask.stride(self) -> Size { @width.ceil_div(64) }

// Where this mask's words would begin in a mask of the whole picture.
pub fn Mask.start(self) -> Size { @top * @stride() }

pub fn Mask.row(self, y: Int) -> edit [u64] {
  require @top <= y < @bottom

  @words[(y - @top) * @stride()..(y - @top + 1) * @stride()]
}

pub fn Mask.has(self, x: Int, y: Int) -> Bool {
  claim result == @covers(x, y)

  0 <= x < 64 * @stride() and @top <= y < @bottom and (@row(y)[x / 64] >> (x % 64)) & 1 == 1
}

pub inline fn Mask.flip(edit self, x: Int, y: Int) {
  require 0 <= x < 64 * @stride()
  claim @has_bounds_of(old self)
  claim every column: Int, row: Int {
    (@covers(column, row) != (old self).covers(column, row)) == (column == x and row == y)
  }

  @row(y)[x / 64] ^= u64(1) << (x % 64)
}

pub fn Mask.count(self) -> Int {
  claim if result > 0 {
    any x: Int, y: Int { @covers(x, y) }
  } by {
    if @words.find_where(word => word != 0) is some(at) { set_bit_is_a_pixel(self, at) }
  }

  @words.sum(word => word.count_ones())
}

// Appends a row as image files have it, with each byte's leftmost pixel in its highest bit.
pub fn Mask.pack_row(self, y: Int, edit bytes: List<u8>) {
  end = bytes.size + @width.ceil_div(8)
  for word in @row(y) { bytes.put_be64(word.reverse_bits()) }
  bytes.truncate(end)
}

// Returns a mask that holds just these rows.
pub fn Mask.with_rows(self, top: Size, bottom: Size) -> Mask {
  claim result.width == @width and result.top == top and result.bottom == bottom
  claim every x: Int, y: Int { result.covers(x, y) == (top <= y < bottom and @covers(x, y)) }

  var mask = Mask.empty(@width, top, bottom)
  mask.add(self)
  mask
}

// Returns as many of this mask's rows as are within `margin` of the other one's.
pub fn Mask.rows_near(self, other: Mask, margin: Size) -> Mask {
  claim result.width == @width
  claim every x: Int, y: Int {
    result.covers(x, y) == (@covers(x, y) and other.top - margin <= y < other.bottom + margin)
  }

  @with_rows(max(other.top - margin, @top), min(other.bottom + margin, @bottom))
}

// Returns the same pixels, without the blank rows above and below them.
pub fn Mask.trimmed(self) -> Mask {
  claim result.width == @width
  claim every x: Int, y: Int { result.covers(x, y) == @covers(x, y) }

  var top = @top, bottom = @bottom
  while top < bottom {
    invariant every x: Int, y: Int { top <= y < bottom or not @covers(x, y) }

    if @is_blank(top) { top += 1 } else if @is_blank(bottom - 1) { bottom -= 1 } else { break }
  }

  @with_rows(top, bottom)
}

fn Mask.is_blank(self, y: Int) -> Bool {
  claim if result {
    every x: Int { not @covers(x, y) }
  }

  @row(y).all(word => word == 0)
}

// Adds those of the other mask's pixels that are in this one's rows.
pub fn Mask.add(edit self, other: Mask) {
  claim @has_bounds_of(old self)
  claim every x: Int, y: Int {
    @covers(x, y) == ((old self).covers(x, y) or (@top <= y < @bottom and other.covers(x, y)))
  }

  @combine(other, (ours, theirs) => ours | theirs)
}

pub fn Mask.remove(edit self, other: Mask) {
  claim @has_bounds_of(old self)
  claim every x: Int, y: Int {
    @covers(x, y) == ((old self).covers(x, y) and not other.covers(x, y))
  }

  @combine(other, (ours, theirs) => ours & ~theirs)
}

pub fn Mask.intersect(edit self, other: Mask) {
  require other.top <= @top, @bottom <= other.bottom
  claim @has_bounds_of(old self)
  claim every x: Int, y: Int {
    @covers(x, y) == ((old self).covers(x, y) and other.covers(x, y))
  }

  @combine(other, (ours, theirs) => ours & theirs)
}

// Merges the words of the rows that both masks hold.
inline fn Mask.combine(edit self, other: Mask, merge: fn(u64, u64) -> u64) {
  require @width == other.width
  claim @has_bounds_of(old self)
  claim every at in 0..@stride(), y in @top..@bottom {
    @word(at, y)
      == if other.top <= y < other.bottom {
        merge((old self).word(at, y), other.word(at, y))
      } else {
        (old self).word(at, y)
      }
  }

  for y in max(@top, other.top)..min(@bottom, other.bottom) {
    invariant @has_bounds_of(old self)
    invariant every at in 0..@stride(), row in @top..@bottom {
      @word(at, row)
        == if other.top <= row < min(y, other.bottom) {
          merge((old self).word(at, row), other.word(at, row))
        } else {
          (old self).word(at, row)
        }
    }

    theirs = other.row(y)
    for at, edit word in @row(y) { word = merge(word, theirs[at]) }
  }
}

proof fn set_bit_is_a_pixel(mask: Mask, at: Size) {
  require at < mask.words.size, mask.words[at] != 0
  claim any x: Int, y: Int { mask.covers(x, y) }

  (word, stride) = (mask.words[at], mask.width.ceil_div(64))
  prove mask.covers(64 * (at % stride) + word.trailing_zeros(), mask.top + at / stride)
}
