// Where a ruled line or a counterchange's edge passes between neighboring pixels. An area doesn't
// carry on across a seam.
import ./mask { Mask, row_covers }
import ./pixel { Pixel }

// These have the pixels with a seam on their left, and those with one above them. They hold no rows
// until a seam is added, since many pictures have none.
pub data Seams { left: Mask, above: Mask }

pub fn Seams.empty(width: Size) -> Seams {
  Seams { left: Mask.empty(width, 0, 0), above: Mask.empty(width, 0, 0) }
}

// Adds a seam wherever a pixel of one mask is beside one of the other, in a picture of this height.
pub fn Seams.add(edit self, first: Mask, second: Mask, height: Size) {
  require first.bottom <= height, second.bottom <= height
  claim every a: Pixel, b: Pixel {
    a.touches(b, self)
      == (a.touches(b, old self)
        and not (a.is_in(first) and b.is_in(second))
        and not (b.is_in(first) and a.is_in(second)))
  }

  if @left.bottom < height { @left = @left.with_rows(0, height) }
  if @above.bottom < height { @above = @above.with_rows(0, height) }
  add_left(edit @left, first, second)
  add_left(edit @left, second, first)
  add_above(edit @above, first, second)
  add_above(edit @above, second, first)
}

// Whether the mask has this pixel and the one on its left, with no seam between them.
pub spec fn Seams.has_pair(self, mask: Mask, x: Int, y: Int) -> Bool {
  mask.covers(x, y) and mask.covers(x - 1, y) and not @left.covers(x, y)
}

// Whether the mask has the block of two by two that ends at this pixel, with no seam inside it.
pub spec fn Seams.has_block(self, mask: Mask, x: Int, y: Int) -> Bool {
  @has_pair(mask, x, y)
    and @has_pair(mask, x, y - 1)
    and not @above.covers(x, y)
    and not @above.covers(x - 1, y)
}

// Keeps just the pixels that end such a block.
pub fn Seams.keep_blocks(self, edit mask: Mask) {
  require @left.width == mask.width, @above.width == mask.width
  claim every x: Int, y: Int { mask.covers(x, y) == @has_block(old mask, x, y) }

  blank = List.filled(mask.stride(), u64(0))
  var pairs = copy blank
  for y in mask.top..mask.bottom {
    invariant every x: Int { row_covers(pairs, x) == @has_pair(old mask, x, y - 1) }
    invariant every x: Int, row: Int {
      mask.covers(x, row)
        == if row < y { @has_block(old mask, x, row) } else { (old mask).covers(x, row) }
    }

    spec before = mask
    prove every x: Int { row_covers(mask.row(y), x) == mask.covers(x, y) }
    keep_blocks_in_row(
      edit mask.row(y),
      edit pairs,
      row_or_blank(@left, y, blank),
      row_or_blank(@above, y, blank),
    )
    prove every x: Int { row_covers(mask.row(y), x) == mask.covers(x, y) }
    prove every x: Int, row: Int { row == y or mask.covers(x, row) == before.covers(x, row) }
  }
}

fn row_or_blank(mask: Mask, y: Int, blank: [u64]) -> [u64] {
  proved require every word in blank { word == 0 }
  claim every x: Int { row_covers(result, x) == mask.covers(x, y) }

  if mask.top <= y < mask.bottom { mask.row(y) } else { blank }
}

// `pairs` has those of the row above, and is left with this row's.
fn keep_blocks_in_row(edit row: [u64], edit pairs: [u64], left: [u64], above: [u64]) {
  require pairs.size == row.size, left.size == row.size, above.size == row.size
  claim every x: Int {
    row_covers(pairs, x)
      == (row_covers(old row, x) and row_covers(old row, x - 1) and not row_covers(left, x))
  }

  claim every x: Int {
    row_covers(row, x)
      == (row_covers(pairs, x)
        and row_covers(old pairs, x)
        and not row_covers(above, x)
        and not row_covers(above, x - 1))
  }

  for at in reverse 0..row.size {
    invariant every done in at..row.size, bit in 0..64 {
      x = 64 * done + bit
      has_bit(pairs[done], bit)
        == (has_bit((old row)[done], bit)
          and row_covers(old row, x - 1)
          and not has_bit(left[done], bit))
    }

    invariant every done in at..row.size, bit in 0..64 {
      x = 64 * done + bit
      has_bit(row[done], bit)
        == (has_bit(pairs[done], bit)
          and has_bit((old pairs)[done], bit)
          and not has_bit(above[done], bit)
          and not row_covers(above, x - 1))
    }

    pair = row[at] & moved_right(row[at], row.get(at - 1) else 0) & ~left[at]
    row[at] = pair & pairs[at] & ~above[at] & ~moved_right(above[at], above.get(at - 1) else 0)
    pairs[at] = pair
  }
}

fn add_left(edit seams: Mask, first: Mask, second: Mask) {
  require first.width == seams.width, second.width == seams.width
  claim every x: Int, y: Int {
    seams.covers(x, y)
      == ((old seams).covers(x, y) or first.covers(x - 1, y) and second.covers(x, y))
  }

  for y in max(first.top, second.top)..min(first.bottom, second.bottom) {
    invariant every x: Int, row: Int {
      seams.covers(x, row)
        == ((old seams).covers(x, row)
          or row < y and first.covers(x - 1, row) and second.covers(x, row))
    }

    spec before = seams
    prove every x: Int { row_covers(first.row(y), x) == first.covers(x, y) }
    prove every x: Int { row_covers(second.row(y), x) == second.covers(x, y) }
    add_to_row(edit seams.row(y), first.row(y), second.row(y))
    prove every x: Int { row_covers(before.row(y), x) == before.covers(x, y) }
    prove every x: Int { row_covers(seams.row(y), x) == seams.covers(x, y) }
    prove every x: Int, row: Int { row == y or seams.covers(x, row) == before.covers(x, row) }
  }
}

fn add_to_row(edit seams: [u64], first: [u64], second: [u64]) {
  require first.size == seams.size, second.size == seams.size
  claim every x: Int {
    row_covers(seams, x)
      == (row_covers(old seams, x) or row_covers(first, x - 1) and row_covers(second, x))
  }

  for at, edit word in seams {
    word |= moved_right(first[at], first.get(at - 1) else 0) & second[at]
  }
}

fn add_above(edit seams: Mask, first: Mask, second: Mask) {
  require first.width == seams.width, second.width == seams.width
  claim every x: Int, y: Int {
    seams.covers(x, y)
      == ((old seams).covers(x, y) or first.covers(x, y - 1) and second.covers(x, y))
  }

  for y in max(first.top + 1, second.top)..min(first.bottom + 1, second.bottom) {
    invariant seams.has_bounds_of(old seams)
    invariant every at: Int, row: Int {
      was = (old seams).word(at, row)
      seams.word(at, row)
        == if row < y { was | (first.word(at, row - 1) & second.word(at, row)) } else { was }
    }

    upper = first.row(y - 1)
    lower = second.row(y)
    for at, edit word in seams.row(y) { word |= upper[at] & lower[at] }
  }
}

inline fn moved_right(word: u64, previous: u64) -> u64 {
  claim every bit in 0..64 {
    has_bit(result, bit) == if bit == 0 { has_bit(previous, 63) } else { has_bit(word, bit - 1) }
  } by bits

  (word <<% 1) | (previous >> 63)
}
