// Where ruled lines pass between neighboring pixels. An area doesn't carry on across a seam.
import ./mask { Mask, row_covers }

// These have the pixels with a seam on their left, and those with one above them.
pub data Seams { left: Mask, above: Mask }

// It has room for seams in the rows above `bottom`.
pub fn Seams.empty(width: Size, bottom: Size = 0) -> Seams {
  Seams { left: Mask.empty(width, 0, bottom), above: Mask.empty(width, 0, bottom) }
}

// Adds a seam wherever a pixel of `first` is just left of one of `second`, or just above it.
pub fn Seams.add(edit self, first: Mask, second: Mask) {
  add_left(edit @left, first, second)
  add_above(edit @above, first, second)
}

fn add_left(edit seams: Mask, first: Mask, second: Mask) {
  require first.width == seams.width, second.width == seams.width
  claim every x: Int, y: Int {
    seams.covers(x, y)
      == ((old seams).covers(x, y) or first.covers(x - 1, y) and second.covers(x, y))
  }

  for y in max(first.top, second.top)..min(first.bottom, second.bottom) {
    invariant every x: Int, row: Int {
      seams.covers(x, row)
        == ((old seams).covers(x, row)
          or row < y and first.covers(x - 1, row) and second.covers(x, row))
    }

    spec before = seams
    prove every x: Int { row_covers(first.row(y), x) == first.covers(x, y) }
    prove every x: Int { row_covers(second.row(y), x) == second.covers(x, y) }
    add_to_row(edit seams.row(y), first.row(y), second.row(y))
    prove every x: Int { row_covers(before.row(y), x) == before.covers(x, y) }
    prove every x: Int { row_covers(seams.row(y), x) == seams.covers(x, y) }
    prove every x: Int, row: Int { row == y or seams.covers(x, row) == before.covers(x, row) }
  }
}

fn add_to_row(edit seams: [u64], first: [u64], second: [u64]) {
  require first.size == seams.size, second.size == seams.size
  claim every x: Int {
    row_covers(seams, x)
      == (row_covers(old seams, x) or row_covers(first, x - 1) and row_covers(second, x))
  }

  for at, edit word in seams {
    word |= moved_right(first[at], first.get(at - 1) else 0) & second[at]
  }
}

fn add_above(edit seams: Mask, first: Mask, second: Mask) {
  require first.width == seams.width, second.width == seams.width
  claim every x: Int, y: Int {
    seams.covers(x, y)
      == ((old seams).covers(x, y) or first.covers(x, y - 1) and second.covers(x, y))
  }

  for y in max(first.top + 1, second.top)..min(first.bottom + 1, second.bottom) {
    invariant seams.has_bounds_of(old seams)
    invariant every at: Int, row: Int {
      was = (old seams).word(at, row)
      seams.word(at, row)
        == if row < y { was | (first.word(at, row - 1) & second.word(at, row)) } else { was }
    }

    upper = first.row(y - 1)
    lower = second.row(y)
    for at, edit word in seams.row(y) { word |= upper[at] & lower[at] }
  }
}

inline fn moved_right(word: u64, previous: u64) -> u64 {
  claim every bit in 0..64 {
    has_bit(result, bit) == if bit == 0 { has_bit(previous, 63) } else { has_bit(word, bit - 1) }
  } by bits

  (word <<% 1) | (previous >> 63)
}
