// Shrinks a mask from its edges. That finds both the outlines and the room for a pattern.
import ./mask { Mask, row_covers }

// Whether the mask has all of the square around this pixel. A square with an even side reaches one
// pixel further right and down than left and up.
pub spec fn has_square(mask: Mask, x: Int, y: Int, side: Int) -> Bool {
  every row in y - (side - 1) / 2..y + side / 2 + 1, column in x - (side - 1) / 2
      ..x + side / 2 + 1 {
    mask.covers(column, row)
  }
}

// Keeps just the pixels that are at the center of a square, of this side, that's all in the mask.
pub fn erode(edit mask: Mask, side: Size) {
  require side > 0
  claim mask.has_bounds_of(old mask)
  claim every x: Int, y: Int { mask.covers(x, y) == has_square(old mask, x, y, side) }

  offsets = neighbor_offsets(side)
  erode_across(edit mask, offsets, side / 64 + 1)
  erode_down(edit mask, offsets)
}

// These say how far a pixel's line reaches each way, once it has been ANDed with those neighbors.
spec fn reach_before(offsets: [Int]) -> Int {
  claim result >= 0

  offsets.sum(offset => max(-offset, 0))
}

spec fn reach_after(offsets: [Int]) -> Int {
  claim result >= 0

  offsets.sum(offset => max(offset, 0))
}

spec fn leaves_no_gaps(offsets: [Int]) -> Bool {
  every at in 0..offsets.size {
    offsets[at].abs() <= reach_before(offsets[..at]) + 1 + reach_after(offsets[..at])
  }
}

// `margin` is how many blank words a row needs at each end, to give all its pixels neighbors.
fn erode_across(edit mask: Mask, offsets: [Int], margin: Size) {
  proved require leaves_no_gaps(offsets)
  claim mask.has_bounds_of(old mask)
  claim every x: Int, y: Int {
    mask.covers(x, y) == every column in x - reach_before(offsets)..x + reach_after(offsets) + 1 {
      (old mask).covers(column, y)
    }
  }

  var padded = List.filled(mask.stride() + 2 * margin, u64(0))
  for y in mask.top..mask.bottom {
    invariant every x: Int, row: Int {
      if row < y {
        mask.covers(x, row)
          == every column in x - reach_before(offsets)..x + reach_after(offsets) + 1 {
            (old mask).covers(column, row)
          }
      } else {
        mask.covers(x, row) == (old mask).covers(x, row)
      }
    }

    spec before = mask
    prove every x: Int { row_covers(mask.row(y), x) == mask.covers(x, y) }
    erode_row(edit mask.row(y), offsets, edit padded, margin)
    prove every x: Int { row_covers(mask.row(y), x) == mask.covers(x, y) }
    prove every x: Int, row: Int { row == y or mask.covers(x, row) == before.covers(x, row) }
  }
}

spec fn is_padding(padded: [u64], margin: Int, row_size: Int) -> Bool {
  padded.size == row_size + 2 * margin
    and every at in 0..padded.size { margin <= at < margin + row_size or padded[at] == 0 }
}

fn erode_row(edit row: [u64], offsets: [Int], edit padded: [u64], margin: Size) {
  proved require leaves_no_gaps(offsets), is_padding(padded, margin, row.size)
  claim is_padding(padded, margin, row.size)
  claim every x: Int {
    row_covers(row, x) == every column in x - reach_before(offsets)..x + reach_after(offsets) + 1 {
      row_covers(old row, column)
    }
  }

  for at, offset in offsets {
    invariant is_padding(padded, margin, row.size)

    // Each pixel stands for a line of the old row, which each offset makes longer.
    invariant every x: Int {
      row_covers(row, x)
        == every column in x - reach_before(offsets[..at])..x + reach_after(offsets[..at]) + 1 {
          row_covers(old row, column)
        }
    }

    spec before = row
    padded[margin..margin + row.size].copy_from(row)
    first = 64 * margin + offset
    intersect_shifted(edit row, padded[first / 64..], first % 64)
    prove every x in 0..64 * row.size {
      row_covers(padded[first / 64..], x + first % 64) == row_covers(before, x + offset)
    }
  }
}

fn erode_down(edit mask: Mask, offsets: [Int]) {
  proved require leaves_no_gaps(offsets)
  claim mask.has_bounds_of(old mask)
  claim every x: Int, y: Int {
    mask.covers(x, y) == every row in y - reach_before(offsets)..y + reach_after(offsets) + 1 {
      (old mask).covers(x, row)
    }
  }

  for at, offset in offsets {
    invariant mask.has_bounds_of(old mask)
    invariant every x: Int, y: Int {
      mask.covers(x, y)
        == every row in y - reach_before(offsets[..at])..y + reach_after(offsets[..at]) + 1 {
          (old mask).covers(x, row)
        }
    }

    intersect_rows(edit mask, offset)
  }
}

// If each pixel stands for a line of n, and is ANDed with a neighbor at most n away, it then stands
// for both of their lines. Returns the neighbors that make it `length` long, in about log2 steps.
fn neighbor_offsets(length: Size) -> List<Int> {
  require length > 0
  claim leaves_no_gaps(result)
  claim reach_before(result) == (length - 1) / 2 and reach_after(result) == length / 2

  var offsets = List<Int>(), before = 0, after = 0
  while before + 1 + after < length {
    invariant before == reach_before(offsets) and after == reach_after(offsets)
    invariant before <= (length - 1) / 2 and after <= length / 2

    covered = before + 1 + after
    if after < length / 2 {
      step = min(covered, length / 2 - after)
      offsets.push(step)
      after += step
    } else {
      step = min(covered, length - covered)
      offsets.push(-step)
      before += step
    }
  }

  offsets
}

// ANDs the row with the source's bits, leaving out the first `shift` of those.
fn intersect_shifted(edit row: [u64], source: [u64], shift: Int) {
  require source.size > row.size, 0 <= shift < 64
  claim every x: Int {
    row_covers(row, x) == (row_covers(old row, x) and row_covers(source, x + shift))
  }

  for at in 0..row.size { row[at] &= shifted_pair(source[at], source[at + 1], shift) }
}

inline fn shifted_pair(low: u64, high: u64, shift: Int) -> u64 {
  require 0 <= shift < 64
  claim every bit in 0..64 {
    has_bit(result, bit) == (has_bit(low, bit + shift) or has_bit(high, bit + shift - 64))
  } by bits

  // Shifting left in two steps allows for a total of 64.
  (low >> shift) | ((high <<% 1) <<% (63 - shift))
}

// ANDs each row with the one that's `offset` below it. The order of the loop has each word read
// before it's changed.
fn intersect_rows(edit mask: Mask, offset: Int) {
  claim mask.has_bounds_of(old mask)
  claim every x: Int, y: Int {
    mask.covers(x, y) == ((old mask).covers(x, y) and (old mask).covers(x, y + offset))
  }

  size = mask.words.size
  distance = min(offset.abs() * mask.stride(), size)
  edit words = mask.words[..]
  if offset > 0 {
    for at in 0..size - distance { words[at] &= words[at + distance] }
    words[size - distance..].fill(0)
  } else {
    for at in reverse distance..size { words[at] &= words[at - distance] }
    words[..distance].fill(0)
  }

  prove every at in 0..mask.stride(), y in mask.top..mask.bottom {
    mask.word(at, y) == (old mask).word(at, y) & (old mask).word(at, y + offset)
  }
}
