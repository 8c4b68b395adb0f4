// Shrinks a mask from its edges. That finds both the outlines and the room for a pattern.
import ./mask { Mask }

// Keeps just the pixels that are at the center of a square, of this side, that's all in the mask. A
// square with an even side reaches one pixel further right and down than left and up.
pub fn erode(edit mask: Mask, side: Size) {
  require side > 0

  offsets = neighbor_offsets(side)
  margin = side / 64 + 1
  var padded = List.filled(mask.stride() + 2 * margin, u64(0))
  for y in mask.top..mask.bottom {
    edit row = mask.row(y)
    for offset in offsets {
      padded[margin..margin + row.size].copy_from(row)
      first = 64 * margin + offset
      intersect_shifted(edit row, padded[first / 64..], first % 64)
    }
  }

  for offset in offsets { intersect_rows(edit mask, offset) }
}

// If each pixel stands for a line of n, and is ANDed with a neighbor at most n away, it then stands
// for both of their lines. Returns the neighbors that make it `length` long, in about log2 steps.
fn neighbor_offsets(length: Size) -> List<Int> {
  var offsets = List<Int>(), before = 0, after = 0
  while before + 1 + after < length {
    covered = before + 1 + after
    if after < length / 2 {
      step = min(covered, length / 2 - after)
      offsets.push(step)
      after += step
    } else {
      step = min(covered, length - covered)
      offsets.push(-step)
      before += step
    }
  }

  offsets
}

// ANDs the row with the source's bits, leaving out the first `shift` of those.
fn intersect_shifted(edit row: [u64], source: [u64], shift: Int) {
  require source.size > row.size, 0 <= shift < 64

  for at in 0..row.size {
    // Shifting left in two steps allows for a total of 64.
    row[at] &= (source[at] >> shift) | ((source[at + 1] <<% 1) <<% (63 - shift))
  }
}

// ANDs each row with the one that's `offset` below it. The order of the loop has each word read
// before it's changed.
fn intersect_rows(edit mask: Mask, offset: Int) {
  size = mask.words.size
  distance = min(offset.abs() * mask.stride(), size)
  edit words = mask.words[..]
  if offset > 0 {
    for at in 0..size - distance { words[at] &= words[at + distance] }
    words[size - distance..].fill(0)
  } else {
    for at in reverse distance..size { words[at] &= words[at - distance] }
    words[..distance].fill(0)
  }
}
