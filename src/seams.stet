// Where ruled lines pass between neighboring pixels. An area doesn't carry on across a seam.
import ./mask { Mask }

// These have the pixels with a seam on their left, and those with one above them.
pub data Seams { left: Mask, above: Mask }

// It has room for seams in the rows above `bottom`.
pub fn Seams.empty(width: Size, bottom: Size = 0) -> Seams {
  Seams { left: Mask.empty(width, 0, bottom), above: Mask.empty(width, 0, bottom) }
}

// Adds a seam wherever a pixel of `first` is just left of one of `second`, or just above it.
pub fn Seams.add(edit self, first: Mask, second: Mask) {
  for y in max(first.top, second.top)..min(first.bottom, second.bottom) {
    add_left(edit @left.row(y), first.row(y), second.row(y))
  }

  for y in max(first.top + 1, second.top)..min(first.bottom + 1, second.bottom) {
    add_above(edit @above.row(y), first.row(y - 1), second.row(y))
  }
}

fn add_left(edit seams: [u64], first: [u64], second: [u64]) {
  for at, edit word in seams {
    word |= moved_right(first[at], first.get(at - 1) else 0) & second[at]
  }
}

fn add_above(edit seams: [u64], first: [u64], second: [u64]) {
  for at, edit word in seams { word |= first[at] & second[at] }
}

inline fn moved_right(word: u64, previous: u64) -> u64 { (word <<% 1) | (previous >> 63) }
