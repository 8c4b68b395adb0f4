// Turns outlines into masks. Each edge flips one bit in each row that it crosses, and a running
// XOR along the row then fills between those bits, a word at a time.
part proofs/shape

import ./mask { Mask, row_covers }

pub const subpixels = 256

// A position in 256ths of a pixel, from the picture's top left corner.
pub data Point { x: Int, y: Int }

// A closed outline.
pub type Ring = List<Point>

pub type Shape =
  | rings(List<Ring>)  // the pixels whose centers are inside an odd number of the rings
  | union(Shape, Shape)
  | difference(Shape, Shape)

// Whether this pixel's center is in the shape.
pub spec fn Shape.covers(self, x: Int, y: Int) -> Bool {
  match self {
    :rings(rings) => rings_cover(rings, x, y)
    :union(a, b) => a.covers(x, y) or b.covers(x, y)
    :difference(a, b) => a.covers(x, y) and not b.covers(x, y)
  }
}

pub spec fn rings_cover(rings: [Ring], x: Int, y: Int) -> Bool {
  last = rings.last() else return false
  rings_cover(rings[..rings.size - 1], x, y) != has_odd_edges_to_left(last, last.size, x, y)
}

// Whether an odd number of the ring's first `count` edges pass to the left of a pixel's center.
spec fn has_odd_edges_to_left(ring: Ring, count: Int, x: Int, y: Int) -> Bool {
  if not (0 < count <= ring.size) { return false }
  (from, to) = (ring[count - 1], ring[count % ring.size])
  has_odd_edges_to_left(ring, count - 1, x, y)
    != (passes_left(from, to, x, y) or passes_left(to, from, x, y))
}

// An edge that goes through the center counts as being to its left.
spec fn passes_left(upper: Point, lower: Point, x: Int, y: Int) -> Bool {
  opaque

  claim if result { crosses_row(upper, lower, y) }

  crosses_row(upper, lower, y)
    and (center(x) - upper.x) * (lower.y - upper.y) >= (center(y) - upper.y) * (lower.x - upper.x)
}

spec fn crosses_row(upper: Point, lower: Point, y: Int) -> Bool { upper.y <= center(y) < lower.y }

spec fn center(pixel: Int) -> Int { pixel * subpixels + subpixels / 2 }

// Returns the point that's nearest to a position in pixels.
pub fn Point.near(x: F64, y: F64) -> Point { Point { x: to_subpixels(x), y: to_subpixels(y) } }

fn to_subpixels(pixels: F64) -> Int {
  (pixels * F64(subpixels)).round().to_int() else panic("a point is far outside the picture")
}

// Returns those pixels of the region that are in this shape.
pub fn Shape.mask(self, region: Mask) -> Mask {
  claim result.width == region.width
  claim every x: Int, y: Int {
    result.covers(x, y) == (region.covers(x, y) and x < region.width and @covers(x, y))
  }

  (first, end) = @rows()
  top = first.clamp(region.top, region.bottom)
  var mask = @fill(region.width, top, end.clamp(top, region.bottom))
  mask.intersect(region)
  mask
}

// Returns those pixels of the region that aren't in this shape.
pub fn Shape.outside(self, take region: Mask) -> Mask {
  proved require region.ends_at_its_width()
  claim every x: Int, y: Int {
    result.covers(x, y) == ((old region).covers(x, y) and not @covers(x, y))
  }

  region.remove(@mask(region))
  region
}

// Returns the first row that the shape may touch, and the one after its last.
fn Shape.rows(self) -> (Int, Int) {
  claim every x: Int, y: Int {
    if @covers(x, y) { result.0 <= y < result.1 }
  }

  match self {
    :rings(rings) => {
      rows = rings.flat_map(ring => ring.map(point => first_row_from(point.y)))
      (first, end) = (rows.min() else 0, rows.max() else 0)
      prove every ring in rings {
        every point in ring { center(first - 1) < point.y <= center(end) }
      }

      prove every x: Int, y: Int {
        if rings_cover(rings, x, y) { first <= y < end }
      } by {
        covers_only_between_corners(rings, first, end, x, y)
      }

      (first, end)
    }
    :union(a, b) => {
      (a_first, a_end) = a.rows()
      (b_first, b_end) = b.rows()
      (min(a_first, b_first), max(a_end, b_end))
    }
    :difference(a, _) => a.rows()
  }
}

fn Shape.fill(self, width: Size, top: Size, bottom: Size) -> Mask {
  claim result.width == width and result.top == top and result.bottom == bottom
  claim every x: Int, y: Int {
    result.covers(x, y) == (0 <= x < width and top <= y < bottom and @covers(x, y))
  }

  match self {
    :rings(rings) => fill_rings(rings, width, top, bottom)
    :union(a, b) | :difference(a, b) => {
      var mask = a.fill(width, top, bottom)
      other = b.fill(width, top, bottom)
      if self is :union(_, _) { mask.add(other) } else { mask.remove(other) }
      mask
    }
  }
}

pub fn fill_rings(rings: [Ring], width: Size, top: Size, bottom: Size) -> Mask {
  claim result.width == width and result.top == top and result.bottom == bottom
  claim every x: Int, y: Int {
    result.covers(x, y) == (0 <= x < width and top <= y < bottom and rings_cover(rings, x, y))
  }

  var mask = Mask.empty(width, top, bottom)
  for at, ring in rings {
    invariant every x in 0..64 * mask.stride(), y in top..bottom {
      mask.covers(x, y)
        == ((x < width and rings_cover(rings[..at], x, y))
          != (0 < x <= width and rings_cover(rings[..at], x - 1, y)))
    }

    flip_outline(edit mask, ring)
  }

  fill_rows(edit mask)
  prove every y in top..bottom {
    every x in 0..64 * mask.stride() {
      mask.covers(x, y) == (x < width and rings_cover(rings, x, y))
    }
  }

  mask
}

// Flips each pixel at which a row goes in or out of the ring, or of as much as is in the picture.
fn flip_outline(edit mask: Mask, ring: Ring) {
  claim mask.has_bounds_of(old mask)
  claim every x in 0..64 * mask.stride(), y in mask.top..mask.bottom {
    (mask.covers(x, y) != (old mask).covers(x, y))
      == ((x < mask.width and has_odd_edges_to_left(ring, ring.size, x, y))
        != (0 < x <= mask.width and has_odd_edges_to_left(ring, ring.size, x - 1, y)))
  }

  for at, from in ring {
    invariant every x in 0..64 * mask.stride(), y in mask.top..mask.bottom {
      (mask.covers(x, y) != (old mask).covers(x, y))
        == (is_filled(ring, at, mask.width, x, y) != is_filled(ring, at, mask.width, x - 1, y))
    }

    to = ring[(at + 1) % ring.size]
    prove every x: Int, y: Int {
      is_filled(ring, at + 1, mask.width, x, y)
        == (is_filled(ring, at, mask.width, x, y)
          != (is_past(from, to, mask.width, x, y) or is_past(to, from, mask.width, x, y)))
    }

    if from.y < to.y { flip_crossings(edit mask, from, to) }
    if to.y < from.y { flip_crossings(edit mask, to, from) }
  }
}

// Returns the first row whose center is at this height or below it.
fn first_row_from(y: Int) -> Int { (y - subpixels / 2).ceil_div(subpixels) }

// In each row that the edge crosses, flips the first pixel whose center isn't to the left of it.
fn flip_crossings(edit mask: Mask, upper: Point, lower: Point) {
  require upper.y < lower.y
  claim mask.has_bounds_of(old mask)
  claim every x in 0..64 * mask.stride(), y in mask.top..mask.bottom {
    (mask.covers(x, y) != (old mask).covers(x, y))
      == (is_past(upper, lower, mask.width, x, y) != is_past(upper, lower, mask.width, x - 1, y))
  }

  run = lower.x - upper.x
  fall = lower.y - upper.y
  for y in max(first_row_from(upper.y), mask.top)..min(first_row_from(lower.y), mask.bottom) {
    invariant every x in 0..64 * mask.stride(), row in mask.top..mask.bottom {
      (mask.covers(x, row) != (old mask).covers(x, row))
        == (row < y
          and is_past(upper, lower, mask.width, x, row)
            != is_past(upper, lower, mask.width, x - 1, row))
    }

    fallen = y * subpixels + subpixels / 2 - upper.y
    crossing = ((upper.x - subpixels / 2) * fall + fallen * run).ceil_div(subpixels * fall)
    prove every x: Int { passes_left(upper, lower, x, y) == (x >= crossing) }

    // A crossing left of the picture affects the whole row. One right of it ends the fill at the
    // picture's edge, which needs no bit if the row's words end there too.
    x = crossing.clamp(0, mask.width)
    if x < 64 * mask.stride() { mask.flip(x, y) }
  }
}

fn fill_rows(edit mask: Mask) {
  claim mask.has_bounds_of(old mask)
  claim every x in 0..64 * mask.stride(), y in mask.top..mask.bottom {
    mask.covers(x, y) == (mask.covers(x - 1, y) != (old mask).covers(x, y))
  }

  for y in mask.top..mask.bottom {
    invariant every x in 0..64 * mask.stride(), row in mask.top..mask.bottom {
      mask.covers(x, row) == ((row < y and mask.covers(x - 1, row)) != (old mask).covers(x, row))
    }

    spec before = mask
    prove every x: Int { row_covers(mask.row(y), x) == mask.covers(x, y) }
    fill_between_crossings(edit mask.row(y))
    prove every x: Int { row_covers(mask.row(y), x) == mask.covers(x, y) }
    prove every x: Int, row: Int { row == y or mask.covers(x, row) == before.covers(x, row) }
  }
}

fn fill_between_crossings(edit row: [u64]) {
  claim every x in 0..64 * row.size {
    row_covers(row, x) == (row_covers(row, x - 1) != row_covers(old row, x))
  }

  var starts_inside = false
  for at, edit word in row {
    invariant starts_inside == row_covers(row, 64 * at - 1)
    invariant every x in 0..64 * at {
      row_covers(row, x) == (row_covers(row, x - 1) != row_covers(old row, x))
    }

    word = fill_word(word, starts_inside)
    starts_inside = word >> 63 == 1
  }
}

inline fn fill_word(crossings: u64, starts_inside: Bool) -> u64 {
  // A pixel differs from the one on its left exactly where an edge crosses between them.
  claim has_bit(result, 0) == (starts_inside != has_bit(crossings, 0)) by bits
  claim every x in 1..64 {
    has_bit(result, x) == (has_bit(result, x - 1) != has_bit(crossings, x))
  } by bits

  var word = crossings
  word ^= word <<% 1
  word ^= word <<% 2
  word ^= word <<% 4
  word ^= word <<% 8
  word ^= word <<% 16
  word ^= word <<% 32
  if starts_inside { ~word } else { word }
}
