// Turns outlines into masks. Each edge flips one bit in each row that it crosses, and a running
// XOR along the row then fills between those bits, a word at a time.
import ./mask { Mask }

pub const subpixels = 256

// A position in 256ths of a pixel, from the picture's top left corner.
pub data Point { x: Int, y: Int }

// A closed outline.
pub type Ring = List<Point>

pub type Shape =
  | rings(List<Ring>)  // the pixels whose centers are inside an odd number of the rings
  | union(Shape, Shape)
  | difference(Shape, Shape)

// Returns the point that's nearest to a position in pixels.
pub fn Point.near(x: F64, y: F64) -> Point { Point { x: to_subpixels(x), y: to_subpixels(y) } }

fn to_subpixels(pixels: F64) -> Int {
  (pixels * F64(subpixels)).round().to_int() else panic("a point is far outside the picture")
}

// Returns those pixels of the region that are in this shape.
pub fn Shape.mask(self, region: Mask) -> Mask {
  (first, end) = @rows()
  top = first.clamp(region.top, region.bottom)
  var mask = @fill(region.width, top, end.clamp(top, region.bottom))
  mask.intersect(region)
  mask
}

// Returns the first row that the shape may touch, and the one after its last.
fn Shape.rows(self) -> (Int, Int) {
  match self {
    :rings(rings) => {
      rows = rings.flat_map(ring => ring.map(point => first_row_from(point.y)))
      (rows.min() else 0, rows.max() else 0)
    }
    :union(a, b) => {
      (a_first, a_end) = a.rows()
      (b_first, b_end) = b.rows()
      (min(a_first, b_first), max(a_end, b_end))
    }
    :difference(a, _) => a.rows()
  }
}

fn Shape.fill(self, width: Size, top: Size, bottom: Size) -> Mask {
  match self {
    :rings(rings) => fill_rings(rings, width, top, bottom)
    :union(a, b) | :difference(a, b) => {
      var mask = a.fill(width, top, bottom)
      other = b.fill(width, top, bottom)
      if self is :union(_, _) { mask.add(other) } else { mask.remove(other) }
      mask
    }
  }
}

pub fn fill_rings(rings: [Ring], width: Size, top: Size, bottom: Size) -> Mask {
  var mask = Mask.empty(width, top, bottom)
  for ring in rings {
    for at, from in ring {
      to = ring[(at + 1) % ring.size]
      if from.y < to.y { flip_crossings(edit mask, from, to) }
      if to.y < from.y { flip_crossings(edit mask, to, from) }
    }
  }

  for y in top..bottom { fill_between_crossings(edit mask.row(y)) }
  mask
}

// Returns the first row whose center is at this height or below it.
fn first_row_from(y: Int) -> Int { (y - subpixels / 2).ceil_div(subpixels) }

// In each row that the edge crosses, flips the first pixel whose center isn't to the left of it.
fn flip_crossings(edit mask: Mask, upper: Point, lower: Point) {
  require upper.y < lower.y

  run = lower.x - upper.x
  fall = lower.y - upper.y
  for y in max(first_row_from(upper.y), mask.top)..min(first_row_from(lower.y), mask.bottom) {
    fallen = y * subpixels + subpixels / 2 - upper.y
    crossing = ((upper.x - subpixels / 2) * fall + fallen * run).ceil_div(subpixels * fall)

    // A crossing left of the picture affects the whole row. One right of it ends the fill at the
    // picture's edge, which needs no bit if the row's words end there too.
    x = crossing.clamp(0, mask.width)
    if x < 64 * mask.stride() { mask.row(y)[x / 64] ^= u64(1) << (x % 64) }
  }
}

fn fill_between_crossings(edit row: [u64]) {
  var starts_inside = false
  for edit word in row {
    word = fill_word(word, starts_inside)
    starts_inside = word >> 63 == 1
  }
}

inline fn fill_word(crossings: u64, starts_inside: Bool) -> u64 {
  // A pixel differs from the one on its left exactly where an edge crosses between them.
  claim has_bit(result, 0) == (starts_inside != has_bit(crossings, 0)) by bits
  claim every x in 1..64 {
    has_bit(result, x) == (has_bit(result, x - 1) != has_bit(crossings, x))
  } by bits

  var word = crossings
  word ^= word <<% 1
  word ^= word <<% 2
  word ^= word <<% 4
  word ^= word <<% 8
  word ^= word <<% 16
  word ^= word <<% 32
  if starts_inside { ~word } else { word }
}
