// Terms and lemmas for the proof that a fill gives the pixels of its shape.
part of shape

// Whether the ring's first `count` edges would fill this bit. Past the picture's width, that's so
// in the rows that lie between the two ends of those edges, so a whole ring leaves those bits
// clear.
spec fn is_filled(ring: Ring, count: Int, width: Int, x: Int, y: Int) -> Bool {
  if x < 0 or not (0 < count <= ring.size) { return false }
  if x < width { return has_odd_edges_to_left(ring, count, x, y) }
  (ring[0].y <= center(y)) != (ring[count % ring.size].y <= center(y))
}

// Whether one edge by itself would fill this bit.
spec fn is_past(upper: Point, lower: Point, width: Int, x: Int, y: Int) -> Bool {
  x >= 0 and if x < width { passes_left(upper, lower, x, y) } else { crosses_row(upper, lower, y) }
}

proof fn covers_only_between_corners(rings: [Ring], first: Int, end: Int, x: Int, y: Int) {
  require every ring in rings {
    every point in ring { center(first - 1) < point.y <= center(end) }
  }

  claim if rings_cover(rings, x, y) { first <= y < end }

  if rings.last() is some(last) {
    covers_only_between_corners(rings[..rings.size - 1], first, end, x, y)
  }
}
