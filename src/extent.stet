// Measures how far a shape reaches in one direction, within a frame.
//
// Its corners alone don't tell: a crescent's horns end where two rings cross, a frame may cut a
// shape anywhere, and an edge that only touches the frame adds nothing to it. So the plane is
// sliced, square to that direction, at each corner and each crossing. No part of the shape then
// begins or ends inside a slice, and one line along a slice's middle shows whether it's empty.
import ./geometry { Frame, Vector }
import ./shape { Ring, Shape, subpixels }

// Two edges that are closer than this, in pixels, are the same edge but for rounding.
const hairline = 1.0e-6

// Both are in pixels, and `middle` is measured from the frame's center.
pub data Extent { middle: F64, span: F64 }

pub fn Extent.of_frame(frame: Frame, direction: Vector) -> Extent {
  Extent { middle: 0.0, span: direction.x.abs() * frame.width + direction.y.abs() * frame.height }
}

// Returns none if no part of the shape is in the frame. The direction has a length of 1, and no
// ring may cross itself.
pub fn Extent.of_shape(shape: Shape, frame: Frame, direction: Vector) -> Extent? {
  outline = turn(shape, frame.center, direction)
  window = turn_ring(frame.outline(), frame.center, direction)
  cuts = corners_and_crossings(outline.all_rings() + [window]).sorted()
  slices = List
    .filled_by(cuts.size - 1, at => (cuts[at], cuts[at + 1]))
    .filter(((from, to)) => to - from > hairline)

  (start, _) =
    try slices.first_where(((from, to)) => overlap_at(outline, window, (from + to) / 2.0))
  (_, end) = try slices.last_where(((from, to)) => overlap_at(outline, window, (from + to) / 2.0))
  Extent { middle: (start + end) / 2.0, span: end - start }
}

// A span of exactly that many pixels can be measured a little short, by rounding. That mustn't
// count, or stripes of just one pixel would get a note in some places and not in others.
pub fn Extent.is_less_than(self, pixels: Int) -> Bool { @span < F64(pixels) - hairline }

// From here on, x is the distance from the frame's center in the direction that's being measured.
type Edge { from: Vector, to: Vector }

type Turned = rings(List<List<Edge>>) | union(Turned, Turned) | difference(Turned, Turned)

fn turn(shape: Shape, center: Vector, direction: Vector) -> Turned {
  match shape {
    :rings(rings) => :rings(rings.map(ring => turn_ring(ring, center, direction)))
    :union(a, b) => :union(turn(a, center, direction), turn(b, center, direction))
    :difference(a, b) => :difference(turn(a, center, direction), turn(b, center, direction))
  }
}

fn turn_ring(ring: Ring, center: Vector, direction: Vector) -> List<Edge> {
  corners = ring.map(point => {
    x = F64(point.x) / F64(subpixels) - center.x
    y = F64(point.y) / F64(subpixels) - center.y
    Vector(x * direction.x + y * direction.y, y * direction.x - x * direction.y)
  })

  List.filled_by(corners.size, at => Edge {
    from: corners[at],
    to: corners[(at + 1) % corners.size],
  })
}

fn Turned.all_rings(self) -> List<List<Edge>> {
  match self {
    :rings(rings) => rings
    :union(a, b) | :difference(a, b) => a.all_rings() + b.all_rings()
  }
}

// Returns the x of each corner, and of each point where two of the rings cross.
fn corners_and_crossings(rings: [List<Edge>]) -> List<F64> {
  var found = List<F64>()
  for at, ring in rings {
    earlier = rings[..at].flatten()
    for edge in ring {
      found.push(edge.from.x)
      found.append(earlier.filter_map(other => edge.crossing(other)))
    }
  }

  found
}

fn Edge.crossing(self, other: Edge) -> F64? {
  (before, after) = (other.side(@from), other.side(@to))
  if before * after >= 0.0 or @side(other.from) * @side(other.to) >= 0.0 { return none }
  @from.x + (@to.x - @from.x) * before / (before - after)
}

fn Edge.height_at(self, x: F64) -> F64 {
  @from.y + (@to.y - @from.y) * (x - @from.x) / (@to.x - @from.x)
}

// This is in proportion to the point's distance from the edge's line, and negative on one side.
fn Edge.side(self, point: Vector) -> F64 {
  (@to.x - @from.x) * (point.y - @from.y) - (@to.y - @from.y) * (point.x - @from.x)
}

// Whether some stretch of the line at this x is in both the outline and the window.
fn overlap_at(outline: Turned, window: [Edge], x: F64) -> Bool {
  [top, bottom] = heights_at(window, x).sorted() else return false
  inner = outline.heights_at(x).filter(y => top < y < bottom)
  stops = (inner + [top, bottom]).sorted()
  for at in 1..stops.size {
    (from, to) = (stops[at - 1], stops[at])
    if to - from > hairline and outline.has(x, (from + to) / 2.0) { return true }
  }

  false
}

fn Turned.heights_at(self, x: F64) -> List<F64> {
  match self {
    :rings(rings) => rings.flat_map(ring => heights_at(ring, x))
    :union(a, b) | :difference(a, b) => a.heights_at(x) + b.heights_at(x)
  }
}

fn Turned.has(self, x: F64, y: F64) -> Bool {
  match self {
    :rings(_) => @heights_at(x).count(height => height < y) % 2 == 1
    :union(a, b) => a.has(x, y) or b.has(x, y)
    :difference(a, b) => a.has(x, y) and not b.has(x, y)
  }
}

// Returns the y of each point where the ring passes this x.
fn heights_at(ring: [Edge], x: F64) -> List<F64> {
  ring.filter(edge => (edge.from.x <= x) != (edge.to.x <= x)).map(edge => edge.height_at(x))
}
