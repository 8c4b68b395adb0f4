// A part of the plane that's cut from shapes, and measured to find where a group's figures go.
import ./geometry { Vector }
import ./shape { Ring, Shape, subpixels }

// Corners are rounded both across and down, so two shapes with the same edge can leave a sliver
// between them. It's thinner than this.
const hairline = 3.0 / F64(subpixels)

// This is far more than the error in the arithmetic, and far less than a corner is rounded by.
const nudge = 1.0e-6

// An unbroken part of a level or an upright line, in pixels.
pub data Stretch { from: F64, to: F64 }

// A point is in the room if an odd number of these edges pass to its left. Each has the room on
// just one side. Level edges are left out, since they only join the ends of the others.
pub type Room { edges: List<Edge> }

// `x` is at the top, and grows by `slant` for each pixel downward.
type Edge { top: F64, bottom: F64, x: F64, slant: F64 }

fn Edge.x_at(self, y: F64) -> F64 { @x + (y - @top) * @slant }

fn Edge.distance_to(self, point: Vector) -> F64 {
  fall = (point.y - @top + (point.x - @x) * @slant) / (1.0 + @slant * @slant)
  nearest = (@top + fall).clamp(@top, @bottom)
  point.distance_to(Vector(@x_at(nearest), nearest))
}

// Returns the part of the edge that's between two heights.
fn Edge.between(self, from: F64, to: F64) -> Edge? {
  (top, bottom) = (max(@top, from), min(@bottom, to))
  if top < bottom { Edge { top, bottom, x: @x_at(top), slant: @slant } } else { none }
}

pub fn Room.of(shape: Shape) -> Room { Room { edges: combine(edges_of(shape), [], :union) } }

pub fn Room.within(self, shape: Shape) -> Room {
  (ours, theirs) = (@edges, edges_of(shape))
  shared = shared_heights(ours, theirs)
  Room { edges: combine(cut_to(ours, shared), cut_to(theirs, shared), :intersection) }
}

pub fn Room.take_out(edit self, shapes: [Shape]) {
  theirs = edges_of_all(shapes)
  shared = shared_heights(@edges, theirs)
  if shared.from >= shared.to { return }

  // A field can have thousands of small groups, so only the heights that one reaches are redone.
  var edges = combine(cut_to(@edges, shared), cut_to(theirs, shared), :difference)
  for edge in @edges {
    if edge.between(edge.top, shared.from) is some(above) { edges.push(above) }
    if edge.between(shared.to, edge.bottom) is some(below) { edges.push(below) }
  }

  @edges = edges
}

// Returns the heights at which there's any room, from the top. Where two parts meet at a corner,
// each may have lost its tip as a sliver, and that's no break.
pub fn Room.heights(self) -> List<Stretch> {
  var stretches = List<Stretch>()
  for edge in @edges.sorted_by(each => each.top) {
    if edit stretches.last() is some(last) and edge.top < last.to + 4.0 * hairline {
      last.to = max(last.to, edge.bottom)
    } else {
      stretches.push(Stretch { from: edge.top, to: edge.bottom })
    }
  }

  stretches
}

// Returns the parts of a level line that are in the room, from the left. They need room both just
// above and just below, so that rounding doesn't decide about a line that runs along an edge.
pub fn Room.along(self, y: F64) -> List<Stretch> {
  var crossings = List<(F64, Int)>()
  for side, level in [y - hairline, y + hairline] {
    for edge in @edges {
      if edge.top <= level < edge.bottom { crossings.push((edge.x_at(level), side)) }
    }
  }

  var stretches = List<Stretch>(), is_inside = [false, false], from = 0.0
  for (x, side) in crossings.sorted_by(crossing => crossing.0) {
    if is_inside[0] and is_inside[1] and x > from { stretches.push(Stretch { from, to: x }) }
    is_inside[side] = not is_inside[side]
    from = x
  }

  stretches
}

// Returns the radius, up to `limit`, of the largest equal circles around these centers that lie in
// the room. It's quickest if the centers are in rows.
pub fn Room.clearance(self, centers: [Vector], limit: F64) -> F64 {
  var radius = limit
  for row in centers.chunks_by(center => center.y.bits()) {
    y = row[0].y
    near = @edges.filter(edge => y - radius < edge.bottom and edge.top < y + radius)
    levels = level_edges(near, y - radius, y + radius)
    for center in row {
      passed = near.count(edge => edge.top <= y < edge.bottom and edge.x_at(y) < center.x)
      if passed % 2 == 0 { return 0.0 }
      for edge in near { radius = min(radius, edge.distance_to(center)) }
      for (left, right) in levels {
        radius = min(radius, center.distance_to(Vector(center.x.clamp(left.x, right.x), left.y)))
      }
    }
  }

  radius
}

// Returns the left and right end of each level edge that's strictly between two heights.
fn level_edges(edges: [Edge], from: F64, to: F64) -> List<(Vector, Vector)> {
  var ends = List<Vector>()
  for edge in edges {
    for y in [edge.top, edge.bottom] {
      if from < y < to { ends.push(Vector(edge.x_at(y), y)) }
    }
  }

  ends.sort_by(end => (end.y, end.x))
  ends.chunks(2).map(pair => (pair[0], pair[1]))
}

fn shared_heights(first: [Edge], second: [Edge]) -> Stretch {
  (a, b) = (top_to_bottom(first), top_to_bottom(second))
  Stretch { from: max(a.from, b.from), to: min(a.to, b.to) }
}

// With no edges, this ends before it begins.
fn top_to_bottom(edges: [Edge]) -> Stretch {
  var from = F64.infinity(), to = -F64.infinity()
  for edge in edges {
    from = min(from, edge.top)
    to = max(to, edge.bottom)
  }

  Stretch { from, to }
}

fn cut_to(edges: [Edge], heights: Stretch) -> List<Edge> {
  edges.filter_map(edge => edge.between(heights.from, heights.to))
}

// Joins the shapes by halves, since adding thousands one at a time would take minutes.
fn edges_of_all(shapes: [Shape]) -> List<Edge> {
  if shapes.size <= 1 { return shapes.flat_map(edges_of) }
  half = shapes.size / 2
  combine(edges_of_all(shapes[..half]), edges_of_all(shapes[half..]), :union)
}

fn edges_of(shape: Shape) -> List<Edge> {
  match shape {
    :rings(rings) => rings.flat_map(edges_of_ring)
    :union(a, b) => combine(edges_of(a), edges_of(b), :union)
    :difference(a, b) => combine(edges_of(a), edges_of(b), :difference)
  }
}

fn edges_of_ring(ring: Ring) -> List<Edge> {
  var edges = List<Edge>()
  for at, from in ring {
    to = ring[(at + 1) % ring.size]
    if from.y == to.y { continue }
    (upper, lower) = if from.y < to.y { (from, to) } else { (to, from) }
    edges.push(Edge {
      top: F64(upper.y) / F64(subpixels),
      bottom: F64(lower.y) / F64(subpixels),
      x: F64(upper.x) / F64(subpixels),
      slant: F64(lower.x - upper.x) / F64(lower.y - upper.y),
    })
  }

  edges
}

type Operation = union | intersection | difference

fn Operation.has(self, in_first: Bool, in_second: Bool) -> Bool {
  match self {
    :union => in_first or in_second
    :intersection => in_first and in_second
    :difference => in_first and not in_second
  }
}

// An edge of one of two shapes that are being combined. `bounds_from` is the height since which it
// has been an edge of the result, if it is one.
type Candidate { edge: Edge, is_first: Bool, bounds_from: F64? = none }

// Works downward in slices, within which no edge begins, ends or crosses another.
fn combine(first: [Edge], second: [Edge], operation: Operation) -> List<Edge> {
  var waiting = first.map(edge => Candidate { edge, is_first: true })
  waiting.append(second.map(edge => Candidate { edge, is_first: false }))
  waiting.sort_by(candidate => -candidate.edge.top)

  var found = List<Edge>(), current = List<Candidate>(), top = -F64.infinity()
  while not (waiting.is_empty() and current.is_empty()) {
    while waiting.last() is some(next) and next.edge.top <= top {
      current.push(next)
      _ = waiting.pop()
    }

    bottom = order_slice(edit current, top, waiting.last()?.edge.top else F64.infinity())
    bounds = find_bounds(current, (top + bottom) / 2.0, operation)
    for at, edit candidate in current {
      if bounds[at] and candidate.bounds_from is none { candidate.bounds_from = top }
      if candidate.bounds_from is some(from)
          and (not bounds[at] or candidate.edge.bottom <= bottom) {
        to = if bounds[at] { bottom } else { top }
        found.push(candidate.edge.between(from, to) else panic("a slice has no height"))
        candidate.bounds_from = none
      }
    }

    current.retain(candidate => candidate.edge.bottom > bottom)
    top = bottom
  }

  found
}

// Puts a slice's edges in order from the left, and returns how far down they stay in that order.
fn order_slice(edit current: List<Candidate>, top: F64, limit: F64) -> F64 {
  var bottom = limit
  for candidate in current { bottom = min(bottom, candidate.edge.bottom) }
  start = min(top + nudge, bottom)
  current.sort_by(candidate => candidate.edge.x_at(start))

  // The slice ends just past the first crossing, so that the next can tell which edge is which.
  for at in 1..current.size {
    (left, right) = (current[at - 1].edge, current[at].edge)
    if left.slant > right.slant {
      gap = right.x_at(start) - left.x_at(start)
      bottom = min(bottom, start + (gap + nudge) / (left.slant - right.slant))
    }
  }

  bottom
}

// Returns whether each of a slice's edges has the result on just one side, not counting slivers.
fn find_bounds(current: [Candidate], y: F64, operation: Operation) -> List<Bool> {
  var bounds = List.filled(current.size, false), previous: Int? = none
  var in_first = false, in_second = false
  for at, candidate in current {
    was_inside = operation.has(in_first, in_second)
    if candidate.is_first { in_first = not in_first } else { in_second = not in_second }
    if operation.has(in_first, in_second) == was_inside { continue }
    if previous is some(left) and is_sliver(current[left].edge, candidate.edge, y) {
      bounds[left] = false
      previous = none
    } else {
      bounds[at] = true
      previous = at
    }
  }

  bounds
}

// A level line takes longer to cross a sliver that slants.
fn is_sliver(left: Edge, right: Edge, y: F64) -> Bool {
  right.x_at(y) - left.x_at(y) < hairline * max(1.0, min(left.slant.abs(), right.slant.abs()))
}
