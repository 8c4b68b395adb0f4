import random
import ./drawings { random_shape, rectangle }
import ./model
import ./shape { Point }

fn polygon(corners: [(F64, F64)]) -> Shape { :rings([corners.map(((x, y)) => Point.near(x, y))]) }

fn square_without(shapes: [Shape]) -> Room {
  var room = Room.of(rectangle(0.0, 0.0, 100.0, 100.0))
  room.take_out(shapes)
  room
}

fn shown(stretches: [Stretch]) -> Text {
  stretches.map(each => "{each.from.to_fixed(1)}-{each.to.to_fixed(1)}").join(" ")
}

test "a room's heights end where edges cross, and not only at corners" {
  wedge = polygon([(50.0, 0.0), (150.0, 200.0), (-50.0, 200.0)])
  expect shown(square_without([wedge]).heights()) == "0.0-100.0"
  wide = polygon([(50.0, 10.0), (250.0, 110.0), (-150.0, 110.0)])
  expect shown(square_without([wide]).heights()) == "0.0-35.0"
  expect shown(square_without([wide]).along(20.0)) == "0.0-30.0 70.0-100.0"
  expect shown(square_without([]).within(wide).heights()) == "10.0-100.0"
}

test "heights are broken by a thin band, but not where two parts meet at a corner" {
  expect shown(square_without([rectangle(0.0, 40.0, 100.0, 40.1)]).heights())
    == "0.0-40.0 40.1-100.0"
  checks = square_without([rectangle(0.0, 0.0, 50.0, 50.0), rectangle(50.0, 50.0, 100.0, 100.0)])
  expect shown(checks.heights()) == "0.0-100.0"
  expect shown(checks.along(50.0)) == ""
}

test "a line along an edge or through a corner isn't in the room there, however it's rounded" {
  error = each(-0.004, 0.0, 0.004)
  block = square_without([rectangle(30.0, 20.0, 60.0, 80.0)])
  expect shown(block.along(each(20.0, 80.0) + error)) == "0.0-30.0 60.0-100.0"
  point = square_without([polygon([(50.0, 20.0), (70.0, 80.0), (30.0, 80.0)])])
  expect shown(point.along(20.0 + error)) == "0.0-50.0 50.0-100.0"
}

test "no room is left between edges that differ only by rounding" {
  right = each(1.0, 100.0, 5000.0)
  room = Room.of(polygon([(0.0, 0.0), (right, 100.0), (0.0, 100.0)]))
  var rest = copy room
  rest.take_out([polygon([(-0.004, 0.004), (right - 0.004, 100.004), (-0.004, 100.004)])])
  expect shown(room.heights()) == "0.0-100.0"
  expect rest.heights().all(stretch => stretch.to - stretch.from < 0.01)
}

test "a shape with no area takes nothing out" {
  room =
    square_without([each(rectangle(50.0, 0.0, 50.0, 100.0), rectangle(0.0, 50.0, 100.0, 50.0))])
  expect shown(room.heights()) == "0.0-100.0" and shown(room.along(50.0)) == "0.0-100.0"
}

// Returns a room, and the same as one shape.
fn random_room(edit rng: random.Rng, make: fn(edit random.Rng) -> Shape) -> (Room, Shape) {
  var shape = make(edit rng), room = Room.of(shape)
  for _ in 0..rng.below(4) {
    other = make(edit rng)
    if rng.chance(0.3) {
      room = room.within(other)
      shape = :difference(shape, :difference(shape, other))
    } else {
      others = [other] + List.filled_by(rng.below(3), _ => make(edit rng))
      room.take_out(others)
      for each in others { shape = :difference(shape, each) }
    }
  }

  (room, shape)
}

fn has(stretches: [Stretch], at: F64) -> Bool { stretches.any(each => each.from < at < each.to) }

fn is_near_an_edge(shape: Shape, x: F64, y: F64) -> Bool {
  match shape {
    :union(a, b) | :difference(a, b) => is_near_an_edge(a, x, y) or is_near_an_edge(b, x, y)
    :rings(rings) => rings.any(ring => {
      List.filled_by(ring.size, at => (ring[at], ring[(at + 1) % ring.size])).any(((p, q)) => {
        (run, fall) = (F64(q.x - p.x), F64(q.y - p.y))
        side = run * (256.0 * y - F64(p.y)) - fall * (256.0 * x - F64(p.x))
        side.abs() < 8.0 * run.hypot(fall)
      })
    })
  }
}

fn crossings_at(shape: Shape, y: F64) -> List<F64> {
  match shape {
    :union(a, b) | :difference(a, b) => crossings_at(a, y) + crossings_at(b, y)
    :rings(rings) => rings.flat_map(ring => {
      List
        .filled_by(ring.size, at => (ring[at], ring[(at + 1) % ring.size]))
        .filter(((p, q)) => (F64(p.y) <= 256.0 * y) != (F64(q.y) <= 256.0 * y))
        .map(((p, q)) => F64(p.x) + F64(q.x - p.x) * (256.0 * y - F64(p.y)) / F64(q.y - p.y))
    })
  }
}

// Whether a level line passes through the shape for as much as a 256th of a pixel.
fn is_at_height(shape: Shape, y: F64) -> Bool {
  crossings = crossings_at(shape, y).sorted()
  for at in 1..crossings.size {
    (from, to) = (crossings[at - 1], crossings[at])
    is_inside = model.is_inside(shape, ring => {
      crossings_at(:rings([ring]), y).count(crossing => crossing < (from + to) / 2.0)
    })

    if to - from > 1.0 and is_inside { return true }
  }

  false
}

fn expect_room_as_its_shape(seed: u32) {
  var rng = random.new(seed)
  (room, shape) = random_room(edit rng, (edit source) => random_shape(edit source, 20, 20))
  heights = room.heights()
  for row in -6..26 {
    y = F64(row) + 0.5
    line = room.along(y)
    for column in -6..26 {
      x = F64(column) + 0.5
      if is_near_an_edge(shape, x, y) { continue }
      expect (x, y, has(line, x)) == (x, y, model.is_in(shape, column, row))
      if has(line, x) { expect has(heights, y) }
    }
  }

  for stretch in heights {
    if stretch.to - stretch.from > 1.0 {
      expect [0.31, 0.57, 0.83].any(share => {
        is_at_height(shape, stretch.from + share * (stretch.to - stretch.from))
      })
    }
  }
}

test "a room cut from any shapes has the pixels that they do" (seed: u32) {
  expect_room_as_its_shape(seed)
}

test "a wedge that's a hundredth of a pixel wide is still room" {
  expect_room_as_its_shape(2_195_632_542)
}

fn radius_at(room: Room, x: F64, y: F64) -> Text {
  room.clearance([Vector(x, y)], F64.infinity()).to_fixed(2)
}

test "a circle stops at a slanting edge or a corner, and not at an edge that's inside the room" {
  wedge = square_without([polygon([(50.0, 50.0), (90.0, 80.0), (10.0, 80.0)])])
  expect radius_at(wedge, 50.0, 40.0) == "10.00"
  expect radius_at(wedge, 70.0, 55.0) == "8.00"
  expect radius_at(wedge, 50.0, 70.0) == "0.00"
  cross = Room.of(:union(rectangle(0.0, 47.0, 100.0, 53.0), rectangle(46.0, 0.0, 54.0, 100.0)))
  expect radius_at(cross, 50.0, 50.0) == "5.00"
}

// The corners are on a coarse grid, so that edges often touch or overlap.
fn random_block(edit rng: random.Rng) -> Shape {
  (left, top) = (F64(rng.below(6)), F64(rng.below(6)))
  rectangle(left, top, left + F64(rng.below(8)), top + F64(rng.below(8)))
}

test "in a room of whole pixels, circles reach just to the nearest that's outside it" (seed: u32) {
  var rng = random.new(seed)
  (room, shape) = random_room(edit rng, (edit source) => {
    :union(random_block(edit source), random_block(edit source))
  })

  for _ in 0..20 {
    centers = List.filled_by(1 + rng.below(2), _ => {
      Vector(F64(rng.below(40)) / 4.0, F64(rng.below(20)) / 2.0)
    })

    limit = [0.5, 1.0, 99.0][rng.below(3)]
    var expected = limit
    for y in -1..14 {
      for x in -1..14 {
        if model.is_in(shape, x, y) { continue }
        for center in centers {
          across = max((center.x - F64(x) - 0.5).abs() - 0.5, 0.0)
          down = max((center.y - F64(y) - 0.5).abs() - 0.5, 0.0)
          expected = min(expected, across.hypot(down))
        }
      }
    }

    expect (room.clearance(centers, limit) - expected).abs() < 1.0e-9
  }
}
