import random
import ./figure { Figure }
import ./model

fn frame_of(left: F64, top: F64, right: F64, bottom: F64) -> Frame {
  center = Vector((left + right) / 2.0, (top + bottom) / 2.0)
  Frame { center, width: right - left, height: bottom - top }
}

// Returns where the extent starts and ends, measured from the picture's corner.
fn ends(shape: Shape, frame: Frame, direction: Vector) -> (F64, F64)? {
  Extent { middle, span } = try Extent.of_shape(shape, frame, direction)
  center = frame.center.x * direction.x + frame.center.y * direction.y
  (center + middle - span / 2.0, center + middle + span / 2.0)
}

fn is_near(found: (F64, F64)?, start: F64, end: F64, tolerance: F64) -> Bool {
  found is some((a, b)) and (a - start).abs() < tolerance and (b - end).abs() < tolerance
}

fn figure_of_1000(figure: Figure) -> Shape { figure.shape(frame_of(0.0, 0.0, 1000.0, 1000.0)) }

test "a crescent begins at its horns, where its two circles cross" {
  // Their radii are 500 and 350, and their centers are 240 apart.
  horns = 500.0 - (500.0 * 500.0 - 350.0 * 350.0 + 240.0 * 240.0) / (2.0 * 240.0)
  found = ends(figure_of_1000(:crescent), frame_of(0.0, 0.0, 1000.0, 1000.0), Vector(0.0, 1.0))
  expect is_near(found, horns, 1000.0, 0.3)
}

test "an annulet's hole is no part of it" {
  annulet = figure_of_1000(:annulet)

  // The hole has a radius of 300, so its edge meets this frame's at 740, 680.
  found = ends(annulet, frame_of(500.0, 500.0, 1000.0, 680.0), Vector(1.0, 0.0))
  expect is_near(found, 740.0, 1000.0, 0.3)
  expect ends(annulet, frame_of(400.0, 400.0, 600.0, 600.0), Vector(1.0, 0.0)) is none
}

test "an edge that only touches the frame doesn't count" {
  cross = figure_of_1000(:cross_couped)
  expect ends(cross, frame_of(0.0, 0.0, 1000.0, 350.0), Vector(1.0, 0.0)) == (350.0, 650.0)
  expect ends(cross, frame_of(0.0, 0.0, 350.0, 350.0), Vector(0.6, 0.8)) is none
}

// The corners are on a coarse grid, so that edges often touch or overlap.
fn random_frame(edit rng: random.Rng) -> Frame {
  (left, top) = (F64(rng.below(4)), F64(rng.below(4)))
  frame_of(left, top, left + F64(rng.below(6)), top + F64(rng.below(6)))
}

fn random_blocks(edit rng: random.Rng, depth: Int) -> Shape {
  match if depth == 0 { 0 } else { rng.below(4) } {
    0 => :rings(List.filled_by(1 + rng.below(2), _ => random_frame(edit rng).outline()))
    1 => :difference(random_blocks(edit rng, depth - 1), random_blocks(edit rng, depth - 1))
    else => :union(random_blocks(edit rng, depth - 1), random_blocks(edit rng, depth - 1))
  }
}

fn expect_reaches_its_corners(seed: u32, degrees: Int) {
  var rng = random.new(seed)
  shape = random_blocks(edit rng, 3)
  frame = random_frame(edit rng)
  angle = F64(degrees).to_radians()
  for direction in [Vector(1.0, 0.0), Vector(0.0, -1.0), Vector(angle.cos(), angle.sin())] {
    var corners = List<F64>()
    for y in 0..8 {
      for x in 0..8 {
        if not model.is_in(shape, x, y) or not model.is_in(:rings([frame.outline()]), x, y) {
          continue
        }

        for (u, v) in [(x, y), (x + 1, y), (x, y + 1), (x + 1, y + 1)] {
          corners.push(F64(u) * direction.x + F64(v) * direction.y)
        }
      }
    }

    found = ends(shape, frame, direction)
    if corners.min() is some(start) and corners.max() is some(end) {
      expect is_near(found, start, end, 0.0001)
    } else {
      expect found is none
    }
  }
}

test "a shape made of whole pixels reaches as far as their corners" (seed: u32, degrees: u16) {
  expect_reaches_its_corners(seed, degrees)
}

test "two edges that coincide have nothing between them, in a direction that's almost square" {
  expect_reaches_its_corners(3_732_774_032, 24_210)
}
