// Positions and rectangles, measured in pixels, with y growing downward.
import ./shape { Point, Ring }

// That's 34 cm at 2,400 dpi. A limit is needed so that a line can be made longer than any shield.
pub const max_width = 32_768

pub type Width = Int where 1 <= it <= max_width

pub data Vector { x: F64, y: F64 }

pub fn Vector.new(x: F64, y: F64) -> Vector { Vector { x, y } }

pub fn Vector.moved(self, direction: Vector, distance: F64) -> Vector {
  Vector(@x + direction.x * distance, @y + direction.y * distance)
}

pub fn Vector.distance_to(self, other: Vector) -> F64 {
  (across, down) = (other.x - @x, other.y - @y)
  (across * across + down * down).sqrt()
}

// This is what's on your left as you face along the vector.
pub fn Vector.turned_left(self) -> Vector { Vector(@y, -@x) }

// The rectangle that a field's divisions and charges are fitted to. A picture's height is rounded
// up to whole pixels, and `stretch` is the factor by which that made this rectangle taller.
pub data Frame { center: Vector, width: F64, height: F64, stretch: F64 = 1.0 }

// Returns this frame with the proportions that it has at every size.
pub fn Frame.unstretched(self) -> Frame {
  Frame { ..self, height: @height / @stretch, stretch: 1.0 }
}

// Returns a frame inside this one. Its center and size are fractions of this one's size.
pub fn Frame.part(self, x: F64, y: F64, width: F64, height: F64) -> Frame {
  Frame { ..self, center: @at(x, y), width: @width * width, height: @height * height }
}

// (0, 0) is the top left corner, and (1, 1) is the bottom right.
pub fn Frame.at(self, x: F64, y: F64) -> Vector {
  Vector(@center.x + (x - 0.5) * @width, @center.y + (y - 0.5) * @height)
}

// An offset is measured from the center of the unstretched frame, in widths both across and down.
pub fn Frame.at_offset(self, offset: Vector) -> Vector {
  Vector(@center.x + offset.x * @width, @center.y + offset.y * @width * @stretch)
}

pub fn Frame.offset_of(self, point: Vector) -> Vector {
  Vector((point.x - @center.x) / @width, (point.y - @center.y) / (@width * @stretch))
}

pub fn Frame.shorter_side(self) -> F64 { min(@width, @height) }

pub fn Frame.diagonal(self) -> F64 { @width.hypot(@height) }

pub fn Frame.outline(self) -> Ring {
  ring_through([@at(0.0, 0.0), @at(1.0, 0.0), @at(1.0, 1.0), @at(0.0, 1.0)])
}

pub fn ring_through(points: [Vector]) -> Ring { points.map(point => Point.near(point.x, point.y)) }

// Returns how many straight pieces keep a curve of this size within a tenth of a pixel. It's a
// multiple of 4, so that a circle or a wave stays symmetrical.
pub fn segment_count(size: F64) -> Int {
  4 * (1 + ((2.0 * size.sqrt()).to_int() else panic("a curve's size isn't a number")))
}

// A heater shield that fills the frame: its sides are straight, and then curve in to a point.
pub fn shield_outline(frame: Frame) -> Ring {
  steps = segment_count(frame.width)
  right_side = List.filled_by(steps + 1, step => {
    // This is a quadratic Bézier curve from (1, 0.45), by way of (1, 0.87), to (0.5, 1).
    t = F64(step) / F64(steps)
    Vector(1.0 - 0.5 * t * t, 0.45 * (1.0 - t) * (1.0 - t) + 0.87 * 2.0 * t * (1.0 - t) + t * t)
  })

  var points: List<Vector> = [frame.at(0.0, 0.0), frame.at(1.0, 0.0)]
  for point in right_side { points.push(frame.at(point.x, point.y)) }
  for point in reverse right_side { points.push(frame.at(1.0 - point.x, point.y)) }
  ring_through(points)
}
