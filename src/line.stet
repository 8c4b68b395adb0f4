// The lines that divide a field, each as the outline of everything on one side of it.
import math { tau }
import ./geometry { Frame, Vector, max_width, ring_through, segment_count }
import ./shape { Ring, Shape }

const beyond_any_shield = F64(8 * max_width)
const wave_height = 0.13  // This is in wavelengths, from the line to a crest.
const notch_height = 0.2  // So is this.

pub type Style = straight | wavy | notched | indented

pub data Line {
  style: Style,
  repeats: Int,  // how many waves or notches fit in the shorter side of a frame
  junction: Junction? = none,
  max_notch_depth: F64 = F64.infinity(),  // in pixels, from crest to trough
} where repeats > 0

// Returns this line as the edge of a band or a stripe, which deep notches would cut into blocks.
pub fn Line.as_edge(self, breadth: F64) -> Line { Line { ..self, max_notch_depth: breadth / 2.0 } }

// Where a line meets another. If the angle is a right one, that's `distance` pixels from its
// middle.
pub data Junction { distance: F64, angle: F64 }

pub fn Line.with_junction(self, distance: F64, angle: F64 = tau / 4.0) -> Line {
  Line { ..self, junction: Junction { distance, angle } }
}

// A pale is upright and a fess is level. A bend falls from the top left corner of its frame to the
// opposite one, and a bend sinister is its mirror image.
pub type Course = pale | fess | bend | bend_sinister

// Each direction has the side that heralds name first, the top or else the left, on its own left.
pub fn Course.direction(self, frame: Frame) -> Vector {
  slope = frame.height.atan2(frame.width)  // Unlike a ratio, this is defined for an empty frame.
  match self {
    :pale => Vector(0.0, -1.0)
    :fess => Vector(1.0, 0.0)
    :bend => Vector(slope.cos(), slope.sin())
    :bend_sinister => Vector(slope.cos(), -slope.sin())
  }
}

// Returns the smaller of the two angles at which these courses cross, which is the same at every
// size.
pub fn Course.angle_to(self, other: Course, frame: Frame) -> F64 {
  (ours, theirs) = (@direction(frame.unstretched()), other.direction(frame.unstretched()))
  (ours.x * theirs.y - ours.y * theirs.x).abs().atan2((ours.x * theirs.x + ours.y * theirs.y).abs())
}

// Returns the first side of a line that passes the frame's center, `offset` pixels to that side.
pub fn Line.first_side(self, course: Course, frame: Frame, offset: F64 = 0.0) -> Ring {
  along = course.direction(frame)
  @left_side(frame.center.moved(along.turned_left(), offset), along, frame)
}

// Returns what's above a chevron, whose arms are moved `offset` pixels upward and outward, with a
// crest at the peak. `inset` then moves each arm back, square to itself, so that its waves or teeth
// stay abreast of where they were.
pub fn Line.above_chevron(self, frame: Frame, offset: F64 = 0.0, inset: F64 = 0.0) -> Shape {
  slope = (0.5).sqrt()
  peak = frame.at(0.5, 0.35).moved(Vector(0.0, -1.0), offset / slope)
  (rising, falling) = (Vector(slope, -slope), Vector(slope, slope))
  arm = @with_junction(inset)
  :union(
    :rings([arm.left_side(peak.moved(rising.turned_left(), -inset), rising, frame)]),
    :rings([arm.left_side(peak.moved(falling.turned_left(), -inset), falling, frame)]),
  )
}

// The line has a crest at `middle`. Once it's well outside the frame, it runs straight.
fn Line.left_side(self, middle: Vector, along: Vector, frame: Frame) -> Ring {
  across = along.turned_left()
  start = middle.moved(along, -beyond_any_shield)
  end = middle.moved(along, beyond_any_shield)
  var points: List<Vector> = [
    end,
    end.moved(across, beyond_any_shield),
    start.moved(across, beyond_any_shield),
    start,
  ]

  // Waves that are shorter than a pixel couldn't be seen, and there may be billions of them.
  wavelength = frame.shorter_side() / F64(@repeats)
  if @style is not :straight and wavelength >= 1.0 {
    profile = @profile(wavelength)
    reach = round_up(frame.diagonal() / wavelength)
    first_step = @straight_quarters(wavelength) * (profile.size / 4)
    for step in -reach * profile.size..=reach * profile.size {
      if step.abs() < first_step { continue }
      point = profile[step.floor_mod(profile.size)]
      distance = F64(step.floor_div(profile.size)) + point.x
      points.push(middle.moved(along, distance * wavelength).moved(across, point.y * wavelength))
    }
  }

  ring_through(points)
}

// Where two lines meet, their teeth would run into each other and cut off islands. Returns for how
// many quarters of a repeat this one stays straight, each way from its middle, to prevent that.
fn Line.straight_quarters(self, wavelength: F64) -> Int {
  junction = @junction else return 0

  // Two lines can only touch again if one crosses the line that's midway between them, and a wave
  // can't if it's less steep than that.
  midway_slope = (junction.angle / 2.0).tan()
  if @style is :wavy and tau * wave_height <= midway_slope { return 0 }

  // Teeth begin a little past the junction, and not until there's room for more than the highest.
  distance = junction.distance / wavelength
  first_tooth = max(distance + 0.375, (distance + 0.26) / midway_slope)

  // Each begins at an odd number of quarters. One that only just fits is drawn at every size,
  // whichever way the arithmetic was rounded.
  2 * round_up(2.0 * first_tooth - 0.5 - 1.0e-9) + 1
}

fn round_up(count: F64) -> Int {
  count.ceil().to_int() else panic("a line has too many repeats")
}

// Returns one repeat, from a crest to just before the next. Here x is the distance along the line
// and y is the height above it, both in wavelengths. The points that are a quarter and three
// quarters of the way through the list have a height of 0.
fn Line.profile(self, wavelength: F64) -> List<Vector> {
  match @style {
    :straight => []
    :wavy => {
      steps = segment_count(wavelength)
      List.filled_by(steps, step => {
        x = F64(step) / F64(steps)
        Vector(x, wave_height * (tau * x).cos())
      })
    }
    :notched => {
      height = min(notch_height, @max_notch_depth / 2.0 / wavelength)
      [
        Vector(0.0, height),
        Vector(0.25, height),
        Vector(0.25, 0.0),
        Vector(0.25, -height),
        Vector(0.5, -height),
        Vector(0.75, -height),
        Vector(0.75, 0.0),
        Vector(0.75, height),
      ]
    }
    :indented => [Vector(0.0, 0.25), Vector(0.25, 0.0), Vector(0.5, -0.25), Vector(0.75, 0.0)]
  }
}
