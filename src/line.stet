// The lines that divide a field, each as the outline of everything on one side of it.
import ./geometry { Frame, Vector, max_width, ring_through }
import ./shape { Ring }

const beyond_any_shield = F64(8 * max_width)

// A pale is upright and a fess is level. A bend falls from the top left corner of its frame to the
// opposite one, and a bend sinister is its mirror image.
pub type Course = pale | fess | bend | bend_sinister

// Each direction has the side that heralds name first, the top or else the left, on its own left.
fn Course.direction(self, frame: Frame) -> Vector {
  match self {
    :pale => Vector(0.0, -1.0)
    :fess => Vector(1.0, 0.0)
    :bend => Vector(frame.width / frame.diagonal(), frame.height / frame.diagonal())
    :bend_sinister => Vector(frame.width / frame.diagonal(), -frame.height / frame.diagonal())
  }
}

// Returns the first side of a line that passes the frame's center, `offset` pixels to that side.
pub fn first_side(course: Course, frame: Frame, offset: F64 = 0.0) -> Ring {
  along = course.direction(frame)
  across = along.turned_left()
  middle = frame.center.moved(across, offset)
  start = middle.moved(along, -beyond_any_shield)
  end = middle.moved(along, beyond_any_shield)
  ring_through([
    end,
    end.moved(across, beyond_any_shield),
    start.moved(across, beyond_any_shield),
    start,
  ])
}
