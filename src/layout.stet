// Works out the shapes of a coat of arms for one size.
import ./arms { Division, Field }
import ./design { Design, Layer }
import ./geometry { Frame }
import ./line { Course, first_side }
import ./shape { Shape }

pub fn lay_out(field: Field, frame: Frame) -> Design {
  match field {
    :plain(color) => :plain(color)
    :divided(division, parts) => {
      designs =
        List.filled_by(parts.size, at => lay_out(parts[at], part_frame(division, at, frame)))
      divide(division, designs, frame)
    }
  }
}

// A part that's a rectangle gets a frame of its own. Any other shows its piece of the whole frame.
fn part_frame(division: Division, part: Int, frame: Frame) -> Frame {
  middles = [0.25, 0.75]
  match division {
    :halves(:pale) => frame.part(middles[part], 0.5, 0.5, 1.0)
    :halves(:fess) => frame.part(0.5, middles[part], 1.0, 0.5)
    :quarterly => frame.part(middles[part % 2], middles[part / 2], 0.5, 0.5)
    else => frame
  }
}

fn divide(division: Division, parts: [Design], frame: Frame) -> Design {
  match division {
    :halves(course) => split(:rings([first_side(course, frame)]), parts[0], parts[1])
    :quarterly | :per_saltire => {
      (first, second): (Course, Course) = if division is :quarterly {
        (:fess, :pale)
      } else {
        (:bend_sinister, :bend)
      }

      across: Shape = :rings([first_side(second, frame)])
      split(
        :rings([first_side(first, frame)]),
        split(across, parts[0], parts[1]),
        split(across, parts[2], parts[3]),
      )
    }
  }
}

fn split(take shape: Shape, take inside: Design, take outside: Design) -> Design {
  :layered(outside, [Layer { shape, design: inside }])
}
