// Works out which part of a divided field lies where.
import ./arms { Division }
import ./geometry { Frame }
import ./line { Course, Line, Stripes }
import ./shape { Ring, Shape }

// A part is named by its position among the field's parts.
pub type Cut = part(Size) | split(shape: Shape, inside: Cut, outside: Cut)

pub fn Cut.has(self, part: Size) -> Bool {
  match self {
    :part(at) => at == part
    :split(_, inside, outside) => inside.has(part) or outside.has(part)
  }
}

// A part that's a rectangle gets a frame of its own. Any other shows its piece of the whole frame.
pub fn part_frame(division: Division, part: Int, frame: Frame) -> Frame {
  middles = [0.25, 0.75]
  match division {
    :halves(:pale) => frame.part(middles[part], 0.5, 0.5, 1.0)
    :halves(:fess) => frame.part(0.5, middles[part], 1.0, 0.5)
    :quarterly => frame.part(middles[part % 2], middles[part / 2], 0.5, 0.5)
    else => frame
  }
}

pub data Divided { cut: Cut, is_too_fine: Bool = false }

pub fn divide(division: Division, line: Line, frame: Frame, holder: Shape) -> Divided {
  match division {
    :halves(course) => Divided { cut: split(:rings([line.first_side(course, frame)]), 0, 1) }
    :per_chevron => Divided { cut: split(line.above_chevron(frame), 0, 1) }
    :stripes(course, count) => alternate([line.stripes(course, frame, holder, count)])
    :checks(columns, rows) => alternate([
      line.stripes(:pale, frame, holder, columns),
      line.stripes(:fess, frame, holder, rows),
    ])
    :quarterly => Divided { cut: quarter(:fess, :pale, line, frame) }
    :per_saltire => Divided { cut: quarter(:bend_sinister, :bend, line, frame) }
  }
}

fn split(take shape: Shape, inside: Size, outside: Size) -> Cut {
  :split(shape, :part(inside), :part(outside))
}

fn quarter(first: Course, second: Course, line: Line, frame: Frame) -> Cut {
  cut = line.with_junction(0.0, first.angle_to(second, frame))
  across: Shape = :rings([cut.first_side(second, frame)])
  :split(:rings([cut.first_side(first, frame)]), split(across, 0, 1), split(across, 2, 3))
}

// Changes parts at each cut. The piece that's on the first side of them all gets the first part.
fn alternate(take sets: List<Stripes>) -> Divided {
  is_too_fine = sets.any(stripes => stripes.are_too_fine)
  var cuts = List<Ring>()
  for stripes in take sets { cuts.append(stripes.sides) }
  cut = if cuts.size % 2 == 1 { split(:rings(cuts), 0, 1) } else { split(:rings(cuts), 1, 0) }
  Divided { cut, is_too_fine }
}
