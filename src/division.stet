// Works out which part of a divided field lies where.
import ./arms { Division }
import ./geometry { Frame }
import ./line { Course, Line }
import ./shape { Ring, Shape }
import ./stripes { Stripes }

// A part is named by its position among the field's parts.
pub type Cut = part(Size) | split(shape: Shape, inside: Cut, outside: Cut)

pub fn Cut.has(self, part: Size) -> Bool {
  match self {
    :part(at) => at == part
    :split(_, inside, outside) => inside.has(part) or outside.has(part)
  }
}

// A part that's a rectangle gets a frame of its own. Any other shows its piece of the whole frame.
pub fn part_frame(division: Division, part: Int, frame: Frame) -> Frame {
  middles = [0.25, 0.75]
  match division {
    :halves(:pale) => frame.part(middles[part], 0.5, 0.5, 1.0)
    :halves(:fess) => frame.part(0.5, middles[part], 1.0, 0.5)
    :quarterly => frame.part(middles[part % 2], middles[part / 2], 0.5, 0.5)
    else => frame
  }
}

// `stripes` has the sets that the cut was made from: one for stripes, and two for checks.
pub data Partition { cut: Cut, stripes: List<Stripes> = [] }

pub fn divide(division: Division, line: Line, frame: Frame, holder: Shape) -> Partition {
  match division {
    :halves(course) => Partition { cut: split(:rings([line.first_side(course, frame)]), 0, 1) }
    :per_chevron => Partition { cut: split(line.above_chevron(frame), 0, 1) }
    :stripes(course, count) => alternate([Stripes(course, count, frame, holder)], line)
    :checks(columns, rows) =>
      alternate([Stripes(:pale, columns, frame, holder), Stripes(:fess, rows, frame, holder)], line)
    :quarterly => Partition { cut: quarter(:fess, :pale, line, frame) }
    :per_saltire => Partition { cut: quarter(:bend_sinister, :bend, line, frame) }
  }
}

fn split(take shape: Shape, inside: Size, outside: Size) -> Cut {
  :split(shape, :part(inside), :part(outside))
}

fn quarter(first: Course, second: Course, line: Line, frame: Frame) -> Cut {
  cut = line.with_junction(0.0, first.angle_to(second, frame))
  across: Shape = :rings([cut.first_side(second, frame)])
  :split(:rings([cut.first_side(first, frame)]), split(across, 0, 1), split(across, 2, 3))
}

// Changes parts at each cut. The piece that's on the first side of them all gets the first part.
fn alternate(take stripes: List<Stripes>, line: Line) -> Partition {
  var cuts = List<Ring>()
  for set in stripes { cuts.append(set.sides(line)) }
  cut = if cuts.size % 2 == 1 { split(:rings(cuts), 0, 1) } else { split(:rings(cuts), 1, 0) }
  Partition { cut, stripes }
}
