// Works out the shapes of a coat of arms for one size.
import ./arms { Charge, Division, Field }
import ./design { Design, Layer }
import ./geometry { Frame }
import ./line { Course, Line }
import ./shape { Ring, Shape }

// The holder is the outline of the nearest shield or figure that the field is on.
pub fn lay_out(field: Field, frame: Frame, holder: Shape) -> Design {
  match field {
    :plain(color, source) => :plain(color, source)
    :divided(division, line, parts) => {
      designs = List.filled_by(
        parts.size,
        at => lay_out(parts[at], part_frame(division, at, frame), holder),
      )
      divide(division, line, designs, frame, holder)
    }
    :charged(ground, charges) => :layered(
      lay_out(ground, frame, holder),
      charges.map(charge => lay_out_charge(charge, frame, holder)),
    )
  }
}

fn lay_out_charge(charge: Charge, frame: Frame, holder: Shape) -> Layer {
  (shape, inner_frame) = match charge.outline {
    :band(band, line, size) => (band.shape(line, size, frame), band.inner_frame(size, frame))
    :figure(figure, x, y, size) => {
      own_frame = figure.frame(frame.at(x, y), size * frame.shorter_side())
      (figure.shape(own_frame), own_frame)
    }
  }

  match charge.coloring {
    :own(field) => {
      design = match charge.outline {
        :band(_, _, _) => lay_out(field, inner_frame, holder)
        :figure(_, _, _, _) => lay_out(field, inner_frame, shape)
      }

      Layer { shape, fill: :cover(design) }
    }
    :counterchanged(exchange) => Layer { shape, fill: :exchange(exchange) }
  }
}

// A part that's a rectangle gets a frame of its own. Any other shows its piece of the whole frame.
fn part_frame(division: Division, part: Int, frame: Frame) -> Frame {
  middles = [0.25, 0.75]
  match division {
    :halves(:pale) => frame.part(middles[part], 0.5, 0.5, 1.0)
    :halves(:fess) => frame.part(0.5, middles[part], 1.0, 0.5)
    :quarterly => frame.part(middles[part % 2], middles[part / 2], 0.5, 0.5)
    else => frame
  }
}

fn divide(division: Division, line: Line, parts: [Design], frame: Frame, holder: Shape) -> Design {
  match division {
    :halves(course) => split(:rings([line.first_side(course, frame)]), parts)
    :per_chevron => split(line.above_chevron(frame), parts)
    :stripes(course, count) => alternate(line.stripes(course, frame, holder, count), parts)
    :checks(columns, rows) => alternate(
      line.stripes(:pale, frame, holder, columns) + line.stripes(:fess, frame, holder, rows),
      parts,
    )
    :quarterly => quarter(:fess, :pale, line, parts, frame)
    :per_saltire => quarter(:bend_sinister, :bend, line, parts, frame)
  }
}

// The first part is inside the shape, and the second is outside it.
fn split(take shape: Shape, parts: [Design]) -> Design {
  :layered(parts[1], [Layer { shape, fill: :cover(parts[0]) }])
}

fn quarter(first: Course, second: Course, line: Line, parts: [Design], frame: Frame) -> Design {
  cut = line.with_junction(0.0, first.angle_to(second, frame))
  halves = parts.chunks(2).map(half => split(:rings([cut.first_side(second, frame)]), half))
  split(:rings([cut.first_side(first, frame)]), halves)
}

// Changes parts at each cut. The piece that's on the first side of them all gets the first part.
fn alternate(cuts: [Ring], parts: [Design]) -> Design {
  split(:rings(cuts), if cuts.size % 2 == 1 { parts.list() } else { parts.reversed() })
}
