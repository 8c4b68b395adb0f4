// Works out the shapes of a coat of arms for one size.
import ./arms { Charge, Field }
import ./design { Design, Layer }
import ./division { Cut, divide, part_frame }
import ./geometry { Frame }
import ./shape { Shape }

// The holder is the outline of the nearest shield or figure that the field is on.
pub fn lay_out(field: Field, frame: Frame, holder: Shape) -> Design {
  match field {
    :plain(color, source) => :plain(color, source)
    :divided(division, line, parts) => {
      designs = List.filled_by(
        parts.size,
        at => lay_out(parts[at], part_frame(division, at, frame), holder),
      )
      fill(divide(division, line, frame, holder), designs)
    }
    :charged(ground, charges) => :layered(
      lay_out(ground, frame, holder),
      charges.map(charge => lay_out_charge(charge, frame, holder)),
    )
  }
}

fn lay_out_charge(charge: Charge, frame: Frame, holder: Shape) -> Layer {
  (shape, inner_frame) = match charge.outline {
    :band(band, line, size) => (band.shape(line, size, frame), band.inner_frame(size, frame))
    :figure(figure, x, y, size) => {
      own_frame = figure.frame(frame.at(x, y), size * frame.shorter_side())
      (figure.shape(own_frame), own_frame)
    }
  }

  match charge.coloring {
    :own(field) => {
      design = match charge.outline {
        :band(_, _, _) => lay_out(field, inner_frame, holder)
        :figure(_, _, _, _) => lay_out(field, inner_frame, shape)
      }

      Layer { shape, fill: :cover(design) }
    }
    :counterchanged(exchange) => Layer { shape, fill: :exchange(exchange) }
  }
}

fn fill(take cut: Cut, parts: [Design]) -> Design {
  match take cut {
    :part(at) => parts[at]
    :split(shape, inside, outside) =>
      :layered(fill(outside, parts), [Layer { shape, fill: :cover(fill(inside, parts)) }])
  }
}
