// Works out the shapes of a coat of arms for one size.
import ./arms { Arrangement, Charge, Field, Group, Outline }
import ./design { Design, Fill, Layer, Role }
import ./division { Cut, divide, part_frame }
import ./figure { Figure }
import ./geometry { Frame, Vector }
import ./shape { Shape }

// The holder is the outline of the nearest shield or figure that the field is on. The field's
// groups have already been arranged.
pub fn lay_out(field: Field, frame: Frame, holder: Shape) -> Design {
  match field {
    :plain(color, source) => :plain(color, source)
    :divided(division, line, is_ruled, parts) => {
      designs = List.filled_by(
        parts.size,
        at => lay_out(parts[at], part_frame(division, at, frame), holder),
      )
      fill(
        divide(division, line, frame, holder),
        designs,
        if is_ruled { :ruled_part } else { :part },
      )
    }
    :charged(ground, charges) => :layered(
      lay_out(ground, frame, holder),
      charges.flat_map(charge => lay_out_charge(charge, frame, holder)),
    )
  }
}

fn lay_out_charge(charge: Charge, frame: Frame, holder: Shape) -> List<Layer> {
  role: Role = if charge.is_ruled() { :ruled_charge } else { :charge }
  var layers = List<Layer>()
  for (shape, inner_frame) in take pieces_of(charge.outline, frame) {
    coloring: Fill = match charge.coloring {
      :own(field) if charge.outline is :band(_, _, _) => :cover(lay_out(field, inner_frame, holder))
      :own(field) => :cover(lay_out(field, inner_frame, shape))
      :counterchanged(exchange) => :exchange(exchange)
    }

    layers.push(Layer { shape, fill: coloring, role })
  }

  layers
}

// Returns the shape at each of a charge's places, with the frame for whatever is drawn on it.
pub fn pieces_of(outline: Outline, frame: Frame) -> List<(Shape, Frame)> {
  match outline {
    :band(band, line, size) => [(band.shape(line, size, frame), band.inner_frame(size, frame))]
    :figure(figure, x, y, size) => [piece(figure, frame.at(x, y), size * frame.shorter_side())]
    :group(Group { figure, arrangement, max_size, .. }) => {
      // Figures with no size aren't drawn, and get a note like any others that are lost.
      Arrangement { places, size } =
        arrangement else return List.filled(outline.place_count(), piece(figure, frame.center, 0.0))
      var height = size * frame.width
      if max_size is some(ceiling) { height = min(height, ceiling * frame.shorter_side()) }
      places.map(place => piece(figure, frame.at_offset(place), height))
    }
  }
}

fn piece(figure: Figure, center: Vector, height: F64) -> (Shape, Frame) {
  frame = figure.frame(center, height)
  (figure.shape(frame), frame)
}

fn fill(take cut: Cut, parts: [Design], role: Role) -> Design {
  match take cut {
    :part(at) => parts[at]
    :split(shape, inside, outside) => :layered(fill(outside, parts, role), [
      Layer { shape, fill: :cover(fill(inside, parts, role)), role },
    ])
  }
}
