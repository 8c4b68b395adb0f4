// Works out the shapes of a coat of arms for one size.
import ./arms { Arrangement, Charge, DividedField, Field, Group, Outline }
import ./design { Design, Fill, Layer, Source }
import ./division { Cut, Partition, divide, part_frame }
import ./figure { Figure }
import ./geometry { Frame, Vector }
import ./shape { Shape }

// `too_fine` has each field whose stripes are finer than a pixel, once for every place that it's
// in.
pub data Layout { design: Design, too_fine: List<Source> }

// The holder is the outline of the nearest shield or figure that the field is on. The field's
// groups have already been arranged.
pub fn Layout.of(field: Field, frame: Frame, holder: Shape) -> Layout {
  var too_fine = List<Source>()
  design = lay_out(field, frame, holder, edit too_fine)
  Layout { design, too_fine }
}

fn lay_out(field: Field, frame: Frame, holder: Shape, edit too_fine: List<Source>) -> Design {
  match field {
    :plain(color, source) => :plain(color, source)
    :divided(DividedField { division, line, is_ruled, parts, source }) => {
      designs = List.filled_by(
        parts.size,
        at => lay_out(parts[at], part_frame(division, at, frame), holder, edit too_fine),
      )
      Partition { cut, stripes } = divide(division, line, frame, holder)
      if stripes.any(set => set.are_too_fine()) { too_fine.push(source) }
      fill(cut, designs, is_ruled)
    }
    :charged(ground, charges) => :layered(
      lay_out(ground, frame, holder, edit too_fine),
      charges.flat_map(charge => lay_out_charge(charge, frame, holder, edit too_fine)),
    )
  }
}

fn lay_out_charge(
  charge: Charge,
  frame: Frame,
  holder: Shape,
  edit too_fine: List<Source>,
) -> List<Layer> {
  var layers = List<Layer>()
  for (shape, inner_frame) in take pieces_of(charge.outline, frame) {
    coloring: Fill = match charge.coloring {
      :own(field) => {
        inner_holder = holder_on(charge.outline, shape, holder)
        :cover(lay_out(field, inner_frame, inner_holder, edit too_fine))
      }
      :counterchanged(exchange) => :exchange(exchange)
    }

    layers.push(Layer { shape, fill: coloring, role: :charge, is_ruled: charge.is_ruled() })
  }

  layers
}

// Returns the holder for a charge's own field. A figure is one, while a band runs on past the edge
// of whatever holds it.
pub fn holder_on(outline: Outline, shape: Shape, outer_holder: Shape) -> read Shape {
  if outline is :band(_, _, _) { outer_holder } else { shape }
}

// Returns the shape at each of a charge's places, with the frame for whatever is drawn on it.
pub fn pieces_of(outline: Outline, frame: Frame) -> List<(Shape, Frame)> {
  match outline {
    :band(band, line, size) => [(band.shape(line, size, frame), band.inner_frame(size, frame))]
    :figure(figure, x, y, size) => [piece(figure, frame.at(x, y), size * frame.shorter_side())]
    :group(Group { figure, arrangement, max_size, .. }) => {
      // Figures with no size aren't drawn, and get a note like any others that are lost.
      Arrangement { places, size } =
        arrangement else return List.filled(outline.place_count(), piece(figure, frame.center, 0.0))
      var height = size * frame.width
      if max_size is some(ceiling) { height = min(height, ceiling * frame.shorter_side()) }
      places.map(place => piece(figure, frame.at_offset(place), height))
    }
  }
}

fn piece(figure: Figure, center: Vector, height: F64) -> (Shape, Frame) {
  frame = figure.frame(center, height)
  (figure.shape(frame), frame)
}

fn fill(take cut: Cut, parts: [Design], is_ruled: Bool) -> Design {
  match take cut {
    :part(at) => parts[at]
    :split(shape, inside, outside) => :layered(fill(outside, parts, is_ruled), [
      Layer { shape, fill: :cover(fill(inside, parts, is_ruled)), role: :part, is_ruled },
    ])
  }
}
