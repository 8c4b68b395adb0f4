// Finds the room that each group stands in, and gives the group its places and its size.
import ./arms { Arrangement, Charge, DividedField, Field, Group }
import ./division { Cut, divide, part_frame }
import ./geometry { Frame, shield_outline }
import ./layout { holder_on, pieces_of }
import ./room { Room }
import ./shape { Shape }
import ./spread { Circles }

// The least change to a room can move a figure to another stretch. So groups are always arranged on
// a model of this width, whose height needs no rounding, and then come out alike in every picture.
pub const model_width = 30_000

const size_per_diameter = 0.75

// No figure reaches further from its center than an escutcheon's corners, which are this many times
// its size away. That's just inside its circle.
const figure_reach = 0.651

const corner_rounding = 0.02  // Rounding can't bring two outlines this many pixels closer.

// A picture isn't quite a scaled model, since its height is rounded and its curves are coarser. So
// once the groups are placed on the model, they're fitted to the rooms that they have in the
// picture.
type Step = place | fit

pub fn arrange_groups(take field: Field, model: Frame, picture: Frame) -> Field {
  if not field.has_group() { return field }
  for (step, frame) in [(Step.place, model), (Step.fit, picture)] {
    shield: Shape = :rings([shield_outline(frame)])
    arrange_field(edit field, frame, shield, Room.of(shield), step)
  }

  field
}

// `whole` is the shape that the field really has. The frame and the holder are as for lay_out.
fn arrange_field(edit field: Field, frame: Frame, holder: Shape, whole: Room, step: Step) {
  match edit field {
    :plain(_, _) => {}
    :divided(DividedField { division, line, parts, .. }) => {
      cut = divide(division, line, frame, holder).cut
      for at, edit part in parts {
        if not part.has_group() { continue }
        room = part_of(copy whole, cut, at)
        arrange_field(edit part, part_frame(division, at, frame), holder, room, step)
      }
    }
    :charged(ground, charges) => {
      if ground.has_group() { arrange_field(edit ground, frame, holder, whole, step) }
      arrange_among(edit charges, frame, whole, step)
      for edit charge in charges { arrange_on(edit charge, frame, holder, whole, step) }
    }
  }
}

fn part_of(take room: Room, cut: Cut, part: Size) -> Room {
  :split(shape, inside, outside) = cut else return room
  if inside.has(part) { return part_of(room.within(shape), inside, part) }
  room.take_out([shape])
  part_of(room, outside, part)
}

// Arranges the groups among one field's charges. Each avoids those before it, and every chief.
fn arrange_among(edit charges: [Charge], frame: Frame, whole: Room, step: Step) {
  last_group = charges.find_last_where(charge => charge.outline is :group(_)) else return
  var room = copy whole
  var obstacles = charges.filter(is_chief).flat_map(chief => shapes_of(chief, frame))
  for at, edit charge in charges[..last_group + 1] {
    if edit charge.outline is :group(group) {
      room.take_out(obstacles)
      obstacles.clear()
      match step {
        :place => group.arrangement = arrangement_in(room, group, frame)
        :fit => if edit group.arrangement is some(placed) {
          shrink_to_fit(edit placed, room, frame)
        }
      }
    }

    if at < last_group and not is_chief(charge) { obstacles.append(shapes_of(charge, frame)) }
  }
}

fn is_chief(charge: Charge) -> Bool { charge.outline is :band(:chief, _, _) }

fn shapes_of(charge: Charge, frame: Frame) -> List<Shape> {
  pieces_of(charge.outline, frame).map(((shape, _)) => shape)
}

// Arranges the groups in a charge's own field. A group's figures are alike, and nothing cuts any of
// them off, so the first can stand for all.
fn arrange_on(edit charge: Charge, frame: Frame, holder: Shape, whole: Room, step: Step) {
  if edit charge.coloring is :own(field) and field.has_group() {
    (shape, inner_frame) = pieces_of(charge.outline, frame)[0]
    inner_holder = holder_on(charge.outline, shape, holder)
    arrange_field(edit field, inner_frame, inner_holder, whole.within(shape), step)
  }
}

fn arrangement_in(room: Room, group: Group, frame: Frame) -> Arrangement? {
  circles = try Circles.in_rows(group.rows, room)
  Arrangement {
    places: circles.centers.map(center => frame.offset_of(center)),
    size: size_per_diameter * 2.0 * circles.radius / frame.width,
  }
}

// The figures can't overlap each other, since their places are at least as far apart as on the
// model, for their size.
fn shrink_to_fit(edit arrangement: Arrangement, room: Room, frame: Frame) {
  centers = arrangement.places.map(place => frame.at_offset(place))
  needed = figure_reach * arrangement.size * frame.width + corner_rounding
  found = room.clearance(centers, needed)
  if found <= corner_rounding {
    arrangement.size = 0.0
  } else if found < needed {
    arrangement.size = (found - corner_rounding) / (figure_reach * frame.width)
  }
}
