// A coat of arms as the researcher describes it, with no size.
import ./band { Band }
import ./design { Exchange, Source }
import ./figure { Figure }
import ./geometry { Vector }
import ./line { Course, Line }

// A field names a color by its position in `colors`, which has just those that these arms use.
pub data Arms { name: Text, colors: List<Text>, field: Field }

pub type Field =
  | plain(color: Size, source: Source)
  | divided(DividedField)
  | charged(ground: Field, charges: List<Charge>)

pub data DividedField {
  division: Division,
  line: Line,
  is_ruled: Bool,
  parts: List<Field>,
  source: Source,
}

pub type Division =
  | halves(Course)
  | per_chevron
  | stripes(course: Course, count: Int)
  | checks(columns: Int, rows: Int)
  | quarterly    // Its four parts are in reading order.
  | per_saltire  // So are these: top, left, right and bottom.

// Something that lies on a field, and on the charges before it.
pub data Charge { outline: Outline, coloring: Coloring }

pub type Coloring = own(Field) | counterchanged(Exchange)

// Sizes and places are fractions of the frame.
pub type Outline =
  | band(band: Band, line: Line, size: F64)
  | figure(figure: Figure, x: F64, y: F64, size: F64)
  | group(Group)

// Figures that find their own places. It has no arrangement until it's been given one, or if it has
// no room.
pub data Group {
  figure: Figure,
  rows: List<Size>,  // how many are in each, from the top
  max_size: F64?,
  arrangement: Arrangement? = none,
}

// The places are measured from the frame's center. They and the size are fractions of its width,
// since a chief with no height still has room in its teeth.
pub data Arrangement { places: List<Vector>, size: F64 }

// An escutcheon is a shield in its own right, so it has an outline whatever colors meet there.
pub fn Charge.is_ruled(self) -> Bool {
  @coloring is :own(_)
    and @outline is :figure(:escutcheon, _, _, _) | :group(Group { figure: :escutcheon, .. })
}

pub fn Outline.place_count(self) -> Int {
  if self is :group(group) { group.rows.sum() } else { 1 }
}

// Returns the colors that can appear in this field.
pub fn Field.colors(self) -> Set<Size> {
  match self {
    :plain(color, _) => Set.of([color])
    :divided(divided) => Set.of(divided.parts.flat_map(part => part.colors().keys()))
    :charged(ground, charges) => {
      var colors = ground.colors()
      for charge in charges { colors.add_all(charge.coloring.colors()) }
      colors
    }
  }
}

pub fn Coloring.colors(self) -> Set<Size> {
  match self {
    :own(field) => field.colors()
    :counterchanged(exchange) => Set.of([exchange.first, exchange.second])
  }
}

// Whether there's a group anywhere in this field.
pub fn Field.has_group(self) -> Bool {
  match self {
    :plain(_, _) => false
    :divided(divided) => divided.parts.any(part => part.has_group())
    :charged(ground, charges) => ground.has_group() or charges.any(charge => {
      charge.outline is :group(_) or (charge.coloring is :own(field) and field.has_group())
    })
  }
}
