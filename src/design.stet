// A coat of arms as it's laid out at one size. Divisions, bands and figures are all just layers
// here.
import scan { Position }
import ./canvas { partner }
import ./mask { Mask }
import ./shape { Shape }

pub type Design =
  | plain(color: Size, source: Source)
  | layered(ground: Design, layers: List<Layer>)  // The last layer is on top.

// A ruled layer has a line along its edge, whatever colors meet there.
pub data Layer { shape: Shape, fill: Fill, role: Role = :charge, is_ruled: Bool = false }

// A charge lies over what's beneath it, while a part of a division cuts that off at its edge.
pub type Role = charge | part

pub type Fill = cover(Design) | exchange(Exchange)

pub data Exchange { first: Size, second: Size, source: Source }

// The word in the arms that asked for a color, an exchange or a division.
pub data Source { word: Text, position: Position }

// The color that a painter would give this pixel, who worked from the ground up.
pub spec fn Design.color_at(self, x: Int, y: Int) -> Int {
  match self {
    :plain(color, _) => color
    :layered(ground, layers) => color_after(layers, layers.size, ground.color_at(x, y), x, y)
  }
}

// A pixel's color once the first `count` layers are on the ground.
pub spec fn color_after(layers: [Layer], count: Int, ground: Int, x: Int, y: Int) -> Int {
  if not (0 < count <= layers.size) { return ground }
  beneath = color_after(layers, count - 1, ground, x, y)
  if not layers[count - 1].shape.covers(x, y) { return beneath }
  match layers[count - 1].fill {
    :cover(design) => design.color_at(x, y)
    :exchange(exchange) => partner(beneath, exchange.first, exchange.second)
  }
}

pub spec fn Design.has_part(self, part: Source) -> Bool {
  match self {
    :plain(_, source) => source == part
    :layered(ground, layers) => ground.has_part(part) or has_part_among(layers, layers.size, part)
  }
}

pub spec fn has_part_among(layers: [Layer], count: Int, part: Source) -> Bool {
  if not (0 < count <= layers.size) { return false }
  has_part_among(layers, count - 1, part) or match layers[count - 1].fill {
    :cover(design) => design.has_part(part)
    :exchange(exchange) => exchange.source == part
  }
}

// Whether this part colors the pixel, or changes its color, and nothing later covers it.
pub spec fn Design.shows(self, part: Source, x: Int, y: Int) -> Bool {
  match self {
    :plain(_, source) => source == part
    :layered(ground, layers) =>
      shows_after(layers, layers.size, ground.color_at(x, y), ground.shows(part, x, y), part, x, y)
  }
}

pub spec fn shows_after(
  layers: [Layer],
  count: Int,
  ground: Int,
  in_ground: Bool,
  part: Source,
  x: Int,
  y: Int,
) -> Bool {
  if not (0 < count <= layers.size) { return in_ground }
  beneath = shows_after(layers, count - 1, ground, in_ground, part, x, y)
  if not layers[count - 1].shape.covers(x, y) { return beneath }
  match layers[count - 1].fill {
    :cover(design) => design.shows(part, x, y)
    :exchange(exchange) => beneath
      or (exchange.source == part
        and exchange.changes(color_after(layers, count - 1, ground, x, y)))
  }
}

pub spec fn Exchange.changes(self, color: Int) -> Bool { color == @first or color == @second }

pub spec fn Design.shows_in(self, region: Mask, part: Source) -> Bool {
  any x: Int, y: Int { region.covers(x, y) and @shows(part, x, y) }
}
