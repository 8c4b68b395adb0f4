// What the claims mean by the edges that end an area, whatever colors meet there: those of
// counterchanges, and those that are ruled.
import ./design { Design, Layer, color_after }
import ./mask { Mask }
import ./pixel { Pixel }

// Whether a counterchange's edge passes between two pixels of the shield, and is seen at the first.
pub spec fn is_exchange_edge(design: Design, shield: Mask, pixel: Pixel, other: Pixel) -> Bool {
  pixel.is_in(shield) and other.is_in(shield) and exchange_ends(design, pixel, other)
}

// Whether a ruled line passes between two pixels of the shield, and is seen at the first.
pub spec fn is_ruled_off(design: Design, shield: Mask, pixel: Pixel, other: Pixel) -> Bool {
  pixel.is_in(shield)
    and other.is_in(shield)
    and (rules_off(design, pixel, other)
      or encloses(design, pixel, other, pixel)
      or encloses(design, other, pixel, pixel))
}

// Whether a counterchange is seen to change one pixel's color, and stops short of the other pixel.
pub spec fn exchange_ends(design: Design, pixel: Pixel, other: Pixel) -> Bool {
  :layered(ground, layers) = design else return false
  color = ground.color_at(pixel.x, pixel.y)
  exchange_ends_after(layers, layers.size, color, exchange_ends(ground, pixel, other), pixel, other)
}

pub spec fn exchange_ends_after(
  layers: [Layer],
  count: Int,
  ground: Int,
  in_ground: Bool,
  pixel: Pixel,
  other: Pixel,
) -> Bool {
  if not (0 < count <= layers.size) { return in_ground }
  beneath = exchange_ends_after(layers, count - 1, ground, in_ground, pixel, other)
  layer = layers[count - 1]
  if not layer.shape.covers(pixel.x, pixel.y) { return beneath }
  match layer.fill {
    :cover(above) => exchange_ends(above, pixel, other)
    :exchange(exchange) => beneath
      or (exchange.changes(color_after(layers, count - 1, ground, pixel.x, pixel.y))
        and not layer.shape.covers(other.x, other.y))
  }
}

// Whether a ruled division is seen at one pixel, and has the other in a different part. A charge
// may hide the other.
pub spec fn rules_off(design: Design, pixel: Pixel, other: Pixel) -> Bool {
  claim if result { pixel != other }

  :layered(ground, layers) = design else return false
  rules_off_after(layers, layers.size, rules_off(ground, pixel, other), pixel, other)
}

pub spec fn rules_off_after(
  layers: [Layer],
  count: Int,
  in_ground: Bool,
  pixel: Pixel,
  other: Pixel,
) -> Bool {
  claim if result { in_ground or pixel != other }

  if not (0 < count <= layers.size) { return in_ground }
  beneath = rules_off_after(layers, count - 1, in_ground, pixel, other)
  layer = layers[count - 1]
  :cover(above) = layer.fill else return beneath
  match (layer.shape.covers(pixel.x, pixel.y), layer.shape.covers(other.x, other.y)) {
    (true, true) => rules_off(above, pixel, other)
    (false, false) => beneath
    (false, true) if layer.role is :charge => beneath
    else => layer.is_ruled and layer.role is :part
  }
}

// Whether a ruled charge has `inner`, and its own edge passes between that and `outer`, which
// needn't be in its field. No later charge may hide `seen`, which is one of the two.
pub spec fn encloses(design: Design, inner: Pixel, outer: Pixel, seen: Pixel) -> Bool {
  claim if result { inner != outer }

  :layered(ground, layers) = design else return false
  encloses_after(layers, layers.size, encloses(ground, inner, outer, seen), inner, outer, seen)
}

pub spec fn encloses_after(
  layers: [Layer],
  count: Int,
  in_ground: Bool,
  inner: Pixel,
  outer: Pixel,
  seen: Pixel,
) -> Bool {
  claim if result { in_ground or inner != outer }

  if not (0 < count <= layers.size) { return in_ground }
  beneath = encloses_after(layers, count - 1, in_ground, inner, outer, seen)
  layer = layers[count - 1]
  :cover(above) = layer.fill else return beneath
  has_inner = layer.shape.covers(inner.x, inner.y)
  hides = if layer.role is :charge { layer.shape.covers(seen.x, seen.y) } else { has_inner }
  (beneath and not hides)
    or (has_inner and encloses(above, inner, outer, seen))
    or (has_inner
      and layer.is_ruled
      and layer.role is :charge
      and not layer.shape.covers(outer.x, outer.y))
}
