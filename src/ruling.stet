// Finds the lines that ruled divisions have between their parts, and ruled charges have around
// them. The colors play no part in that.
part proofs/ruling

import ./design { Design, Layer }
import ./edges { encloses, encloses_after, is_ruled_off, rules_off, rules_off_after }
import ./erosion { erode, has_square }
import ./mask { Mask }
import ./pixel { Pixel }
import ./seams { Seams }
import ./shape { Shape }

// A picture's ruled lines. `ink` has their pixels, and may have some of the rim's.
pub data Ruling { thickness: Size, ink: Mask, seams: Seams }

// Whether the other pixel is near enough that this one would be outline, if their colors differed.
pub spec fn is_near(pixel: Pixel, other: Pixel, thickness: Size) -> Bool {
  -(thickness / 2) <= other.x - pixel.x <= (thickness + 1) / 2
    and -(thickness / 2) <= other.y - pixel.y <= (thickness + 1) / 2
}

// Whether it has the ink and the seams of every ruled edge, wherever no charge hides that.
pub spec fn Ruling.is_unbroken(self, design: Design, shield: Mask) -> Bool {
  @thickness == 0 or every pixel: Pixel, other: Pixel {
    if is_ruled_off(design, shield, pixel, other) { @divides(pixel, other) }
  }
}

// Whether it has no other ink inside the rim, and no other seams.
pub spec fn Ruling.keeps_to_edges(self, design: Design, shield: Mask) -> Bool {
  (every pixel: Pixel {
    if pixel.is_in(@ink) and has_square(shield, pixel.x, pixel.y, @thickness + 1) {
      any other: Pixel {
        is_near(pixel, other, @thickness) and is_ruled_off(design, shield, pixel, other)
      }
    }
  })
    and every a: Pixel, b: Pixel {
      if a.is_beside(b) and a.is_parted_from(b, @seams) {
        @thickness > 0
          and (is_ruled_off(design, shield, a, b) or is_ruled_off(design, shield, b, a))
      }
    }
}

spec fn Ruling.divides(self, pixel: Pixel, other: Pixel) -> Bool {
  (pixel.is_in(@ink) or not is_near(pixel, other, @thickness))
    and (pixel.is_parted_from(other, @seams) or not pixel.is_beside(other))
}

pub fn Ruling.of(design: Design, shield: Mask, thickness: Size) -> Ruling {
  proved require shield.ends_at_its_width()
  claim result.thickness == thickness
  claim result.is_unbroken(design, shield) and result.keeps_to_edges(design, shield)

  var ruling = Ruling {
    thickness,
    ink: Mask.empty(shield.width, 0, 0),
    seams: Seams.empty(shield.width),
  }

  if thickness > 0 and has_ruled_layer(design) {
    ruling.ink = Mask.empty(shield.width, 0, shield.bottom)
    ruling.rule(design, shield, shield, shield, proof_only(design))
  }

  ruling
}

// Whether there's a ruled division or charge anywhere in this design.
fn has_ruled_layer(design: Design) -> Bool {
  claim result or every pixel: Pixel, other: Pixel { not rules_off(design, pixel, other) }
  claim result
    or every inner: Pixel, outer: Pixel, seen: Pixel { not encloses(design, inner, outer, seen) }

  :layered(ground, layers) = design else return false
  for at, layer in layers {
    invariant every pixel: Pixel, other: Pixel {
      not rules_off_after(layers, at, false, pixel, other)
    }

    invariant every inner: Pixel, outer: Pixel, seen: Pixel {
      not encloses_after(layers, at, false, inner, outer, seen)
    }

    :cover(above) = layer.fill else continue
    if layer.is_ruled or has_ruled_layer(above) { return true }
  }

  has_ruled_layer(ground)
}

// `field` is the shape that the design really has. `bare` is what no charge hides, in the field and
// around it, since half of a charge's line can lie outside. It works from the top layer down.
fn Ruling.rule(
  edit self,
  design: Design,
  shield: Mask,
  take field: Mask,
  bare: Mask,
  whole: ProofOnly<Design>,
) {
  proved require @is_begun(whole, shield), is_inside(field, shield), is_inside(bare, shield)
  proved require every a: Pixel, b: Pixel {
    if has_edge(design, shield, field, bare, a, b) { is_ruled_off(whole, shield, a, b) }
  }

  claim @builds_on(old self) and @is_begun(whole, shield)
  claim every a: Pixel, b: Pixel {
    if has_edge(design, shield, old field, bare, a, b) { @divides(a, b) }
  }

  :layered(ground, layers) = design else return
  if not has_ruled_layer(design) { return }
  field = field.trimmed()
  var seen = bare.rows_near(field, @thickness)

  for at, layer in reverse layers {
    invariant is_inside(field, shield) and is_inside(seen, shield)
    invariant every a: Pixel, b: Pixel {
      if has_edge_after(ground, layers, at, shield, field, seen, a, b) {
        is_ruled_off(whole, shield, a, b)
      } else if has_edge(design, shield, old field, bare, a, b) {
        @divides(a, b)
      }
    }

    spec field_before = field
    spec seen_before = seen
    @rule_layer(layer, shield, edit field, edit seen, whole)
    prove every a: Pixel, b: Pixel {
      has_edge_after(ground, layers, at + 1, shield, field_before, seen_before, a, b)
        == (has_edge_after(ground, layers, at, shield, field, seen, a, b)
          or layer_has_edge(layer, shield, field_before, seen_before, a, b))
    }
  }

  @rule(ground, shield, field, seen, whole)
}

// Adds the lines around a layer and on it, and leaves the masks as they are beneath it.
fn Ruling.rule_layer(
  edit self,
  layer: Layer,
  shield: Mask,
  edit field: Mask,
  edit seen: Mask,
  whole: ProofOnly<Design>,
) {
  proved require @is_begun(whole, shield), is_inside(field, shield), is_inside(seen, shield)
  proved require every a: Pixel, b: Pixel {
    if layer_has_edge(layer, shield, field, seen, a, b) { is_ruled_off(whole, shield, a, b) }
  }

  claim @builds_on(old self) and @is_begun(whole, shield)
  claim every a: Pixel, b: Pixel {
    if layer_has_edge(layer, shield, old field, old seen, a, b) { @divides(a, b) }
  }

  claim every x: Int, y: Int {
    is_covered = layer.fill is :cover(_) and layer.shape.covers(x, y)
    is_part = layer.role is :part
    field.covers(x, y) == ((old field).covers(x, y) and not (is_covered and is_part))
      and seen.covers(x, y) == ((old seen).covers(x, y) and not (is_covered and not is_part))
  }

  :cover(above) = layer.fill else return
  inside = layer.shape.mask(field)
  if layer.role is :part { field.remove(inside) }
  prove every a: Pixel, b: Pixel {
    layer_has_edge(layer, shield, old field, seen, a, b)
      == (has_edge(above, shield, inside, seen, a, b)
        or a.is_in(seen) and layer.is_ruled and match layer.role {
          :part => are_across(a, b, inside, field)
          :charge => are_astride(a, b, layer.shape, inside, shield)
        })
  }

  if layer.is_ruled {
    match layer.role {
      :part => @rule_edge(inside, field, seen, shield, whole)
      :charge => @rule_around(layer.shape, inside, seen, shield, whole)
    }
  }

  @rule(above, shield, inside, seen, whole)
  if layer.role is :charge { seen.remove(layer.shape.mask(seen)) }
}

// Adds what's seen of the line along a shape's own edge. `inside` is as much as is in its field.
fn Ruling.rule_around(
  edit self,
  shape: Shape,
  inside: Mask,
  seen: Mask,
  shield: Mask,
  whole: ProofOnly<Design>,
) {
  proved require @is_begun(whole, shield), shield.ends_at_its_width()
  proved require every a: Pixel, b: Pixel {
    if a.is_in(seen) and are_astride(a, b, shape, inside, shield) {
      is_ruled_off(whole, shield, a, b)
    }
  }

  claim @builds_on(old self) and @is_begun(whole, shield)
  claim every a: Pixel, b: Pixel {
    if a.is_in(seen) and are_astride(a, b, shape, inside, shield) { @divides(a, b) }
  }

  @rule_edge(inside, shape.outside(shield.rows_near(inside, @thickness)), seen, shield, whole)
}

// Adds what's seen of the line between two masks.
fn Ruling.rule_edge(
  edit self,
  first: Mask,
  second: Mask,
  seen: Mask,
  shield: Mask,
  whole: ProofOnly<Design>,
) {
  proved require @is_begun(whole, shield)
  proved require every a: Pixel, b: Pixel {
    if a.is_in(seen) and are_across(a, b, first, second) { is_ruled_off(whole, shield, a, b) }
  }

  claim @builds_on(old self) and @is_begun(whole, shield)
  claim every a: Pixel, b: Pixel {
    if a.is_in(seen) and are_across(a, b, first, second) { @divides(a, b) }
  }

  @rule_side(part_seen(first, seen), second, shield, whole)
  @rule_side(part_seen(second, seen), first, shield, whole)
}

fn part_seen(take side: Mask, seen: Mask) -> Mask {
  side.intersect(seen)
  side
}

// Adds the half of a line that lies on what's seen of one side, along its edge with the other.
fn Ruling.rule_side(edit self, seen: Mask, other: Mask, shield: Mask, whole: ProofOnly<Design>) {
  proved require @is_begun(whole, shield)
  proved require every a: Pixel, b: Pixel {
    if a.is_in(seen) and b.is_in(other) { is_ruled_off(whole, shield, a, b) }
  }

  claim @builds_on(old self) and @is_begun(whole, shield)
  claim every a: Pixel, b: Pixel {
    if a.is_in(seen) and b.is_in(other) { @divides(a, b) }
  }

  @ink.add(pixels_near(seen, other, shield, @thickness))
  @seams.add(seen, other, shield.bottom)
}

// Returns those of the pixels that are near the other mask, or near the shield's edge.
fn pixels_near(pixels: Mask, other: Mask, shield: Mask, thickness: Size) -> Mask {
  claim every a: Pixel, b: Pixel {
    if a.is_in(pixels) and b.is_in(other) and is_near(a, b, thickness) { a.is_in(result) }
  }

  claim every a: Pixel {
    if a.is_in(result) and has_square(shield, a.x, a.y, thickness + 1) {
      a.is_in(pixels) and any b: Pixel { b.is_in(other) and is_near(a, b, thickness) }
    }
  }

  var clear = shield.rows_near(pixels, thickness)
  clear.remove(other)
  erode(edit clear, thickness + 1)

  var near = copy pixels
  near.remove(clear)
  near
}
