// Terms for the proof that ruling from the top down finds just the edges that are seen.
part of ruling

spec fn Ruling.builds_on(self, earlier: Ruling) -> Bool {
  @thickness == earlier.thickness and every a: Pixel, b: Pixel {
    if earlier.divides(a, b) { @divides(a, b) }
  }
}

spec fn is_inside(mask: Mask, shield: Mask) -> Bool {
  mask.width == shield.width and shield.ends_at_its_width() and every x: Int, y: Int {
    if mask.covers(x, y) { shield.covers(x, y) }
  }
}

spec fn are_across(a: Pixel, b: Pixel, first: Mask, second: Mask) -> Bool {
  (a.is_in(first) and b.is_in(second)) or (a.is_in(second) and b.is_in(first))
}

spec fn are_astride(a: Pixel, b: Pixel, shape: Shape, inside: Mask, shield: Mask) -> Bool {
  (a.is_in(inside) and b.is_in(shield) and not shape.covers(b.x, b.y))
    or (b.is_in(inside) and a.is_in(shield) and not shape.covers(a.x, a.y))
}

// Whether a design that fills this field has a ruled edge between the pixels, and `a` is seen.
spec fn has_edge(
  design: Design,
  shield: Mask,
  field: Mask,
  seen: Mask,
  a: Pixel,
  b: Pixel,
) -> Bool {
  a.is_in(seen)
    and ((a.is_in(field) and b.is_in(field) and rules_off(design, a, b))
      or (a.is_in(field) and b.is_in(shield) and encloses(design, a, b, a))
      or (b.is_in(field) and encloses(design, b, a, a)))
}

// The same, of the ground and the first `count` layers.
spec fn has_edge_after(
  ground: Design,
  layers: [design.Layer],
  count: Int,
  shield: Mask,
  field: Mask,
  seen: Mask,
  a: Pixel,
  b: Pixel,
) -> Bool {
  a.is_in(seen)
    and ((a.is_in(field)
        and b.is_in(field)
        and rules_off_after(layers, count, rules_off(ground, a, b), a, b))
      or (a.is_in(field)
        and b.is_in(shield)
        and encloses_after(layers, count, encloses(ground, a, b, a), a, b, a))
      or (b.is_in(field) and encloses_after(layers, count, encloses(ground, b, a, a), b, a, a)))
}

// The same, of the edges around one layer and on it.
spec fn layer_has_edge(
  layer: Layer,
  shield: Mask,
  field: Mask,
  seen: Mask,
  a: Pixel,
  b: Pixel,
) -> Bool {
  :cover(design) = layer.fill else return false
  (covers_a, covers_b) = (layer.shape.covers(a.x, a.y), layer.shape.covers(b.x, b.y))
  (has_a, has_b) = (covers_a and a.is_in(field), covers_b and b.is_in(field))
  a.is_in(seen)
    and ((has_a and has_b and rules_off(design, a, b))
      or (has_a and b.is_in(shield) and encloses(design, a, b, a))
      or (has_b and encloses(design, b, a, a))
      or layer.is_ruled and match layer.role {
        :part => a.is_in(field) and b.is_in(field) and covers_a != covers_b
        :charge => (has_a and b.is_in(shield) and not covers_b) or (has_b and not covers_a)
      })
}

// Whether these are some of the design's lines, with room for the rest.
spec fn Ruling.is_begun(self, design: Design, shield: Mask) -> Bool {
  @thickness > 0
    and @ink.top == 0
    and @ink.bottom == shield.bottom
    and @keeps_to_edges(design, shield)
}
