// Terms for the proof that ruling from the top down finds just the edges that are seen.
part of ruling

spec fn Lines.builds_on(self, earlier: Lines) -> Bool {
  @thickness == earlier.thickness and every a: Pixel, b: Pixel {
    if earlier.divides(a, b) { @divides(a, b) }
  }
}

spec fn are_nested(seen: Mask, field: Mask) -> Bool {
  field.ends_at_its_width() and every pixel: Pixel {
    if pixel.is_in(seen) { pixel.is_in(field) }
  }
}

// Whether these are some of the design's lines, with room for the rest.
spec fn Lines.are_begun(self, design: Design, shield: Mask) -> Bool {
  @thickness > 0
    and @ruled.top == 0
    and @ruled.bottom == shield.bottom
    and @keep_to_edges(design, shield)
}
