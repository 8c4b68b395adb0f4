// Finds the lines that ruled divisions have between their parts. The colors play no part in that.
import ./design { Design }
import ./erosion { erode }
import ./mask { Mask }
import ./seams { Seams }

// A picture's outlines, apart from what its colors decide. `ruled` has the pixels of the ruled
// lines, and may have some of the rim's.
pub data Lines { thickness: Size, ruled: Mask, seams: Seams }

pub fn Lines.unruled(width: Size, thickness: Size) -> Lines {
  Lines { thickness, ruled: Mask.empty(width, 0, 0), seams: Seams.empty(width) }
}

pub fn Lines.of(design: Design, shield: Mask, thickness: Size) -> Lines {
  if thickness == 0 or not design.is_ruled() { return Lines.unruled(shield.width, thickness) }
  var lines = Lines {
    thickness,
    ruled: Mask.empty(shield.width, 0, shield.bottom),
    seams: Seams.empty(shield.width, shield.bottom),
  }

  lines.rule(design, shield, shield, shield)
  lines
}

// `field` is the shape that the design really has, and `seen` is as much of that as no charge
// hides. It works from the top layer down.
fn Lines.rule(edit self, design: Design, shield: Mask, take field: Mask, take seen: Mask) {
  :layered(ground, layers) = design else return
  if not design.is_ruled() { return }
  field = field.trimmed()
  seen = seen.with_rows(field.top, field.bottom)
  for layer in reverse layers {
    :cover(above) = layer.fill else continue
    inside = layer.shape.mask(field)
    var seen_inside = copy inside
    seen_inside.intersect(seen)
    seen.remove(inside)
    if layer.role is not :charge { field.remove(inside) }
    if layer.role is :ruled_part {
      @rule_side(seen_inside, field, shield)
      @rule_side(seen, inside, shield)
    }

    @rule(above, shield, inside, seen_inside)
  }

  @rule(ground, shield, field, seen)
}

// Adds the half of a line that lies on what's seen of one part, along its edge with another.
fn Lines.rule_side(edit self, seen: Mask, other: Mask, shield: Mask) {
  var clear = shield.with_rows(max(seen.top - @thickness, 0), seen.bottom + @thickness)
  clear.remove(other)
  erode(edit clear, @thickness + 1)

  var edge = copy seen
  edge.remove(clear)
  @ruled.add(edge)
  @seams.add(seen, other)
  @seams.add(other, seen)
}
