// Replaces a canvas's colors with patterns, and draws the outlines.
import ./area { Area, unmarked_areas }
import ./canvas { Canvas }
import ./erosion { erode }
import ./mask { Mask }
import ./pattern { Pattern }

// An area shows the pattern if a square of side `room_needed` fits in it, clear of the outlines.
pub data Hatching { pattern: Pattern, room_needed: Size }

// `small_areas` has a list for each color, of the areas that don't show its pattern.
pub data Engraving { ink: Mask, small_areas: List<List<Area>> }

// The shield starts out all black, and each pattern's white is cut
// out of the inside of its color's areas. What's left uncut is the outlines, `line` pixels wide.
pub fn engrave(canvas: Canvas, hatchings: [Hatching], line: Size) -> Engraving {
  require hatchings.size == canvas.planes.size

  var ink = copy canvas.shield, inside_rim = copy canvas.shield, small_areas = List<List<Area>>()
  erode(edit inside_rim, 2 * line + 1)
  for color, plane in canvas.planes {
    // Each of two neighbors gives up half of the line between them.
    var interior = copy plane
    erode(edit interior, line + 1)
    interior.intersect(inside_rim)
    cut_pattern(edit ink, interior, hatchings[color].pattern)

    erode(edit interior, hatchings[color].room_needed)
    small_areas.push(unmarked_areas(plane, interior).filter(area => not area.is_loose_tip(plane)))
  }

  Engraving { ink, small_areas }
}

fn cut_pattern(edit ink: Mask, interior: Mask, pattern: Pattern) {
  strip = pattern.strip(ink.width)
  for y in ink.top..ink.bottom {
    open = interior.row(y)
    hatching = strip.row(y % pattern.height)
    for at, edit word in ink.row(y) { word &= hatching[at] | ~open[at] }
  }
}
