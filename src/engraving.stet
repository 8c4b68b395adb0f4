// Replaces a canvas's colors with patterns, and draws the outlines.
import ./area { Area, unmarked_areas }
import ./canvas { Canvas }
import ./erosion { erode, has_square }
import ./mask { Mask }
import ./pattern { Pattern }

// An area shows the pattern if a square of side `room_needed` fits in it, clear of the outlines.
pub data Hatching { pattern: Pattern, room_needed: Size }

// `small_areas` has a list for each color, of the areas that don't show its pattern.
pub data Engraving { ink: Mask, small_areas: List<List<Area>> }

// Whether a pixel has this color, and is on neither the rim nor a line between two colors.
pub spec fn is_clear(canvas: Canvas, color: Int, x: Int, y: Int, line: Size) -> Bool {
  opaque

  claim if result { canvas.color_at(x, y) == color and color >= 0 }

  0 <= color < canvas.planes.size
    and has_square(canvas.planes[color], x, y, line + 1)
    and has_square(canvas.shield, x, y, 2 * line + 1)
}

// A pixel that's clear of the outlines has its color's pattern, as that's laid from the picture's
// corner. The rest of the shield is ink, and nothing outside it is.
pub spec fn is_hatched(ink: Mask, canvas: Canvas, hatchings: [Hatching], line: Size) -> Bool {
  every x in 0..ink.width, y in 0..ink.bottom {
    ink.covers(x, y)
      == (canvas.shield.covers(x, y) and every color in 0..hatchings.size {
        if is_clear(canvas, color, x, y, line) { hatchings[color].pattern.covers(x, y) }
      })
  }
}

// The shield starts out all black, and each pattern's white is cut
// out of the inside of its color's areas. What's left uncut is the outlines, `line` pixels wide.
pub fn engrave(canvas: Canvas, hatchings: [Hatching], line: Size) -> Engraving {
  require hatchings.size == canvas.planes.size
  claim result.ink.has_bounds_of(canvas.shield)
  claim is_hatched(result.ink, canvas, hatchings, line)

  var ink = copy canvas.shield, inside_rim = copy canvas.shield, small_areas = List<List<Area>>()
  erode(edit inside_rim, 2 * line + 1)
  for color, plane in canvas.planes {
    invariant ink.has_bounds_of(canvas.shield)
    invariant is_hatched(ink, canvas, hatchings[..color], line)

    // Each of two neighbors gives up half of the line between them.
    var interior = copy plane
    erode(edit interior, line + 1)
    interior.intersect(inside_rim)
    prove every x: Int, y: Int { interior.covers(x, y) == is_clear(canvas, color, x, y, line) }
    cut_pattern(edit ink, interior, hatchings[color].pattern)

    erode(edit interior, hatchings[color].room_needed)
    prove every x: Int, y: Int {
      if interior.covers(x, y) { is_clear(canvas, color, x, y, line) and plane.covers(x, y) }
    }

    small_areas.push(unmarked_areas(plane, interior).filter(area => not area.is_loose_tip(plane)))
  }

  Engraving { ink, small_areas }
}

fn cut_pattern(edit ink: Mask, interior: Mask, pattern: Pattern) {
  proved require interior.has_bounds_of(ink)
  claim ink.has_bounds_of(interior)
  claim every x in 0..ink.width, y in 0..ink.bottom {
    ink.covers(x, y)
      == ((old ink).covers(x, y) and (pattern.covers(x, y) or not interior.covers(x, y)))
  }

  strip = pattern.strip(ink.width)
  for y in ink.top..ink.bottom {
    invariant ink.has_bounds_of(interior)
    invariant every at in 0..ink.stride(), row in ink.top..ink.bottom {
      was = (old ink).word(at, row)
      ink.word(at, row)
        == if row < y {
          was & (strip.word(at, row % pattern.height) | ~interior.word(at, row))
        } else {
          was
        }
    }

    open = interior.row(y)
    hatching = strip.row(y % pattern.height)
    for at, edit word in ink.row(y) { word &= hatching[at] | ~open[at] }
  }
}
