// Replaces a canvas's colors with patterns, and draws the outlines.
import ./area { Area, has_mark, unmarked_areas }
import ./canvas { Canvas }
import ./erosion { erode, has_square }
import ./mask { Mask }
import ./pattern { Pattern }
import ./pixel { Pixel, are_joined }
import ./seams { Seams }

// An area shows the pattern if a square of side `room_needed` fits in it, clear of the outlines.
pub data Hatching { pattern: Pattern, room_needed: Size }

// What parts a picture's areas, besides their colors. `thickness` is that of every outline, `ruled`
// has the ink of the ruled lines, and the seams are theirs and the counterchanges'.
pub data Borders { thickness: Size, ruled: Mask, seams: Seams }

// `small_areas` has a list for each color, of the areas that don't show its pattern.
pub data Engraving { ink: Mask, small_areas: List<List<Area>> }

// Whether a pixel has this color, and isn't on the rim, a line between colors or a ruled line.
pub spec fn is_clear(canvas: Canvas, color: Int, x: Int, y: Int, borders: Borders) -> Bool {
  opaque

  claim if result { canvas.color_at(x, y) == color and color >= 0 }

  0 <= color < canvas.planes.size
    and has_square(canvas.planes[color], x, y, borders.thickness + 1)
    and has_square(canvas.shield, x, y, 2 * borders.thickness + 1)
    and not borders.ruled.covers(x, y)
}

// A pixel that's clear of the outlines has its color's pattern, as that's laid from the picture's
// corner. The rest of the shield is ink, and nothing outside it is.
pub spec fn is_hatched(ink: Mask, canvas: Canvas, hatchings: [Hatching], borders: Borders) -> Bool {
  every x in 0..ink.width, y in 0..ink.bottom {
    ink.covers(x, y)
      == (canvas.shield.covers(x, y) and every color in 0..hatchings.size {
        if is_clear(canvas, color, x, y, borders) { hatchings[color].pattern.covers(x, y) }
      })
  }
}

// Whether the square around this pixel is all of one color, clear of the outlines, and uncut by
// seams.
pub spec fn has_room(
  canvas: Canvas,
  color: Int,
  center: Pixel,
  side: Int,
  borders: Borders,
) -> Bool {
  opaque

  claim if result and side > 0 { is_clear(canvas, color, center.x, center.y, borders) }

  (left, top) = (center.x - side / 2, center.y - side / 2)
  every y in top..top + side, x in left..left + side {
    is_clear(canvas, color, x, y, borders)
      and (x == left or not borders.seams.left.covers(x, y))
      and (y == top or not borders.seams.above.covers(x, y))
  }
}

// Whether this pixel is in an area of this color that has no room for the square, and isn't a tip.
pub spec fn needs_note(
  canvas: Canvas,
  color: Int,
  pixel: Pixel,
  side: Int,
  borders: Borders,
) -> Bool {
  opaque

  plane = canvas.planes.get(color) else return false
  pixel.is_in(plane) and not pixel.is_tip(plane, borders.seams) and not any center: Pixel {
    are_joined(plane, borders.seams, pixel, center)
      and has_room(canvas, color, center, side, borders)
  }
}

// Whether the list has every area of this color that needs a note, and nothing else.
pub spec fn are_small_areas(
  areas: [Area],
  canvas: Canvas,
  color: Int,
  side: Int,
  borders: Borders,
) -> Bool {
  plane = canvas.planes.get(color) else return false
  (every pixel: Pixel {
    if needs_note(canvas, color, pixel, side, borders) {
      any area in areas { area.is_around(plane, borders.seams, pixel) }
    }
  })
    and every area in areas {
      any pixel: Pixel {
        area.is_around(plane, borders.seams, pixel)
          and needs_note(canvas, color, pixel, side, borders)
      }
    }
}

// The shield starts out all black, and each pattern's white is cut
// out of the inside of its color's areas. What's left uncut is the outlines.
pub fn engrave(canvas: Canvas, hatchings: [Hatching], borders: Borders) -> Engraving {
  require hatchings.size == canvas.planes.size
  claim result.ink.has_bounds_of(canvas.shield)
  claim is_hatched(result.ink, canvas, hatchings, borders)
  claim result.small_areas.size == hatchings.size and every color, areas in result.small_areas {
    are_small_areas(areas, canvas, color, hatchings[color].room_needed, borders)
  }

  var ink = copy canvas.shield, inside_rim = copy canvas.shield, small_areas = List<List<Area>>()
  erode(edit inside_rim, 2 * borders.thickness + 1)
  for color, plane in canvas.planes {
    invariant is_hatched(ink, canvas, hatchings[..color], borders)

    // Each of two neighbors gives up half of the line between them.
    var interior = copy plane
    erode(edit interior, borders.thickness + 1)
    interior.intersect(inside_rim)
    interior.remove(borders.ruled)
    cut_pattern(edit ink, interior, hatchings[color].pattern)
    small_areas.push(
      find_small_areas(canvas, color, interior, hatchings[color].room_needed, borders)
    )
  }

  Engraving { ink, small_areas }
}

fn find_small_areas(
  canvas: Canvas,
  color: Size,
  take interior: Mask,
  side: Size,
  borders: Borders,
) -> List<Area> {
  require side > 0
  proved require every x: Int, y: Int {
    interior.covers(x, y) == is_clear(canvas, color, x, y, borders)
  }

  claim are_small_areas(result, canvas, color, side, borders)

  plane = canvas.planes[color]

  // A larger square is made of overlapping blocks of two by two, and any seam in it is inside one.
  if side > 1 {
    borders.seams.keep_blocks(edit interior)
    erode(edit interior, side - 1)
  }

  prove every pixel: Pixel {
    pixel.is_in(interior) == has_room(canvas, color, pixel, side, borders)
  } by {
    (left, top) = (pixel.x - side / 2, pixel.y - side / 2)
    if side > 1 {
      a_square_is_made_of_blocks(old interior, borders.seams, left, top, side)
    }
  }

  prove every pixel: Pixel {
    needs_note(canvas, color, pixel, side, borders)
      == (pixel.is_in(plane)
        and not pixel.is_tip(plane, borders.seams)
        and not has_mark(plane, borders.seams, interior, pixel))
  }

  without_tips(unmarked_areas(plane, borders.seams, interior), plane, borders.seams)
}

proof fn a_square_is_made_of_blocks(mask: Mask, seams: Seams, left: Int, top: Int, side: Int) {
  require side > 1
  claim if (every y in top + 1..top + side, x in left + 1..left + side {
    seams.has_block(mask, x, y)
  }) {
    every y in top..top + side, x in left..left + side {
      mask.covers(x, y)
        and (x == left or not seams.left.covers(x, y))
        and (y == top or not seams.above.covers(x, y))
    }
  }
}

fn without_tips(areas: [Area], plane: Mask, seams: Seams) -> List<Area> {
  claim every area in result { areas.has(area) }
  claim every area in areas {
    every pixel: Pixel {
      if area.is_around(plane, seams, pixel) { result.has(area) != pixel.is_tip(plane, seams) }
    }
  }

  areas.filter(area => not area.is_loose_tip(plane, seams))
}

fn cut_pattern(edit ink: Mask, interior: Mask, pattern: Pattern) {
  proved require interior.has_bounds_of(ink)
  claim ink.has_bounds_of(interior)
  claim every x in 0..ink.width, y in 0..ink.bottom {
    ink.covers(x, y)
      == ((old ink).covers(x, y) and (pattern.covers(x, y) or not interior.covers(x, y)))
  }

  strip = pattern.strip(ink.width)
  for y in ink.top..ink.bottom {
    invariant ink.has_bounds_of(interior)
    invariant every at in 0..ink.stride(), row in ink.top..ink.bottom {
      was = (old ink).word(at, row)
      ink.word(at, row)
        == if row < y {
          was & (strip.word(at, row % pattern.height) | ~interior.word(at, row))
        } else {
          was
        }
    }

    open = interior.row(y)
    hatching = strip.row(y % pattern.height)
    for at, edit word in ink.row(y) { word &= hatching[at] | ~open[at] }
  }
}
