// Replaces a canvas's colors with patterns, and draws the outlines.
import ./canvas { Canvas }
import ./erosion { erode }
import ./mask { Mask }
import ./pattern { Pattern }

// Returns the pixels that get ink. The shield starts out all black, and each pattern's white is cut
// out of the inside of its color's areas. What's left uncut is the outlines, `line` pixels wide.
pub fn engrave(canvas: Canvas, patterns: [Pattern], line: Size) -> Mask {
  require patterns.size == canvas.planes.size

  var ink = copy canvas.shield, inside_rim = copy canvas.shield
  erode(edit inside_rim, 2 * line + 1)
  for color, plane in canvas.planes {
    // Each of two neighbors gives up half of the line between them.
    var interior = copy plane
    erode(edit interior, line + 1)
    interior.intersect(inside_rim)
    cut_pattern(edit ink, interior, patterns[color])
  }

  ink
}

fn cut_pattern(edit ink: Mask, interior: Mask, pattern: Pattern) {
  strip = pattern.strip(ink.width)
  for y in ink.top..ink.bottom {
    open = interior.row(y)
    hatching = strip.row(y % pattern.height)
    for at, edit word in ink.row(y) { word &= hatching[at] | ~open[at] }
  }
}
