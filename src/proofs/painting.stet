// Terms and lemmas for the proof that painting from the top down gives what a painter would.
part of painting

spec fn painted_color(design: Design, canvas: Canvas, region: Mask, x: Int, y: Int) -> Int {
  if region.covers(x, y) { design.color_at(x, y) } else { canvas.color_at(x, y) }
}

// What a pixel's color will be once the waiting exchanges are made, from the last to the first.
spec fn exchanged(color: Int, waiting: [Waiting], x: Int, y: Int) -> Int {
  Waiting { exchange, visible, .. } = waiting.last() else return color
  next = if visible.covers(x, y) { partner(color, exchange.first, exchange.second) } else { color }
  exchanged(next, waiting[..waiting.size - 1], x, y)
}

spec fn exchange_ends_in(
  design: Design,
  region: Mask,
  shield: Mask,
  pixel: Pixel,
  other: Pixel,
) -> Bool {
  pixel.is_in(region) and other.is_in(shield) and exchange_ends(design, pixel, other)
}

// Whether a waiting exchange will change a pixel that has this color now, and stop short of the
// other.
spec fn exchange_will_end(color: Int, waiting: [Waiting], pixel: Pixel, other: Pixel) -> Bool {
  Waiting { exchange, shape, visible } = waiting.last() else return false
  later = waiting[..waiting.size - 1]
  if not pixel.is_in(visible) { return exchange_will_end(color, later, pixel, other) }
  (exchange.changes(color) and not shape.covers(other.x, other.y))
    or exchange_will_end(partner(color, exchange.first, exchange.second), later, pixel, other)
}

// Whether two pixels will still touch once the waiting exchanges are made.
spec fn will_touch(a: Pixel, b: Pixel, canvas: Canvas, seams: Seams, waiting: [Waiting]) -> Bool {
  a.touches(b, seams)
    and not (b.is_in(canvas.shield) and exchange_will_end(canvas.color_at(a.x, a.y), waiting, a, b))
    and not (a.is_in(canvas.shield) and exchange_will_end(canvas.color_at(b.x, b.y), waiting, b, a))
}

spec fn is_waiting(part: Source, waiting: [Waiting]) -> Bool {
  any each in waiting { each.exchange.source == part }
}

// Whether each waiting exchange is seen in the end, if it leaves some pixel with one of its colors.
spec fn shows_what_changes(design: Design, region: Mask, waiting: [Waiting]) -> Bool {
  Waiting { exchange, visible, .. } = waiting.last() else return true
  later = waiting[..waiting.size - 1]
  shows_what_changes(design, region, later)
    and (every x: Int, y: Int {
      if visible.covers(x, y) { region.covers(x, y) }
    })
    and every color: Int, x: Int, y: Int {
      if visible.covers(x, y)
          and exchange.changes(color)
          and exchanged(color, later, x, y) == design.color_at(x, y) {
        design.shows_in(region, exchange.source)
      }
    }
}

proof fn exchanges_keep_colors_apart(waiting: [Waiting], a: Int, b: Int, x: Int, y: Int) {
  claim a == b or exchanged(a, waiting, x, y) != exchanged(b, waiting, x, y)
}
