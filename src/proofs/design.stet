// Terms and lemmas for the proof that painting from the top down gives what a painter would.
part of design

spec fn Design.painted_color(self, canvas: Canvas, region: Mask, x: Int, y: Int) -> Int {
  if region.covers(x, y) { @color_at(x, y) } else { canvas.color_at(x, y) }
}

// What a pixel's color will be once the waiting exchanges are made, from the last to the first.
spec fn exchanged(color: Int, waiting: [(Mask, Exchange)], x: Int, y: Int) -> Int {
  (visible, exchange) = waiting.last() else return color
  next = if visible.covers(x, y) { partner(color, exchange.first, exchange.second) } else { color }
  exchanged(next, waiting[..waiting.size - 1], x, y)
}

spec fn is_waiting(part: Source, waiting: [(Mask, Exchange)]) -> Bool {
  any each in waiting { each.1.source == part }
}

// Whether each waiting exchange is seen in the end, if it leaves some pixel with one of its colors.
spec fn Design.shows_what_changes(self, region: Mask, waiting: [(Mask, Exchange)]) -> Bool {
  (visible, exchange) = waiting.last() else return true
  later = waiting[..waiting.size - 1]
  @shows_what_changes(region, later)
    and (every x: Int, y: Int {
      if visible.covers(x, y) { region.covers(x, y) }
    })
    and every color: Int, x: Int, y: Int {
      if visible.covers(x, y)
          and exchange.changes(color)
          and exchanged(color, later, x, y) == @color_at(x, y) {
        @shows_in(region, exchange.source)
      }
    }
}

proof fn exchanges_keep_colors_apart(waiting: [(Mask, Exchange)], a: Int, b: Int, x: Int, y: Int) {
  claim a == b or exchanged(a, waiting, x, y) != exchanged(b, waiting, x, y)
}
