// A coat of arms as it's laid out at one size, and how that's painted. Divisions, bands and figures
// are all just layers here.
import scan { Position }
import ./canvas { Canvas, partner }
import ./mask { Mask }
import ./shape { Shape }

// A figure this small could have one pixel in each of four quarters, and each would then pass for
// the tip of a larger area.
const max_lost_pixels = 4

pub type Design =
  | plain(color: Size, source: Source)
  | layered(ground: Design, layers: List<Layer>)  // The last layer is on top.

pub data Layer { shape: Shape, fill: Fill }

pub type Fill = cover(Design) | exchange(Exchange)

pub data Exchange { first: Size, second: Size, source: Source }

// The word in the arms that asked for a color or an exchange.
pub data Source { word: Text, position: Position }

// The color that a painter would give this pixel, who worked from the ground up.
pub spec fn Design.color_at(self, x: Int, y: Int) -> Int {
  match self {
    :plain(color, _) => color
    :layered(ground, layers) => color_after(layers, layers.size, ground.color_at(x, y), x, y)
  }
}

// A pixel's color once the first `count` layers are on the ground.
spec fn color_after(layers: [Layer], count: Int, ground: Int, x: Int, y: Int) -> Int {
  if not (0 < count <= layers.size) { return ground }
  beneath = color_after(layers, count - 1, ground, x, y)
  if not layers[count - 1].shape.covers(x, y) { return beneath }
  match layers[count - 1].fill {
    :cover(design) => design.color_at(x, y)
    :exchange(exchange) => partner(beneath, exchange.first, exchange.second)
  }
}

// Returns the parts that were lost, because they're tiny or hidden. They may have no pixels at all,
// so a search of the canvas couldn't find them.
pub fn Design.paint(self, edit canvas: Canvas) -> List<Source> {
  claim canvas.shield == old canvas.shield and canvas.planes.size == old canvas.planes.size
  claim every x in 0..canvas.shield.width, y in 0..canvas.shield.bottom {
    if canvas.shield.covers(x, y) { canvas.color_at(x, y) == @color_at(x, y) }
  }

  var lost = List<Source>()
  @paint_region(edit canvas, canvas.shield, edit lost)
  lost
}

// Works from the top layer down, and takes each layer's pixels out of the region, so that each part
// gets just the pixels where it's seen. An exchange waits until what's beneath it has been painted.
fn Design.paint_region(self, edit canvas: Canvas, take region: Mask, edit lost: List<Source>) {
  proved require region.width == canvas.shield.width
  proved require every x: Int, y: Int {
    if region.covers(x, y) { canvas.shield.covers(x, y) }
  }

  claim canvas.shield == old canvas.shield and canvas.planes.size == old canvas.planes.size
  claim every x in 0..canvas.shield.width, y in 0..canvas.shield.bottom {
    canvas.color_at(x, y) == @painted_color(old canvas, old region, x, y)
  }

  match self {
    :plain(color, source) => {
      canvas.paint(region, color)
      if region.count() <= max_lost_pixels { lost.push(source) }
    }
    :layered(ground, layers) => {
      var exchanges = List<(Mask, Exchange)>()
      for at, layer in reverse layers {
        invariant canvas.shield == old canvas.shield
          and canvas.planes.size == old canvas.planes.size
        invariant region.width == canvas.shield.width
        invariant every x: Int, y: Int {
          if region.covers(x, y) { canvas.shield.covers(x, y) }
        }

        invariant every x in 0..canvas.shield.width, y in 0..canvas.shield.bottom {
          beneath = if region.covers(x, y) {
            color_after(layers, at, ground.color_at(x, y), x, y)
          } else {
            canvas.color_at(x, y)
          }

          exchanged(beneath, exchanges, x, y) == @painted_color(old canvas, old region, x, y)
        }

        visible = layer.shape.mask(region)
        match layer.fill {
          :cover(design) => {
            region.remove(visible)
            design.paint_region(edit canvas, visible, edit lost)
          }
          :exchange(exchange) => exchanges.push((visible, exchange))
        }
      }

      ground.paint_region(edit canvas, region, edit lost)
      for at, (visible, Exchange { first, second, source }) in reverse exchanges {
        invariant canvas.shield == old canvas.shield
          and canvas.planes.size == old canvas.planes.size
        invariant every x in 0..canvas.shield.width, y in 0..canvas.shield.bottom {
          exchanged(canvas.color_at(x, y), exchanges[..at], x, y)
            == @painted_color(old canvas, old region, x, y)
        }

        canvas.exchange(visible, first, second)
        changed = visible.count_in(canvas.planes[first]) + visible.count_in(canvas.planes[second])
        if changed <= max_lost_pixels { lost.push(source) }
      }
    }
  }
}

spec fn Design.painted_color(self, canvas: Canvas, region: Mask, x: Int, y: Int) -> Int {
  if region.covers(x, y) { @color_at(x, y) } else { canvas.color_at(x, y) }
}

// What a pixel's color will be once the waiting exchanges are made, from the last to the first.
spec fn exchanged(color: Int, waiting: [(Mask, Exchange)], x: Int, y: Int) -> Int {
  (visible, exchange) = waiting.last() else return color
  next = if visible.covers(x, y) { partner(color, exchange.first, exchange.second) } else { color }
  exchanged(next, waiting[..waiting.size - 1], x, y)
}
