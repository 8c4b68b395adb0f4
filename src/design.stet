// A coat of arms as it's laid out at one size, and how that's painted. Divisions, bands and figures
// are all just layers here.
import scan { Position }
import ./canvas { Canvas }
import ./mask { Mask }
import ./shape { Shape }

// A figure this small could have one pixel in each of four quarters, and each would then pass for
// the tip of a larger area.
const max_lost_pixels = 4

pub type Design =
  | plain(color: Size, source: Source)
  | layered(ground: Design, layers: List<Layer>)  // The last layer is on top.

pub data Layer { shape: Shape, fill: Fill }

pub type Fill = cover(Design) | exchange(Exchange)

pub data Exchange { first: Size, second: Size, source: Source }

// The word in the arms that asked for a color or an exchange.
pub data Source { word: Text, position: Position }

// Returns the parts that were lost, because they're tiny or hidden. They may have no pixels at all,
// so a search of the canvas couldn't find them.
pub fn Design.paint(self, edit canvas: Canvas) -> List<Source> {
  var lost = List<Source>()
  @paint_region(edit canvas, canvas.shield, edit lost)
  lost
}

// Works from the top layer down, and takes each layer's pixels out of the region, so that each part
// gets just the pixels where it's seen. An exchange waits until what's beneath it has been painted.
fn Design.paint_region(self, edit canvas: Canvas, take region: Mask, edit lost: List<Source>) {
  match self {
    :plain(color, source) => {
      canvas.paint(region, color)
      if region.count() <= max_lost_pixels { lost.push(source) }
    }
    :layered(ground, layers) => {
      var exchanges = List<(Mask, Exchange)>()
      for layer in reverse layers {
        visible = layer.shape.mask(region)
        match layer.fill {
          :cover(design) => {
            region.remove(visible)
            design.paint_region(edit canvas, visible, edit lost)
          }
          :exchange(exchange) => exchanges.push((visible, exchange))
        }
      }

      ground.paint_region(edit canvas, region, edit lost)
      for (visible, Exchange { first, second, source }) in reverse exchanges {
        canvas.exchange(visible, first, second)
        changed = visible.count_in(canvas.planes[first]) + visible.count_in(canvas.planes[second])
        if changed <= max_lost_pixels { lost.push(source) }
      }
    }
  }
}
