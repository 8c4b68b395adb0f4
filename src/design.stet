// A coat of arms as it's laid out at one size, and how that's painted. Divisions, bands and figures
// are all just layers here.
import ./canvas { Canvas }
import ./mask { Mask }
import ./shape { Shape }

pub type Design =
  | plain(color: Size)
  | layered(ground: Design, layers: List<Layer>)  // The last layer is on top.

pub data Layer { shape: Shape, fill: Fill }

pub type Fill = cover(Design) | exchange(first: Size, second: Size)

pub fn Design.paint(self, edit canvas: Canvas) { @paint_region(edit canvas, canvas.shield) }

// Works from the top layer down, and takes each layer's pixels out of the region, so that no pixel
// is painted twice. An exchange has to wait until what's beneath it has been painted.
fn Design.paint_region(self, edit canvas: Canvas, take region: Mask) {
  match self {
    :plain(color) => canvas.paint(region, color)
    :layered(ground, layers) => {
      var exchanges = List<(Mask, Size, Size)>()
      for layer in reverse layers {
        visible = layer.shape.mask(region)
        match layer.fill {
          :cover(design) => {
            region.remove(visible)
            design.paint_region(edit canvas, visible)
          }
          :exchange(first, second) => exchanges.push((visible, first, second))
        }
      }

      ground.paint_region(edit canvas, region)
      for (visible, first, second) in reverse exchanges { canvas.exchange(visible, first, second) }
    }
  }
}
