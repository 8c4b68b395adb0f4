// A coat of arms as it's laid out at one size, and how that's painted. Divisions, bands and figures
// are all just layers here.
import ./canvas { Canvas }
import ./mask { Mask }
import ./shape { Shape }

pub type Design =
  | plain(color: Size)
  | layered(ground: Design, layers: List<Layer>)  // The last layer is on top.

pub data Layer { shape: Shape, design: Design }

pub fn Design.paint(self, edit canvas: Canvas) { @paint_region(edit canvas, canvas.shield) }

// Works from the top layer down, and takes each layer's pixels out of the region, so that no pixel
// is painted twice.
fn Design.paint_region(self, edit canvas: Canvas, take region: Mask) {
  match self {
    :plain(color) => canvas.paint(region, color)
    :layered(ground, layers) => {
      for layer in reverse layers {
        covered = layer.shape.mask(region)
        region.remove(covered)
        layer.design.paint_region(edit canvas, covered)
      }

      ground.paint_region(edit canvas, region)
    }
  }
}
