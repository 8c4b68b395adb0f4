// A coat of arms as it's laid out at one size, and how that's painted. Divisions, bands and figures
// are all just layers here.
part proofs/design

import scan { Position }
import ./canvas { Canvas, partner }
import ./edges { cuts_off, cuts_off_after, is_cut_off }
import ./mask { Mask }
import ./pixel { Pixel }
import ./seams { Seams }
import ./shape { Shape }

// A figure this small could have one pixel in each of four quarters, and each would then pass for
// the tip of a larger area.
const max_lost_pixels = 4

pub type Design =
  | plain(color: Size, source: Source)
  | layered(ground: Design, layers: List<Layer>)  // The last layer is on top.

pub data Layer { shape: Shape, fill: Fill, role: Role = :charge }

// A charge lies over what's beneath it, while a part of a division cuts that off at its edge.
pub type Role = charge | ruled_charge | part | ruled_part

pub type Fill = cover(Design) | exchange(Exchange)

pub data Exchange { first: Size, second: Size, source: Source }

// The word in the arms that asked for a color, an exchange or a division.
pub data Source { word: Text, position: Position }

// The color that a painter would give this pixel, who worked from the ground up.
pub spec fn Design.color_at(self, x: Int, y: Int) -> Int {
  match self {
    :plain(color, _) => color
    :layered(ground, layers) => color_after(layers, layers.size, ground.color_at(x, y), x, y)
  }
}

// A pixel's color once the first `count` layers are on the ground.
pub spec fn color_after(layers: [Layer], count: Int, ground: Int, x: Int, y: Int) -> Int {
  if not (0 < count <= layers.size) { return ground }
  beneath = color_after(layers, count - 1, ground, x, y)
  if not layers[count - 1].shape.covers(x, y) { return beneath }
  match layers[count - 1].fill {
    :cover(design) => design.color_at(x, y)
    :exchange(exchange) => partner(beneath, exchange.first, exchange.second)
  }
}

pub spec fn Design.has_part(self, part: Source) -> Bool {
  match self {
    :plain(_, source) => source == part
    :layered(ground, layers) => ground.has_part(part) or has_part_among(layers, layers.size, part)
  }
}

spec fn has_part_among(layers: [Layer], count: Int, part: Source) -> Bool {
  if not (0 < count <= layers.size) { return false }
  has_part_among(layers, count - 1, part) or match layers[count - 1].fill {
    :cover(design) => design.has_part(part)
    :exchange(exchange) => exchange.source == part
  }
}

// Whether this part colors the pixel, or changes its color, and nothing later covers it.
pub spec fn Design.shows(self, part: Source, x: Int, y: Int) -> Bool {
  match self {
    :plain(_, source) => source == part
    :layered(ground, layers) =>
      shows_after(layers, layers.size, ground.color_at(x, y), ground.shows(part, x, y), part, x, y)
  }
}

spec fn shows_after(
  layers: [Layer],
  count: Int,
  ground: Int,
  in_ground: Bool,
  part: Source,
  x: Int,
  y: Int,
) -> Bool {
  if not (0 < count <= layers.size) { return in_ground }
  beneath = shows_after(layers, count - 1, ground, in_ground, part, x, y)
  if not layers[count - 1].shape.covers(x, y) { return beneath }
  match layers[count - 1].fill {
    :cover(design) => design.shows(part, x, y)
    :exchange(exchange) => beneath
      or (exchange.source == part
        and exchange.changes(color_after(layers, count - 1, ground, x, y)))
  }
}

pub spec fn Exchange.changes(self, color: Int) -> Bool { color == @first or color == @second }

pub spec fn Design.shows_in(self, region: Mask, part: Source) -> Bool {
  any x: Int, y: Int { region.covers(x, y) and @shows(part, x, y) }
}

// Returns the parts that were lost, because they're tiny or hidden. They may have no pixels at all,
// so a search of the canvas couldn't find them. It adds a seam along each counterchange's edge,
// since that depends on the colors beneath it.
pub fn Design.paint(self, edit canvas: Canvas, edit seams: Seams) -> List<Source> {
  claim canvas.shield == old canvas.shield and canvas.planes.size == old canvas.planes.size
  claim every x in 0..canvas.shield.width, y in 0..canvas.shield.bottom {
    if canvas.shield.covers(x, y) { canvas.color_at(x, y) == @color_at(x, y) }
  }

  claim every part: Source {
    if @has_part(part) { @shows_in(canvas.shield, part) or result.has(part) }
  }

  claim every a: Pixel, b: Pixel {
    a.touches(b, seams)
      == (a.touches(b, old seams)
        and not is_cut_off(self, canvas.shield, a, b)
        and not is_cut_off(self, canvas.shield, b, a))
  }

  var lost = List<Source>()
  @paint_region(edit canvas, edit seams, canvas.shield, edit lost)
  lost
}

// `visible` is as much of the shape as is in its field, and under no later cover.
type Waiting { exchange: Exchange, shape: Shape, visible: Mask }

// Works from the top layer down, and takes each layer's pixels out of the region, so that each part
// gets just the pixels where it's seen. An exchange waits until what's beneath it has been painted.
fn Design.paint_region(
  self,
  edit canvas: Canvas,
  edit seams: Seams,
  take region: Mask,
  edit lost: List<Source>,
) {
  proved require region.width == canvas.shield.width
  proved require every x: Int, y: Int {
    if region.covers(x, y) { canvas.shield.covers(x, y) }
  }

  claim canvas.shield == old canvas.shield and canvas.planes.size == old canvas.planes.size
  claim every x in 0..canvas.shield.width, y in 0..canvas.shield.bottom {
    canvas.color_at(x, y) == @painted_color(old canvas, old region, x, y)
  }

  claim every part: Source {
    if (old lost).has(part) or @has_part(part) and not @shows_in(old region, part) {
      lost.has(part)
    }
  }

  claim every a: Pixel, b: Pixel {
    a.touches(b, seams)
      == (a.touches(b, old seams)
        and not @cuts_off_in(old region, canvas.shield, a, b)
        and not @cuts_off_in(old region, canvas.shield, b, a))
  }

  match self {
    :plain(color, source) => {
      canvas.paint(region, color)
      if region.count() <= max_lost_pixels { lost.push(source) }
    }
    :layered(ground, layers) => {
      var exchanges = List<Waiting>()
      for at, layer in reverse layers {
        invariant every x: Int, y: Int {
          if region.covers(x, y) { (old region).covers(x, y) }
        }

        invariant every x in 0..canvas.shield.width, y in 0..canvas.shield.bottom {
          beneath = if region.covers(x, y) {
            color_after(layers, at, ground.color_at(x, y), x, y)
          } else {
            canvas.color_at(x, y)
          }

          exchanged(beneath, exchanges, x, y) == @painted_color(old canvas, old region, x, y)
        }

        invariant every part: Source, x: Int, y: Int {
          if region.covers(x, y)
              and shows_after(
                layers,
                at,
                ground.color_at(x, y),
                ground.shows(part, x, y),
                part,
                x,
                y,
              ) {
            @shows_in(old region, part)
          }
        }

        invariant every part: Source {
          if (old lost).has(part) or @has_part(part) and not @shows_in(old region, part) {
            lost.has(part)
              or not @shows_in(old region, part)
                and (ground.has_part(part)
                  or has_part_among(layers, at, part)
                  or is_waiting(part, exchanges))
          }
        }

        invariant every a: Pixel, b: Pixel {
          if a.touches(b, seams) {
            a.touches(b, old seams)
          } else if a.touches(b, old seams) {
            @cuts_off_in(old region, canvas.shield, a, b)
              or @cuts_off_in(old region, canvas.shield, b, a)
          }
        }

        invariant every a: Pixel, b: Pixel {
          color = ground.color_at(a.x, a.y)
          is_pending = if a.is_in(region) {
            cuts_off_after(layers, at, color, cuts_off(ground, a, b), a, b)
              or will_cut_off(color_after(layers, at, color, a.x, a.y), exchanges, a, b)
          } else {
            will_cut_off(canvas.color_at(a.x, a.y), exchanges, a, b)
          }

          if @cuts_off_in(old region, canvas.shield, a, b) {
            is_pending or not a.touches(b, seams)
          } else {
            not (is_pending and b.is_in(canvas.shield))
          }
        }

        visible = layer.shape.mask(region)
        match layer.fill {
          :cover(design) => {
            region.remove(visible)
            design.paint_region(edit canvas, edit seams, visible, edit lost)
          }
          :exchange(exchange) => {
            prove every color: Int, x: Int, y: Int {
              if visible.covers(x, y)
                  and exchange.changes(color)
                  and exchanged(color, exchanges, x, y) == @color_at(x, y) {
                @shows_in(old region, exchange.source)
              }
            } by {
              exchanges_keep_colors_apart(
                exchanges,
                color,
                color_after(layers, at + 1, ground.color_at(x, y), x, y),
                x,
                y,
              )
            }

            exchanges.push(Waiting { exchange, shape: layer.shape, visible })
          }
        }
      }

      ground.paint_region(edit canvas, edit seams, region, edit lost)
      make_exchanges(
        exchanges,
        edit canvas,
        edit seams,
        edit lost,
        proof_only(self),
        proof_only(old region),
      )
    }
  }
}

// Makes the exchanges that are all that's left to paint of a design in a region, lowest first.
fn make_exchanges(
  waiting: [Waiting],
  edit canvas: Canvas,
  edit seams: Seams,
  edit lost: List<Source>,
  design: ProofOnly<Design>,
  region: ProofOnly<Mask>,
) {
  proved require design.shows_what_changes(region, waiting)
  proved require every x in 0..canvas.shield.width, y in 0..canvas.shield.bottom {
    if region.covers(x, y) {
      exchanged(canvas.color_at(x, y), waiting, x, y) == design.color_at(x, y)
    }
  }

  claim canvas.shield == old canvas.shield and canvas.planes.size == old canvas.planes.size
  claim every x: Int, y: Int {
    canvas.color_at(x, y) == exchanged((old canvas).color_at(x, y), waiting, x, y)
  }

  claim every part: Source {
    if (old lost).has(part) or is_waiting(part, waiting) and not design.shows_in(region, part) {
      lost.has(part)
    }
  }

  claim every a: Pixel, b: Pixel {
    a.touches(b, seams) == will_touch(a, b, old canvas, old seams, waiting)
  }

  for at, next in reverse waiting {
    invariant canvas.shield == old canvas.shield and canvas.planes.size == old canvas.planes.size
    invariant every x: Int, y: Int {
      exchanged(canvas.color_at(x, y), waiting[..at], x, y)
        == exchanged((old canvas).color_at(x, y), waiting, x, y)
    }

    invariant design.shows_what_changes(region, waiting[..at])
    invariant every part in old lost { lost.has(part) }
    invariant every made in at..waiting.size {
      part = waiting[made].exchange.source
      lost.has(part) or design.shows_in(region, part)
    }

    invariant every a: Pixel, b: Pixel {
      will_touch(a, b, canvas, seams, waiting[..at])
        == will_touch(a, b, old canvas, old seams, waiting)
    }

    Waiting { exchange: Exchange { first, second, source }, shape, visible } = next
    canvas.exchange(visible, first, second)
    prove every x: Int, y: Int {
      if visible.covers(x, y)
          and (canvas.planes[first].covers(x, y) or canvas.planes[second].covers(x, y)) {
        design.shows_in(region, source)
      }
    } by {
      prove exchanged(canvas.color_at(x, y), waiting[..at], x, y) == design.color_at(x, y)
    }

    changed = pixels_of_either(canvas, first, second, visible)
    if changed.count() <= max_lost_pixels { lost.push(source) }
    cut_along(shape, changed, canvas.shield, edit seams)
  }
}

// Returns the pixels of the region that have one of these two colors.
fn pixels_of_either(canvas: Canvas, first: Size, second: Size, region: Mask) -> Mask {
  claim every x: Int, y: Int {
    color = canvas.color_at(x, y)
    result.covers(x, y) == (region.covers(x, y) and (color == first or color == second))
  }

  var pixels = canvas.planes[first].with_rows(region.top, region.bottom)
  pixels.add(canvas.planes[second])
  pixels.intersect(region)
  pixels.trimmed()
}

// Parts these pixels from any that are outside the shape.
fn cut_along(shape: Shape, pixels: Mask, shield: Mask, edit seams: Seams) {
  proved require shield.ends_at_its_width()
  claim every a: Pixel, b: Pixel {
    a.touches(b, seams)
      == (a.touches(b, old seams)
        and not (a.is_in(pixels) and b.is_in(shield) and not shape.covers(b.x, b.y))
        and not (b.is_in(pixels) and a.is_in(shield) and not shape.covers(a.x, a.y)))
  }

  seams.add(pixels, shape.outside(shield.rows_near(pixels, 1)), shield.bottom)
}
