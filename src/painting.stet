// Paints a design's colors on a canvas.
part proofs/painting

import ./canvas { Canvas, partner }
import ./design { Design, Exchange, Source, color_after, has_part_among, shows_after }
import ./edges { exchange_ends, exchange_ends_after, is_exchange_edge }
import ./mask { Mask }
import ./pixel { Pixel }
import ./seams { Seams }
import ./shape { Shape }

// A figure this small could have one pixel in each of four quarters, and each would then pass for
// the tip of a larger area.
const max_lost_pixels = 4

// `lost` has the parts that are tiny or hidden. They may have no pixels at all, so a search of the
// canvas couldn't find them.
pub data Painting { canvas: Canvas, seams: Seams, lost: List<Source> }

// Its seams are the ruled ones, and one along each counterchange's edge. Those are found here since
// they depend on the colors beneath them.
pub fn Painting.of(
  design: Design,
  take shield: Mask,
  color_count: Size,
  take ruled_seams: Seams,
) -> Painting {
  proved require shield.ends_at_its_width()
  claim result.canvas.shield == shield and result.canvas.planes.size == color_count
  claim every x in 0..shield.width, y in 0..shield.bottom {
    if shield.covers(x, y) { result.canvas.color_at(x, y) == design.color_at(x, y) }
  }

  claim every part: Source {
    if design.has_part(part) { design.shows_in(shield, part) or result.lost.has(part) }
  }

  claim every a: Pixel, b: Pixel {
    a.touches(b, result.seams)
      == (a.touches(b, ruled_seams)
        and not is_exchange_edge(design, shield, a, b)
        and not is_exchange_edge(design, shield, b, a))
  }

  var canvas = Canvas.new(shield, color_count), seams = ruled_seams, lost = List<Source>()
  paint_region(design, edit canvas, edit seams, canvas.shield, edit lost)
  Painting { canvas, seams, lost }
}

// `visible` is as much of the shape as is in its field, and under no later cover.
type Waiting { exchange: Exchange, shape: Shape, visible: Mask }

// Works from the top layer down, and takes each layer's pixels out of the region, so that each part
// gets just the pixels where it's seen. An exchange waits until what's beneath it has been painted.
fn paint_region(
  design: Design,
  edit canvas: Canvas,
  edit seams: Seams,
  take region: Mask,
  edit lost: List<Source>,
) {
  proved require region.width == canvas.shield.width
  proved require every x: Int, y: Int {
    if region.covers(x, y) { canvas.shield.covers(x, y) }
  }

  claim canvas.shield == old canvas.shield and canvas.planes.size == old canvas.planes.size
  claim every x in 0..canvas.shield.width, y in 0..canvas.shield.bottom {
    canvas.color_at(x, y) == painted_color(design, old canvas, old region, x, y)
  }

  claim every part: Source {
    if (old lost).has(part) or design.has_part(part) and not design.shows_in(old region, part) {
      lost.has(part)
    }
  }

  claim every a: Pixel, b: Pixel {
    a.touches(b, seams)
      == (a.touches(b, old seams)
        and not exchange_ends_in(design, old region, canvas.shield, a, b)
        and not exchange_ends_in(design, old region, canvas.shield, b, a))
  }

  match design {
    :plain(color, source) => {
      canvas.paint(region, color)
      if region.count() <= max_lost_pixels { lost.push(source) }
    }
    :layered(ground, layers) => {
      var exchanges = List<Waiting>()
      for at, layer in reverse layers {
        invariant every x: Int, y: Int {
          if region.covers(x, y) { (old region).covers(x, y) }
        }

        invariant every x in 0..canvas.shield.width, y in 0..canvas.shield.bottom {
          beneath = if region.covers(x, y) {
            color_after(layers, at, ground.color_at(x, y), x, y)
          } else {
            canvas.color_at(x, y)
          }

          exchanged(beneath, exchanges, x, y) == painted_color(design, old canvas, old region, x, y)
        }

        invariant every part: Source, x: Int, y: Int {
          if region.covers(x, y)
              and shows_after(
                layers,
                at,
                ground.color_at(x, y),
                ground.shows(part, x, y),
                part,
                x,
                y,
              ) {
            design.shows_in(old region, part)
          }
        }

        invariant every part: Source {
          if (old lost).has(part)
              or design.has_part(part) and not design.shows_in(old region, part) {
            lost.has(part)
              or not design.shows_in(old region, part)
                and (ground.has_part(part)
                  or has_part_among(layers, at, part)
                  or is_waiting(part, exchanges))
          }
        }

        invariant every a: Pixel, b: Pixel {
          if a.touches(b, seams) {
            a.touches(b, old seams)
          } else if a.touches(b, old seams) {
            exchange_ends_in(design, old region, canvas.shield, a, b)
              or exchange_ends_in(design, old region, canvas.shield, b, a)
          }
        }

        invariant every a: Pixel, b: Pixel {
          color = ground.color_at(a.x, a.y)
          is_pending = if a.is_in(region) {
            exchange_ends_after(layers, at, color, exchange_ends(ground, a, b), a, b)
              or exchange_will_end(color_after(layers, at, color, a.x, a.y), exchanges, a, b)
          } else {
            exchange_will_end(canvas.color_at(a.x, a.y), exchanges, a, b)
          }

          if exchange_ends_in(design, old region, canvas.shield, a, b) {
            is_pending or not a.touches(b, seams)
          } else {
            not (is_pending and b.is_in(canvas.shield))
          }
        }

        visible = layer.shape.mask(region)
        match layer.fill {
          :cover(above) => {
            region.remove(visible)
            paint_region(above, edit canvas, edit seams, visible, edit lost)
          }
          :exchange(exchange) => {
            prove every color: Int, x: Int, y: Int {
              if visible.covers(x, y)
                  and exchange.changes(color)
                  and exchanged(color, exchanges, x, y) == design.color_at(x, y) {
                design.shows_in(old region, exchange.source)
              }
            } by {
              exchanges_keep_colors_apart(
                exchanges,
                color,
                color_after(layers, at + 1, ground.color_at(x, y), x, y),
                x,
                y,
              )
            }

            exchanges.push(Waiting { exchange, shape: layer.shape, visible })
          }
        }
      }

      paint_region(ground, edit canvas, edit seams, region, edit lost)
      make_exchanges(
        exchanges,
        edit canvas,
        edit seams,
        edit lost,
        proof_only(design),
        proof_only(old region),
      )
    }
  }
}

// Makes the exchanges that are all that's left to paint of a design in a region, lowest first.
fn make_exchanges(
  waiting: [Waiting],
  edit canvas: Canvas,
  edit seams: Seams,
  edit lost: List<Source>,
  design: ProofOnly<Design>,
  region: ProofOnly<Mask>,
) {
  proved require shows_what_changes(design, region, waiting)
  proved require every x in 0..canvas.shield.width, y in 0..canvas.shield.bottom {
    if region.covers(x, y) {
      exchanged(canvas.color_at(x, y), waiting, x, y) == design.color_at(x, y)
    }
  }

  claim canvas.shield == old canvas.shield and canvas.planes.size == old canvas.planes.size
  claim every x: Int, y: Int {
    canvas.color_at(x, y) == exchanged((old canvas).color_at(x, y), waiting, x, y)
  }

  claim every part: Source {
    if (old lost).has(part) or is_waiting(part, waiting) and not design.shows_in(region, part) {
      lost.has(part)
    }
  }

  claim every a: Pixel, b: Pixel {
    a.touches(b, seams) == will_touch(a, b, old canvas, old seams, waiting)
  }

  for at, next in reverse waiting {
    invariant canvas.shield == old canvas.shield and canvas.planes.size == old canvas.planes.size
    invariant every x: Int, y: Int {
      exchanged(canvas.color_at(x, y), waiting[..at], x, y)
        == exchanged((old canvas).color_at(x, y), waiting, x, y)
    }

    invariant shows_what_changes(design, region, waiting[..at])
    invariant every part in old lost { lost.has(part) }
    invariant every made in at..waiting.size {
      part = waiting[made].exchange.source
      lost.has(part) or design.shows_in(region, part)
    }

    invariant every a: Pixel, b: Pixel {
      will_touch(a, b, canvas, seams, waiting[..at])
        == will_touch(a, b, old canvas, old seams, waiting)
    }

    Waiting { exchange: Exchange { first, second, source }, shape, visible } = next
    canvas.exchange(visible, first, second)
    prove every x: Int, y: Int {
      if visible.covers(x, y)
          and (canvas.planes[first].covers(x, y) or canvas.planes[second].covers(x, y)) {
        design.shows_in(region, source)
      }
    } by {
      prove exchanged(canvas.color_at(x, y), waiting[..at], x, y) == design.color_at(x, y)
    }

    changed = pixels_of_either(canvas, first, second, visible)
    if changed.count() <= max_lost_pixels { lost.push(source) }
    add_seam_along(shape, changed, canvas.shield, edit seams)
  }
}

// Returns the pixels of the region that have one of these two colors.
fn pixels_of_either(canvas: Canvas, first: Size, second: Size, region: Mask) -> Mask {
  claim every x: Int, y: Int {
    color = canvas.color_at(x, y)
    result.covers(x, y) == (region.covers(x, y) and (color == first or color == second))
  }

  var pixels = canvas.planes[first].with_rows(region.top, region.bottom)
  pixels.add(canvas.planes[second])
  pixels.intersect(region)
  pixels.trimmed()
}

// Parts these pixels from any that are outside the shape.
fn add_seam_along(shape: Shape, pixels: Mask, shield: Mask, edit seams: Seams) {
  proved require shield.ends_at_its_width()
  claim every a: Pixel, b: Pixel {
    a.touches(b, seams)
      == (a.touches(b, old seams)
        and not (a.is_in(pixels) and b.is_in(shield) and not shape.covers(b.x, b.y))
        and not (b.is_in(pixels) and a.is_in(shield) and not shape.covers(a.x, a.y)))
  }

  seams.add(pixels, shape.outside(shield.rows_near(pixels, 1)), shield.bottom)
}
