// The plain version of the program's drawing, which decides one pixel at a time.
import ./area { Area }
import ./canvas { Canvas }
import ./design { Design, Exchange, Source }
import ./drawings { mask_where }
import ./engraving { Borders }
import ./mask { Mask }
import ./seams { Seams }
import ./shape { Point, Ring, Shape }

// `sources` has the part that's seen at a pixel, and then each exchange that changed its color.
// `changed_by` has the shapes of those exchanges.
data Pixel { color: Int, sources: List<Source>, changed_by: List<Shape> = [] }

// Works from the ground up, as a painter would.
fn pixel_at(design: Design, x: Int, y: Int) -> Pixel {
  match design {
    :plain(color, source) => Pixel { color, sources: [source] }
    :layered(ground, layers) => {
      var pixel = pixel_at(ground, x, y)
      for layer in layers {
        if not is_in(layer.shape, x, y) { continue }
        match layer.fill {
          :cover(above) => pixel = pixel_at(above, x, y)
          :exchange(Exchange { first, second, source }) => if [first, second].has(pixel.color) {
            pixel.color = if pixel.color == first { second } else { first }
            pixel.sources.push(source)
            pixel.changed_by.push(layer.shape)
          }
        }
      }

      pixel
    }
  }
}

pub fn color_at(design: Design, x: Int, y: Int) -> Int { pixel_at(design, x, y).color }

// Counts the pixels of the shield that each source has a part in.
pub fn pixel_counts(design: Design, shield: Mask) -> Map<Source, Int> {
  var counts = Map<Source, Int>()
  for y in 0..shield.bottom {
    for x in 0..shield.width {
      if not shield.has(x, y) { continue }
      for source in pixel_at(design, x, y).sources { counts.increment(source) }
    }
  }

  counts
}

// Whether the first pixel's color was changed by a counterchange that doesn't have the second.
pub fn is_exchange_edge(design: Design, first: (Int, Int), second: (Int, Int)) -> Bool {
  pixel_at(design, first.0, first.1).changed_by.any(shape => not is_in(shape, second.0, second.1))
}

// Whether a ruled line passes between two pixels, and is seen at the first.
pub fn is_ruled_off(design: Design, first: (Int, Int), second: (Int, Int)) -> Bool {
  are_in_ruled_parts(design, first, second)
    or ruled_charges_at(design, first, first).any(shape => not is_in(shape, second.0, second.1))
    or ruled_charges_at(design, second, first).any(shape => not is_in(shape, first.0, first.1))
}

// Returns the shapes of the ruled charges that have a pixel, apart from those that are hidden at
// `seen`.
fn ruled_charges_at(design: Design, pixel: (Int, Int), seen: (Int, Int)) -> List<Shape> {
  :layered(ground, layers) = design else return []
  var shapes = ruled_charges_at(ground, pixel, seen)
  for layer in layers {
    :cover(above) = layer.fill else continue
    (x, y) = if layer.role is :part { pixel } else { seen }
    if is_in(layer.shape, x, y) { shapes.clear() }
    if not is_in(layer.shape, pixel.0, pixel.1) { continue }
    if layer.is_ruled and layer.role is :charge { shapes.push(layer.shape) }
    shapes.append(ruled_charges_at(above, pixel, seen))
  }

  shapes
}

// Whether a ruled division is seen at the first pixel, and has the second in another of its parts.
fn are_in_ruled_parts(design: Design, first: (Int, Int), second: (Int, Int)) -> Bool {
  :layered(ground, layers) = design else return false
  var is_ruled = are_in_ruled_parts(ground, first, second)
  for layer in layers {
    :cover(above) = layer.fill else continue
    match (is_in(layer.shape, first.0, first.1), is_in(layer.shape, second.0, second.1)) {
      (true, true) => is_ruled = are_in_ruled_parts(above, first, second)
      (false, false) => {}
      (false, true) if layer.role is :charge => {}
      else => is_ruled = layer.is_ruled and layer.role is :part
    }
  }

  is_ruled
}

pub fn is_on_ruled_line(design: Design, x: Int, y: Int, line: Int) -> Bool {
  for row in y - line / 2..=y + (line + 1) / 2 {
    for column in x - line / 2..=x + (line + 1) / 2 {
      if is_ruled_off(design, (x, y), (column, row)) { return true }
    }
  }

  false
}

pub fn is_in(shape: Shape, x: Int, y: Int) -> Bool {
  has_point(shape, Point { x: 256 * x + 128, y: 256 * y + 128 })
}

pub fn has_point(shape: Shape, point: Point) -> Bool {
  is_inside(shape, ring => edges_to_the_left(ring, point.x, point.y))
}

// Whether a point is in the shape, going by how many of each ring's edges are to its left.
pub fn is_inside(shape: Shape, count_edges: fn(Ring) -> Int) -> Bool {
  match shape {
    :rings(rings) => rings.sum(count_edges) % 2 == 1
    :union(a, b) => is_inside(a, count_edges) or is_inside(b, count_edges)
    :difference(a, b) => is_inside(a, count_edges) and not is_inside(b, count_edges)
  }
}

fn edges_to_the_left(ring: Ring, x: Int, y: Int) -> Int {
  var count = 0
  for at, a in ring {
    b = ring[(at + 1) % ring.size]
    side = (x - a.x) * (b.y - a.y) - (y - a.y) * (b.x - a.x)
    if (a.y <= y < b.y and side >= 0) or (b.y <= y < a.y and side <= 0) { count += 1 }
  }

  count
}

// Whether the mask has the whole of the square around a pixel.
pub fn has_square(mask: Mask, x: Int, y: Int, side: Int) -> Bool {
  for row in y - (side - 1) / 2..=y + side / 2 {
    for column in x - (side - 1) / 2..=x + side / 2 {
      if not mask.has(column, row) { return false }
    }
  }

  true
}

// Whether a pixel of this color is near another color or the shield's edge, or is ruled.
pub fn is_outline(canvas: Canvas, color: Int, x: Int, y: Int, borders: Borders) -> Bool {
  not has_square(canvas.planes[color], x, y, borders.thickness + 1)
    or not has_square(canvas.shield, x, y, 2 * borders.thickness + 1)
    or borders.ruled.has(x, y)
}

// Returns the areas of this color that have no room for a square, clear of the outlines.
pub fn small_areas(canvas: Canvas, color: Int, side: Int, borders: Borders) -> List<Area> {
  plane = canvas.planes[color]
  clear =
    mask_where(plane.width, 0, plane.bottom, (x, y) => not is_outline(canvas, color, x, y, borders))
  areas =
    seamed_areas_without(plane, borders.seams, (x, y) => fits(clear, borders.seams, x, y, side))
  areas.filter(
    area => area.pixels > 1 or not is_beside_larger_area(plane, borders.seams, area.left, area.top)
  )
}

// Whether the mask has all of the square with this corner, and no seam passes through that.
fn fits(mask: Mask, seams: Seams, left: Int, top: Int, side: Int) -> Bool {
  for y in top..top + side {
    for x in left..left + side {
      is_cut = (x > left and seams.left.has(x, y)) or (y > top and seams.above.has(x, y))
      if is_cut or not mask.has(x, y) { return false }
    }
  }

  true
}

pub fn areas_without(mask: Mask, passes: fn(Int, Int) -> Bool) -> List<Area> {
  seamed_areas_without(mask, Seams.empty(mask.width), passes)
}

// Floods each area in turn, and returns those in which no pixel passes the test.
pub fn seamed_areas_without(mask: Mask, seams: Seams, passes: fn(Int, Int) -> Bool) -> List<Area> {
  var areas = List<Area>(), seen = List.filled(mask.width * mask.bottom, false)
  for y in 0..mask.bottom {
    for x in 0..mask.width {
      if not mask.has(x, y) or seen[y * mask.width + x] { continue }
      var area = Area { left: x, top: y, right: x, bottom: y, pixels: 0 }
      var waiting: List<(Int, Int)> = [(x, y)], any_passes = false
      while waiting.pop() is some((u, v)) {
        if not mask.has(u, v) or seen[v * mask.width + u] { continue }
        seen[v * mask.width + u] = true
        area.left = min(area.left, u)
        area.right = max(area.right, u + 1)
        area.bottom = max(area.bottom, v + 1)
        area.pixels += 1
        any_passes = any_passes or passes(u, v)
        waiting.append(steps_from(u, v, seams))
      }

      if not any_passes { areas.push(area) }
    }
  }

  areas
}

// Returns the pixels beside this one that no seam parts from it.
fn steps_from(x: Int, y: Int, seams: Seams) -> List<(Int, Int)> {
  [(x - 1, y), (x + 1, y), (x, y - 1), (x, y + 1)].filter(((u, v)) => {
    if v == y { not seams.left.has(max(x, u), y) } else { not seams.above.has(x, max(y, v)) }
  })
}

// Whether any of the four pixels at this one's corners is in an area of more than one pixel.
fn is_beside_larger_area(mask: Mask, seams: Seams, x: Int, y: Int) -> Bool {
  for v in [y - 1, y + 1] {
    for u in [x - 1, x + 1] {
      is_joined = steps_from(u, v, seams).any(step => mask.has(step.0, step.1))
      if mask.has(u, v) and is_joined { return true }
    }
  }

  false
}
