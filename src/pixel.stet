// What the claims mean by an area: the pixels of a mask that are joined side to side, with no seam
// between them.
import ./mask { Mask }
import ./seams { Seams }

pub spec data Pixel { x: Int, y: Int }

pub spec fn Pixel.is_in(self, mask: Mask) -> Bool { mask.covers(@x, @y) }

pub spec fn Pixel.is_beside(self, other: Pixel) -> Bool {
  (@x - other.x).abs() + (@y - other.y).abs() == 1
}

// Whether a seam runs between this pixel and one that's beside it.
pub spec fn Pixel.is_parted_from(self, other: Pixel, seams: Seams) -> Bool {
  (x, y) = (max(@x, other.x), max(@y, other.y))
  if @y == other.y { seams.left.covers(x, y) } else { seams.above.covers(x, y) }
}

pub spec fn Pixel.touches(self, other: Pixel, seams: Seams) -> Bool {
  @is_beside(other) and not @is_parted_from(other, seams)
}

pub spec fn Pixel.is_alone(self, mask: Mask, seams: Seams) -> Bool {
  not (mask.covers(@x - 1, @y) and not seams.left.covers(@x, @y)
    or mask.covers(@x + 1, @y) and not seams.left.covers(@x + 1, @y)
    or mask.covers(@x, @y - 1) and not seams.above.covers(@x, @y)
    or mask.covers(@x, @y + 1) and not seams.above.covers(@x, @y + 1))
}

pub spec fn Pixel.is_in_larger_area(self, mask: Mask, seams: Seams) -> Bool {
  @is_in(mask) and not @is_alone(mask, seams)
}

// Whether this pixel is an area by itself, and touches a larger one at a corner.
pub spec fn Pixel.is_tip(self, mask: Mask, seams: Seams) -> Bool {
  opaque

  @is_alone(mask, seams)
    and (Pixel { x: @x - 1, y: @y - 1 }.is_in_larger_area(mask, seams)
      or Pixel { x: @x + 1, y: @y - 1 }.is_in_larger_area(mask, seams)
      or Pixel { x: @x - 1, y: @y + 1 }.is_in_larger_area(mask, seams)
      or Pixel { x: @x + 1, y: @y + 1 }.is_in_larger_area(mask, seams))
}

pub spec data Walk { pixels: List<Pixel> }

pub spec fn Walk.leads(self, mask: Mask, seams: Seams, from: Pixel, to: Pixel) -> Bool {
  @pixels.size > 0
    and @pixels[0] == from
    and @pixels[@pixels.size - 1] == to
    and (every pixel in @pixels { pixel.is_in(mask) })
    and every step in 1..@pixels.size { @pixels[step - 1].touches(@pixels[step], seams) }
}

// Whether two pixels are in the same area of the mask.
pub spec fn are_joined(mask: Mask, seams: Seams, a: Pixel, b: Pixel) -> Bool {
  opaque

  claim if result { a.is_in(mask) and b.is_in(mask) }

  any walk: Walk { walk.leads(mask, seams, a, b) }
}

pub proof fn neighbors_are_joined(mask: Mask, seams: Seams, a: Pixel, b: Pixel) {
  require a.is_in(mask), b.is_in(mask), a == b or a.touches(b, seams)
  claim are_joined(mask, seams, a, b)

  prove Walk { pixels: if a == b { [a] } else { [a, b] } }.leads(mask, seams, a, b)
}

pub proof fn joined_pixels_share_an_area(mask: Mask, seams: Seams, a: Pixel, b: Pixel) {
  require are_joined(mask, seams, a, b)
  claim every c: Pixel {
    are_joined(mask, seams, a, c) == are_joined(mask, seams, b, c)
  }

  neighbors_are_joined(mask, seams, a, a)
  joined_by_way_of(mask, seams, a, b, a)
}

proof fn joined_by_way_of(mask: Mask, seams: Seams, middle: Pixel, a: Pixel, b: Pixel) {
  claim if are_joined(mask, seams, middle, a) and are_joined(mask, seams, middle, b) {
    are_joined(mask, seams, a, b)
  }

  prove every to_a: Walk, to_b: Walk {
    if to_a.leads(mask, seams, middle, a) and to_b.leads(mask, seams, middle, b) {
      are_joined(mask, seams, a, b)
    }
  } by {
    prove Walk { pixels: to_a.pixels.reversed() + to_b.pixels[1..] }.leads(mask, seams, a, b)
  }
}

pub proof fn a_run_is_joined(mask: Mask, seams: Seams, first: Pixel, last: Pixel) {
  require first.y == last.y, first.x <= last.x
  require every x in first.x..last.x + 1 { mask.covers(x, first.y) }
  require every x in first.x + 1..last.x + 1 { not seams.left.covers(x, first.y) }
  decreases last.x - first.x
  claim are_joined(mask, seams, first, last)

  if first == last {
    neighbors_are_joined(mask, seams, first, last)
  } else {
    next = Pixel { x: first.x + 1, y: first.y }
    a_run_is_joined(mask, seams, next, last)
    joined_pixels_share_an_area(mask, seams, first, next)
  }
}

pub proof fn a_lone_pixel_is_its_own_area(mask: Mask, seams: Seams, pixel: Pixel) {
  require pixel.is_alone(mask, seams)
  claim every other: Pixel {
    if are_joined(mask, seams, pixel, other) { other == pixel }
  }
}
