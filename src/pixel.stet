// What the claims mean by an area: the pixels of a mask that are joined side to side.
import ./mask { Mask }

pub spec data Pixel { x: Int, y: Int }

pub spec fn Pixel.is_in(self, mask: Mask) -> Bool { mask.covers(@x, @y) }

pub spec fn Pixel.is_beside(self, other: Pixel) -> Bool {
  (@x - other.x).abs() + (@y - other.y).abs() == 1
}

pub spec fn Pixel.is_alone(self, mask: Mask) -> Bool {
  not (mask.covers(@x - 1, @y)
    or mask.covers(@x + 1, @y)
    or mask.covers(@x, @y - 1)
    or mask.covers(@x, @y + 1))
}

pub spec fn Pixel.is_in_larger_area(self, mask: Mask) -> Bool {
  @is_in(mask) and not @is_alone(mask)
}

// Whether this pixel is an area by itself, and touches a larger one at a corner.
pub spec fn Pixel.is_tip(self, mask: Mask) -> Bool {
  opaque

  @is_alone(mask)
    and (Pixel { x: @x - 1, y: @y - 1 }.is_in_larger_area(mask)
      or Pixel { x: @x + 1, y: @y - 1 }.is_in_larger_area(mask)
      or Pixel { x: @x - 1, y: @y + 1 }.is_in_larger_area(mask)
      or Pixel { x: @x + 1, y: @y + 1 }.is_in_larger_area(mask))
}

pub spec data Walk { pixels: List<Pixel> }

pub spec fn Walk.leads(self, mask: Mask, from: Pixel, to: Pixel) -> Bool {
  @pixels.size > 0
    and @pixels[0] == from
    and @pixels[@pixels.size - 1] == to
    and (every pixel in @pixels { pixel.is_in(mask) })
    and every step in 1..@pixels.size { @pixels[step - 1].is_beside(@pixels[step]) }
}

// Whether two pixels are in the same area of the mask.
pub spec fn are_joined(mask: Mask, a: Pixel, b: Pixel) -> Bool {
  opaque

  claim if result { a.is_in(mask) and b.is_in(mask) }

  any walk: Walk { walk.leads(mask, a, b) }
}

pub proof fn neighbors_are_joined(mask: Mask, a: Pixel, b: Pixel) {
  require a.is_in(mask), b.is_in(mask), a == b or a.is_beside(b)
  claim are_joined(mask, a, b)

  prove Walk { pixels: if a == b { [a] } else { [a, b] } }.leads(mask, a, b)
}

pub proof fn joined_pixels_share_an_area(mask: Mask, a: Pixel, b: Pixel) {
  require are_joined(mask, a, b)
  claim every c: Pixel { are_joined(mask, a, c) == are_joined(mask, b, c) }

  neighbors_are_joined(mask, a, a)
  joined_by_way_of(mask, a, b, a)
}

proof fn joined_by_way_of(mask: Mask, middle: Pixel, a: Pixel, b: Pixel) {
  claim if are_joined(mask, middle, a) and are_joined(mask, middle, b) { are_joined(mask, a, b) }

  prove every to_a: Walk, to_b: Walk {
    if to_a.leads(mask, middle, a) and to_b.leads(mask, middle, b) { are_joined(mask, a, b) }
  } by {
    prove Walk { pixels: to_a.pixels.reversed() + to_b.pixels[1..] }.leads(mask, a, b)
  }
}

pub proof fn a_run_is_joined(mask: Mask, first: Pixel, last: Pixel) {
  require first.y == last.y, first.x <= last.x
  require every x in first.x..last.x + 1 { mask.covers(x, first.y) }
  decreases last.x - first.x
  claim are_joined(mask, first, last)

  if first == last {
    neighbors_are_joined(mask, first, last)
  } else {
    next = Pixel { x: first.x + 1, y: first.y }
    a_run_is_joined(mask, next, last)
    joined_pixels_share_an_area(mask, first, next)
  }
}

pub proof fn a_lone_pixel_is_its_own_area(mask: Mask, pixel: Pixel) {
  require pixel.is_alone(mask)
  claim every other: Pixel {
    if are_joined(mask, pixel, other) { other == pixel }
  }
}
