// The shield's colors before hatching, as a mask for each color.
import ./mask { Mask }

pub type Canvas { pub readonly shield: Mask, pub readonly planes: List<Mask> }
  claim @shield.top == 0 and @shield.ends_at_its_width()
  claim every color in 0..@planes.size { @planes[color].has_bounds_of(@shield) }

  // Every pixel of the shield has a color.
  claim every x: Int, y: Int {
    if @shield.covers(x, y) {
      any color in 0..@planes.size { @planes[color].covers(x, y) }
    }
  }

  // A pixel that has a color is in the shield, and has no other.
  claim every color in 0..@planes.size {
    every x: Int, y: Int {
      if @planes[color].covers(x, y) {
        @shield.covers(x, y)
          and every other in 0..@planes.size { other == color or not @planes[other].covers(x, y) }
      }
    }
  }

// This is -1 outside the shield.
pub spec fn Canvas.color_at(self, x: Int, y: Int) -> Int {
  opaque

  claim -1 <= result < @planes.size and (result >= 0) == @shield.covers(x, y)
  claim every color in 0..@planes.size { @planes[color].covers(x, y) == (color == result) }

  @planes.find_where(plane => plane.covers(x, y)) else -1
}

// The whole shield starts with color 0.
pub fn Canvas.new(take shield: Mask, color_count: Size) -> Canvas {
  require color_count > 0, shield.top == 0
  proved require shield.ends_at_its_width()
  claim result.shield == shield and result.planes.size == color_count

  var planes = List.filled(color_count, shield)
  for color in 1..color_count { planes[color].words.fill(0) }
  Canvas { shield, planes }
}

pub fn Canvas.paint(edit self, region: Mask, color: Size) {
  require color < @planes.size, region.width == @shield.width

  // The region takes this color as far as it's in the shield, and the other pixels keep theirs.
  claim @shield == old @shield and @planes.size == old @planes.size
  claim every x: Int, y: Int {
    @color_at(x, y)
      == if region.covers(x, y) and @shield.covers(x, y) {
        color
      } else {
        (old self).color_at(x, y)
      }
  }

  for next in 0..@planes.size {
    set_region(edit @planes[next], region, @shield, next == color)
  }

  // A pixel that lost its color has the new one.
  prove every x: Int, y: Int {
    if region.covers(x, y) and @shield.covers(x, y) { @planes[color].covers(x, y) }
  }
}

pub fn Canvas.exchange(edit self, region: Mask, first: Size, second: Size) {
  require first < @planes.size,
    second < @planes.size,
    first != second,
    region.width == @shield.width

  // In the region, each of the two colors becomes the other. Nothing else changes.
  claim @shield == old @shield and @planes.size == old @planes.size
  claim every x: Int, y: Int {
    was = (old self).color_at(x, y)
    @color_at(x, y) == if region.covers(x, y) { partner(was, first, second) } else { was }
  }

  @planes.edit_two(first, second, (edit a, edit b) => swap_region(edit a, edit b, region))
}

pub spec fn partner(color: Int, first: Int, second: Int) -> Int {
  if color == first { second } else if color == second { first } else { color }
}

fn swap_region(edit a: Mask, edit b: Mask, region: Mask) {
  proved require a.has_bounds_of(b), region.width == a.width, a.top == 0
  claim a.has_bounds_of(old a) and b.has_bounds_of(old b)
  claim every x: Int, y: Int {
    a.covers(x, y) == (if region.covers(x, y) { old b } else { old a }).covers(x, y)
      and b.covers(x, y) == (if region.covers(x, y) { old a } else { old b }).covers(x, y)
  }

  swap_words(edit a.words, edit b.words, region.words, region.start())
  prove every at: Int, y: Int {
    a.word(at, y) == select(region.word(at, y), (old b).word(at, y), (old a).word(at, y))
  }

  prove every at: Int, y: Int {
    b.word(at, y) == select(region.word(at, y), (old a).word(at, y), (old b).word(at, y))
  }
}

fn swap_words(edit a: [u64], edit b: [u64], region: [u64], start: Size) {
  require a.size == b.size, start + region.size <= a.size
  claim every at in 0..a.size {
    inside = region.get(at - start) else 0
    a[at] == select(inside, (old b)[at], (old a)[at])
      and b[at] == select(inside, (old a)[at], (old b)[at])
  }

  for at in start..start + region.size {
    inside = region[at - start]
    (a[at], b[at]) = (select(inside, b[at], a[at]), select(inside, a[at], b[at]))
  }
}

fn set_region(edit plane: Mask, region: Mask, shield: Mask, is_set: Bool) {
  proved require plane.has_bounds_of(shield), region.width == shield.width, shield.top == 0
  claim plane.has_bounds_of(shield)
  claim every x: Int, y: Int {
    plane.covers(x, y)
      == if region.covers(x, y) and shield.covers(x, y) { is_set } else { (old plane).covers(x, y) }
  }

  start = region.start()
  ink = if is_set { u64.max_value() } else { 0 }
  edit words = plane.words[..]
  for at in start..start + region.words.size {
    words[at] = select(region.words[at - start] & shield.words[at], ink, words[at])
  }

  prove every at: Int, y: Int {
    plane.word(at, y)
      == select(region.word(at, y) & shield.word(at, y), ink, (old plane).word(at, y))
  }
}

inline fn select(mask: u64, inside: u64, outside: u64) -> u64 {
  claim every bit in 0..64 {
    has_bit(result, bit)
      == if has_bit(mask, bit) { has_bit(inside, bit) } else { has_bit(outside, bit) }
  } by bits

  (inside & mask) | (outside & ~mask)
}
