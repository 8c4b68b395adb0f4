// The shield's colors before hatching, as a mask for each color. The claims name a pixel by its
// word's position in the whole picture, and its bit in that word.
import ./mask { Mask }

pub type Canvas { pub readonly shield: Mask, pub readonly planes: List<Mask> }
  claim every color in 0..@planes.size { @planes[color].words.size == @shield.words.size }

  // Every pixel of the shield has a color.
  claim every at in 0..@shield.words.size, bit in 0..64 {
    if has_bit(@shield.words[at], bit) {
      any color in 0..@planes.size { has_bit(@planes[color].words[at], bit) }
    }
  }

  // A pixel that has a color is in the shield, and has no other.
  claim every color in 0..@planes.size, at in 0..@shield.words.size, bit in 0..64 {
    if has_bit(@planes[color].words[at], bit) {
      has_bit(@shield.words[at], bit) and every other in 0..@planes.size {
        other == color or not has_bit(@planes[other].words[at], bit)
      }
    }
  }

// The whole shield starts with color 0.
pub fn Canvas.new(take shield: Mask, color_count: Size) -> Canvas {
  require color_count > 0, shield.top == 0

  var planes = List.filled(color_count, shield)
  for color in 1..color_count { planes[color].words.fill(0) }
  Canvas { shield, planes }
}

pub fn Canvas.paint(edit self, region: Mask, color: Size) {
  require color < @planes.size

  // The region takes this color as far as it's in the shield, and the other pixels keep theirs.
  claim @shield == old @shield and @planes.size == old @planes.size
  claim every plane in 0..@planes.size, at in 0..@shield.words.size, bit in 0..64 {
    has_bit(@planes[plane].words[at], bit)
      == if covers(region, at, bit) and has_bit(@shield.words[at], bit) {
        plane == color
      } else {
        has_bit((old @planes)[plane].words[at], bit)
      }
  }

  for next in 0..@planes.size {
    set_region(edit @planes[next].words, region, @shield.words, next == color)
  }

  // A pixel that lost its color has the new one.
  prove every at in 0..@shield.words.size, bit in 0..64 {
    if covers(region, at, bit) and has_bit(@shield.words[at], bit) {
      has_bit(@planes[color].words[at], bit)
    }
  }
}

pub fn Canvas.exchange(edit self, region: Mask, first: Size, second: Size) {
  require first < @planes.size, second < @planes.size, first != second

  // In the region, each of the two colors becomes the other. Nothing else changes.
  claim @shield == old @shield and @planes.size == old @planes.size
  claim every color in 0..@planes.size, at in 0..@shield.words.size, bit in 0..64 {
    has_bit((old @planes)[color].words[at], bit) == has_bit(
      @planes[
        if covers(region, at, bit) { partner(color, first, second) } else { color }
      ].words[at],
      bit,
    )
  }

  @planes.edit_two(
    first,
    second,
    (edit a, edit b) => swap_region(edit a.words, edit b.words, region),
  )
}

spec fn partner(color: Int, first: Int, second: Int) -> Int {
  if color == first { second } else if color == second { first } else { color }
}

fn swap_region(edit a: [u64], edit b: [u64], region: Mask) {
  require a.size == b.size
  claim every at in 0..a.size, bit in 0..64 {
    if covers(region, at, bit) {
      has_bit(a[at], bit) == has_bit((old b)[at], bit)
        and has_bit(b[at], bit) == has_bit((old a)[at], bit)
    } else {
      has_bit(a[at], bit) == has_bit((old a)[at], bit)
        and has_bit(b[at], bit) == has_bit((old b)[at], bit)
    }
  }

  start = region.start()
  for at in start..start + region.words.size {
    inside = region.words[at - start]
    (a[at], b[at]) = (select(inside, b[at], a[at]), select(inside, a[at], b[at]))
  }
}

fn set_region(edit plane: [u64], region: Mask, shield: [u64], is_set: Bool) {
  require plane.size == shield.size
  claim every at in 0..plane.size, bit in 0..64 {
    has_bit(plane[at], bit)
      == if covers(region, at, bit) and has_bit(shield[at], bit) {
        is_set
      } else {
        has_bit((old plane)[at], bit)
      }
  }

  start = region.start()
  ink = if is_set { u64.max_value() } else { 0 }
  for at in start..start + region.words.size {
    plane[at] = select(region.words[at - start] & shield[at], ink, plane[at])
  }
}

inline fn select(mask: u64, inside: u64, outside: u64) -> u64 {
  claim every bit in 0..64 {
    has_bit(result, bit)
      == if has_bit(mask, bit) { has_bit(inside, bit) } else { has_bit(outside, bit) }
  } by bits

  (inside & mask) | (outside & ~mask)
}

spec fn covers(region: Mask, at: Int, bit: Int) -> Bool {
  start = region.top * region.width.ceil_div(64)
  start <= at < start + region.words.size and has_bit(region.words[at - start], bit)
}
