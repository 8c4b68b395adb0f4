// Helpers that make shapes, masks and designs for tests, and show or compare them.
import random
import scan { Position }
import ./canvas { Canvas }
import ./design { Design, Exchange, Layer, Role, Source }
import ./mask { Mask }
import ./seams { Seams }
import ./shape { Point, Shape }

pub fn mask_where(width: Size, top: Size, bottom: Size, has: fn(Int, Int) -> Bool) -> Mask {
  var mask = Mask.empty(width, top, bottom)
  for y in top..bottom {
    for x in 0..width {
      if has(x, y) { mask.row(y)[x / 64] |= u64(1) << (x % 64) }
    }
  }

  mask
}

// Reads a drawing such as "#. .#", which has a word for each row.
pub fn mask_of(drawing: Str) -> Mask {
  rows = drawing.words().list()
  mask_where(rows[0].size, 0, rows.size, (x, y) => rows[y][x] == '#')
}

pub fn drawing_of(mask: Mask) -> Text {
  var drawing = ""
  for y in 0..mask.bottom {
    if y > 0 { drawing.push(' ') }
    for x in 0..mask.width {
      drawing.push(if mask.has(x, y) { '#' } else { '.' })
    }
  }

  drawing
}

pub fn full_mask(width: Size, height: Size) -> Mask { mask_where(width, 0, height, (_, _) => true) }

pub fn count_shared(take mask: Mask, other: Mask) -> Int {
  mask.intersect(other)
  mask.count()
}

// Expects a seam between just those neighbors in the shield that have an edge between them, seen
// from either one.
pub fn expect_seams(seams: Seams, shield: Mask, is_edge: fn((Int, Int), (Int, Int)) -> Bool) {
  for (mask, dx, dy) in [(seams.left, 1, 0), (seams.above, 0, 1)] {
    expected = mask_where(shield.width, 0, shield.bottom, (x, y) => {
      here = (x, y)
      there = (x - dx, y - dy)
      shield.has(x, y)
        and shield.has(there.0, there.1)
        and (is_edge(here, there) or is_edge(there, here))
    })

    expect mask_where(shield.width, 0, shield.bottom, (x, y) => mask.has(x, y)) == expected
  }
}

pub fn rectangle(left: F64, top: F64, right: F64, bottom: F64) -> Shape {
  :rings([
    [
      Point.near(left, top),
      Point.near(right, top),
      Point.near(right, bottom),
      Point.near(left, bottom),
    ],
  ])
}

// The corners are at half pixels, so that edges often pass exactly through a pixel's center. Some
// are outside the picture.
pub fn random_shape(edit rng: random.Rng, width: Int, height: Int) -> Shape {
  match rng.below(8) {
    0 => :union(random_shape(edit rng, width, height), random_shape(edit rng, width, height))
    1 => :difference(random_shape(edit rng, width, height), random_shape(edit rng, width, height))
    else => :rings(List.filled_by(1 + rng.below(2), _ => List.filled_by(rng.below(7), _ => {
      Point {
        x: 128 * (rng.below(2 * width + 20) - 10),
        y: 128 * (rng.below(2 * height + 20) - 10),
      }
    })))
  }
}

// Has three colors, on a shield with one corner missing.
pub fn random_canvas(edit rng: random.Rng, width: Size, height: Size) -> Canvas {
  var canvas = Canvas.new(mask_where(width, 0, height, (x, y) => x + y > 3), 3)
  for color in [1, 2, 0, 1] {
    canvas.paint(random_shape(edit rng, width, height).mask(canvas.shield), color)
  }

  canvas
}

pub fn on_line(line: Int) -> Source { Source { word: "", position: Position { line, column: 1 } } }

fn add_source(edit sources: List<Source>) -> Source {
  sources.push(on_line(sources.size + 1))
  on_line(sources.size)
}

// Each part gets a source of its own, which is added to the list.
pub fn random_design(
  edit rng: random.Rng,
  edit sources: List<Source>,
  width: Int,
  height: Int,
  depth: Int,
) -> Design {
  if depth == 0 or rng.chance(0.2) { return :plain(rng.below(4), add_source(edit sources)) }
  layers = List.filled_by(rng.below(4), _ => {
    color = rng.below(4)
    Layer {
      shape: random_shape(edit rng, width, height),
      fill: if rng.chance(0.4) {
        :exchange(Exchange {
          first: color,
          second: (color + 1 + rng.below(3)) % 4,
          source: add_source(edit sources),
        })
      } else {
        :cover(random_design(edit rng, edit sources, width, height, depth - 1))
      },
      role: Role.all[rng.below(Role.all.size)],
      is_ruled: rng.chance(0.5),
    }
  })

  :layered(random_design(edit rng, edit sources, width, height, depth - 1), layers)
}
