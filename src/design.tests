import random
import ./drawings { drawing_of, full_mask, mask_where, random_shape, rectangle }
import ./model

type TestWidth = Int where 1 <= it <= 130

fn anywhere() -> Source {
  Source { word: "", position: Position { line: 1, column: 1 } }
}

fn plain(color: Size) -> Design { :plain(color, anywhere()) }

fn columns(left: F64, right: F64) -> Shape { rectangle(left, 0.0, right, 1.0) }

// Paints a shield of one row in three colors, and shows each color's mask.
fn painted_row(design: Design) -> List<Text> {
  var canvas = Canvas.new(full_mask(6, 1), 3)
  _ = design.paint(edit canvas)
  canvas.planes.map(drawing_of)
}

fn random_design(edit rng: random.Rng, width: Int, depth: Int) -> Design {
  if depth == 0 or rng.chance(0.2) { return plain(rng.below(4)) }
  layers = List.filled_by(rng.below(4), _ => {
    color = rng.below(4)
    Layer {
      shape: random_shape(edit rng, width, 6),
      fill: if rng.chance(0.4) {
        :exchange(Exchange {
          first: color,
          second: (color + 1 + rng.below(3)) % 4,
          source: anywhere(),
        })
      } else {
        :cover(random_design(edit rng, width, depth - 1))
      },
    }
  })

  :layered(random_design(edit rng, width, depth - 1), layers)
}

test "a layer inside another is cut off at that one's edge" {
  inner: Design = :layered(plain(1), [Layer { shape: columns(2.0, 6.0), fill: :cover(plain(2)) }])
  expect painted_row(:layered(plain(0), [Layer { shape: columns(1.0, 4.0), fill: :cover(inner) }]))
    == ["#...##", ".#....", "..##.."]
}

test "each pixel has just the color that the plain version gives it" (seed: u32, width: TestWidth) {
  var rng = random.new(seed)
  shield = mask_where(width, 0, 6, (_, _) => rng.chance(0.9))
  design = random_design(edit rng, width, 2)
  var canvas = Canvas.new(shield, 4)
  _ = design.paint(edit canvas)
  for color, plane in canvas.planes {
    expect plane == mask_where(
      width,
      0,
      6,
      (x, y) => shield.has(x, y) and model.color_at(design, x, y) == color,
    )
  }
}
