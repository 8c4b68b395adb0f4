import random
import ./design { Fill, Layer }
import ./drawings {
  drawing_of, expect_seams, full_mask, mask_where, on_line, random_design, rectangle,
}
import ./model

type TestWidth = Int where 1 <= it <= 130

fn plain(color: Size) -> Design { :plain(color, on_line(1)) }

fn columns(left: F64, right: F64) -> Shape { rectangle(left, 0.0, right, 1.0) }

fn painted(design: Design, shield: Mask, color_count: Size) -> Painting {
  Painting.of(design, shield, color_count, Seams.empty(shield.width))
}

// Paints a shield of one row in three colors, and shows each color's mask.
fn painted_row(design: Design) -> List<Text> {
  painted(design, full_mask(6, 1), 3).canvas.planes.map(drawing_of)
}

test "a layer inside another is cut off at that one's edge" {
  inner: Design = :layered(plain(1), [Layer { shape: columns(2.0, 6.0), fill: :cover(plain(2)) }])
  expect painted_row(:layered(plain(0), [Layer { shape: columns(1.0, 4.0), fill: :cover(inner) }]))
    == ["#...##", ".#....", "..##.."]
}

test "each pixel has just the color that the plain version gives it" (seed: u32, width: TestWidth) {
  var rng = random.new(seed), sources = List<Source>()
  shield = mask_where(width, 0, 6, (_, _) => rng.chance(0.9))
  design = random_design(edit rng, edit sources, width, 6, 2)
  for color, plane in painted(design, shield, 4).canvas.planes {
    expect plane == mask_where(
      width,
      0,
      6,
      (x, y) => shield.has(x, y) and model.color_at(design, x, y) == color,
    )
  }
}

test "a part is lost exactly when it colors or changes four pixels or fewer" (
  seed: u32,
  width: TestWidth,
) {
  var rng = random.new(seed), sources = List<Source>()
  shield = mask_where(width, 0, 6, (_, _) => rng.chance(0.9))
  design = random_design(edit rng, edit sources, width, 6, 2)
  counts = model.pixel_counts(design, shield)
  expect painted(design, shield, 4).lost.sorted_by(source => source.position.line)
    == sources.filter(source => (counts.get(source) else 0) <= 4)
}

test "a part with four pixels is lost, and one with five isn't" {
  pixels = each(4, 5)
  fill: Fill = each(
    :cover(:plain(1, on_line(2))),
    :exchange(Exchange { first: 0, second: 1, source: on_line(2) }),
  )
  design: Design = :layered(plain(0), [Layer { shape: columns(62.0, 62.0 + F64(pixels)), fill }])
  expect painted(design, full_mask(70, 1), 2).lost == if pixels == 4 { [on_line(2)] } else { [] }
}

test "there's a seam just where a counterchange is seen to stop" (seed: u32, width: TestWidth) {
  var rng = random.new(seed), sources = List<Source>()
  shield = mask_where(width, 0, 6, (_, _) => rng.chance(0.9))
  design = random_design(edit rng, edit sources, width, 6, 2)
  seams = painted(design, shield, 4).seams
  expect_seams(seams, shield, (here, there) => model.is_exchange_edge(design, here, there))
}
