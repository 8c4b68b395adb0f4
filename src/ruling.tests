import random
import ./design { Exchange, Fill, Layer, Role, Source }
import ./drawings {
  drawing_of, expect_seams, full_mask, mask_where, on_line, random_design, rectangle,
}
import ./model

type TestWidth = Int where 1 <= it <= 130
type TestLine = Int where 0 <= it <= 4

fn plain() -> Design { :plain(0, on_line(1)) }

fn columns(left: F64, right: F64, role: Role, take fill: Fill = :cover(plain())) -> Layer {
  Layer { shape: rectangle(left, 0.0, right, 9.0), fill, role }
}

fn with_line(take layer: Layer) -> Layer { Layer { ..layer, is_ruled: true } }

// Shows the ruled pixels in the middle row of a shield 12 pixels wide, without those of its rim.
fn middle_row(design: Design, thickness: Size = 3) -> Text {
  ruled = Ruling.of(design, full_mask(12, 9), thickness).ink
  drawing_of(mask_where(12, 0, 1, (x, _) => thickness <= x < 12 - thickness and ruled.has(x, 4)))
}

fn halves() -> Design { :layered(plain(), [with_line(columns(0.0, 6.0, :part))]) }

test "each part gives up half of a ruled line" {
  thickness = each(0..4)
  expect middle_row(halves(), thickness)
    == ["............", ".....#......", ".....##.....", "....###....."][thickness]
}

test "a charge hides just the pixels that it covers, and an exchange hides none" {
  expect middle_row(:layered(halves(), [columns(4.0, 7.0, :charge)])) == "............"
  expect middle_row(:layered(halves(), [columns(6.0, 9.0, :charge)])) == "....##......"
  exchange: Fill = :exchange(Exchange { first: 0, second: 1, source: on_line(2) })
  expect middle_row(:layered(halves(), [columns(4.0, 7.0, :charge, exchange)])) == "....###....."
}

test "a ruled charge hides the line beneath it, and has one of its own" {
  expect middle_row(:layered(halves(), [with_line(columns(3.0, 9.0, :charge))]), 2)
    == "..##....##.."
}

test "there's no line if one part is cut off altogether" {
  expect middle_row(:layered(halves(), [columns(0.0, 6.0, :part)])) == "............"
  expect middle_row(:layered(plain(), [columns(0.0, 6.0, each(:part, :charge), :cover(halves()))]))
    == "............"
}

test "inside the rim, it rules the same pixels as the plain version" (
  seed: u32,
  width: TestWidth,
  line: TestLine,
) {
  var rng = random.new(seed), sources = List<Source>()
  shield = mask_where(width, 0, 12, (x, y) => x + y > 3)
  design = random_design(edit rng, edit sources, width, 12, 2)
  ruled = Ruling.of(design, shield, line).ink
  for y in 0..12 {
    for x in 0..width {
      if not model.has_square(shield, x, y, line + 1) { continue }
      expect (x, y, ruled.has(x, y)) == (x, y, model.is_on_ruled_line(design, x, y, line))
    }
  }
}

test "there's a seam between two parts wherever either is seen, unless lines aren't drawn" (
  seed: u32,
  width: TestWidth,
  line: TestLine,
) {
  var rng = random.new(seed), sources = List<Source>()
  shield = mask_where(width, 0, 12, (x, y) => x + y > 3)
  design = random_design(edit rng, edit sources, width, 12, 2)
  seams = Ruling.of(design, shield, line).seams
  expect_seams(seams, shield, (here, there) => line > 0 and model.is_ruled_off(design, here, there))
}
