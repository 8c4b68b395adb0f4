import ./shape { fill_rings }

fn square(side: F64) -> Frame {
  Frame { center: Vector(side / 2.0, side / 2.0), width: side, height: side }
}

test "a wavy line is within a tenth of a pixel of a cosine" {
  repeats = each(1, 5, 40)
  above = fill_rings([Line { style: :wavy, repeats }.first_side(:fess, square(200.0))], 200, 0, 200)
  wavelength = 200.0 / F64(repeats)
  for x in 0..200 {
    height = 100.0 - 0.13 * wavelength * (tau * (F64(x) - 99.5) / wavelength).cos()
    for y in 0..200 {
      below = F64(y) + 0.5 - height
      if below.abs() > 0.1 { expect above.has(x, y) == (below < 0.0) }
    }
  }
}

test "a line in a frame that's far thinner than a pixel is straight" {
  sliver = square(200.0).part(0.5, 0.5, 1.0, 1.0e-12)
  expect Line { style: each(Style.all), repeats: 5 }.first_side(:fess, sliver).size == 4
}
