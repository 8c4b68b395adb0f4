import ./drawings { full_mask }
import ./geometry { Vector }
import ./line { Style }

test "a chevron's edges run parallel, so its arms are equally broad all along" {
  line = Line { style: each(Style.all), repeats: each(3, 5, 8) }
  size = each(0.1, 0.12, 0.2, 0.3)
  frame = Frame { center: Vector(200.0, 100.0), width: 200.0, height: 200.0 }
  chevron = Band.chevron.shape(line, size, frame).mask(full_mask(400, 300))

  // Each diagonal runs square to an arm, past the straight part near the peak.
  for diagonal in 410..510 {
    var left_arm = 0, right_arm = 0
    for x in 200..400 {
      if chevron.has(399 - x, diagonal - x) { left_arm += 1 }
      if chevron.has(x, diagonal - x) { right_arm += 1 }
    }

    for pixels in [left_arm, right_arm] {
      expect (F64(pixels) - 200.0 * size * (0.5).sqrt()).abs() < 1.0
    }
  }
}
