// Helpers that make and show masks a pixel at a time.
import ./mask { Mask }

pub fn mask_where(width: Size, top: Size, bottom: Size, has: fn(Int, Int) -> Bool) -> Mask {
  var mask = Mask.empty(width, top, bottom)
  for y in top..bottom {
    for x in 0..width {
      if has(x, y) { mask.row(y)[x / 64] |= u64(1) << (x % 64) }
    }
  }

  mask
}

// Reads a drawing such as "#. .#", which has a word for each row.
pub fn mask_of(drawing: Str) -> Mask {
  rows = drawing.words().list()
  mask_where(rows[0].size, 0, rows.size, (x, y) => rows[y][x] == '#')
}

pub fn drawing_of(mask: Mask) -> Text {
  var drawing = ""
  for y in 0..mask.bottom {
    if y > 0 { drawing.push(' ') }
    for x in 0..mask.width {
      drawing.push(if mask.has(x, y) { '#' } else { '.' })
    }
  }

  drawing
}
