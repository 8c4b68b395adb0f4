// Helpers for tests that compare arms with the same ones in twin colors. A color with a digit after
// its name is a twin: another color, with the same pattern.
import ./area { Area }
import ./catalog
import ./geometry { Width }
import ./key { Key }
import ./mask { Mask }
import ./plate { Plate, draw }

pub type TestLine = Int where 0 <= it <= 4

fn twin_color_plate(description: Str, width: Width, line: Size) -> Plate {
  entries = ["", "0", "1", "2", "3", "4"].map(n => {
    "(.{n} blank) (a{n} vertical (every 7)) (b{n} blank) (c{n} dots (every 6))"
  })

  key = Key.parse(entries.join(""))
  draw(catalog.parse("(shield x {description})", key)[0], key, width, line)
}

pub fn ink_of(description: Str, width: Width, line: Size) -> Mask {
  twin_color_plate(description, width, line).ink
}

// It leaves out lone pixels, since whether one is a tip depends on the colors at its corners.
pub fn flagged_areas(description: Str, width: Width, line: Size) -> Set<Area> {
  Set.of(twin_color_plate(description, width, line).notes.filter_map(note => {
    if note is :small_area(_, area) and area.pixels > 1 { area } else { none }
  }))
}
