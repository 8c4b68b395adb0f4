// Draws a coat of arms at one size. Nothing is scaled from another size.
import ./arms { Arms }
import ./canvas { Canvas }
import ./design { Source }
import ./engraving { Hatching, engrave }
import ./geometry { Frame, Vector, Width, shield_outline }
import ./key { Key }
import ./layout { lay_out }
import ./mask { Mask }
import ./note { Note }
import ./shape { fill_rings }

pub data Plate { ink: Mask, notes: List<Note> }

pub fn draw(arms: Arms, key: Key, width: Width, line: Size) -> Plate {
  height = (6 * width).ceil_div(5)
  frame = Frame {
    center: Vector(F64(width) / 2.0, F64(height) / 2.0),
    width: F64(width),
    height: F64(height),
  }

  outline = shield_outline(frame)
  var canvas = Canvas.new(fill_rings([outline], width, 0, height), arms.colors.size)
  lost = lay_out(arms.field, frame, :rings([outline])).paint(edit canvas)
  hatchings = arms.colors.map(color => Hatching {
    pattern: key.patterns[color],
    room_needed: key.room_needed(color),
  })

  engraving = engrave(canvas, hatchings, line)

  // One word can stand for several parts, as it does in a figure with several places.
  var copies_lost = Map<Source, Int>(), notes = List<Note>()
  for source in lost.sorted_by(each => (each.position.line, each.position.column)) {
    copies_lost.increment(source)
  }

  for source, copies in copies_lost { notes.push(:lost(source, copies)) }
  for color, areas in engraving.small_areas {
    for area in areas { notes.push(:small_area(arms.colors[color], area)) }
  }

  Plate { ink: engraving.ink, notes }
}
