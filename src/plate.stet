// Draws a coat of arms at one size. Nothing is scaled from another size.
import ./area { Area }
import ./arrange { arrange_groups, model_width }
import ./arms { Arms }
import ./canvas { Canvas }
import ./design { Design, Source }
import ./edges { is_exchange_edge, is_ruled_off }
import ./engraving { Borders, Hatching, engrave, is_clear, needs_note }
import ./geometry { Frame, Vector, Width, shield_outline }
import ./key { Key }
import ./layout { Layout }
import ./mask { Mask }
import ./note { Note }
import ./painting { Painting }
import ./pixel { Pixel }
import ./ruling { Ruling, is_near }
import ./shape { fill_rings, rings_cover }

// `canvas` has the colors before hatching.
pub data Plate {
  ink: Mask,
  notes: List<Note>,
  canvas: ProofOnly<Canvas>,
  ruling: ProofOnly<Ruling>,
  borders: ProofOnly<Borders>,
}

pub fn draw(arms: Arms, key: Key, width: Width, line: Size) -> Plate {
  claim result.ink.width == width
    and result.ink.top == 0
    and result.ink.bottom == (6 * width).ceil_div(5)

  // Just the pixels inside the shield's outline have a color, and it's the one that the layout
  // gives.
  claim every x in 0..width, y in 0..result.ink.bottom {
    if rings_cover([shield_outline(frame_of(width))], x, y) {
      0 <= result.canvas.color_at(x, y) < arms.colors.size
        and result.canvas.color_at(x, y) == design_of(arms, width).color_at(x, y)
    } else {
      not result.canvas.shield.covers(x, y)
    }
  }

  // The ruled lines are those of the layout, and no others.
  claim result.ruling.thickness == line
    and result.ruling.is_unbroken(design_of(arms, width), result.canvas.shield)
    and result.ruling.keeps_to_edges(design_of(arms, width), result.canvas.shield)

  // The borders are those lines and the edges of counterchanges, and nothing else.
  claim result.borders.thickness == line and result.borders.ruled == result.ruling.ink
  claim every a: Pixel, b: Pixel {
    a.touches(b, result.borders.seams)
      == (a.touches(b, result.ruling.seams)
        and not is_exchange_edge(design_of(arms, width), result.canvas.shield, a, b)
        and not is_exchange_edge(design_of(arms, width), result.canvas.shield, b, a))
  }

  // Whatever their colors, the two sides of a ruled line never run together on the paper.
  claim every pixel: Pixel, other: Pixel {
    if is_ruled_off(design_of(arms, width), result.canvas.shield, pixel, other)
        and is_near(pixel, other, line) {
      pixel.is_in(result.ink)
    }
  }

  // No area carries on across a counterchange's edge, however thin the outlines are.
  claim every pixel: Pixel, other: Pixel {
    if is_exchange_edge(design_of(arms, width), result.canvas.shield, pixel, other) {
      not pixel.touches(other, result.borders.seams)
    }
  }

  // Clear of the outlines, a pixel is the key's pattern for its color, laid from the picture's
  // corner. So that pattern is the same in every area and at every size.
  claim every x in 0..width, y in 0..result.ink.bottom {
    color = result.canvas.color_at(x, y)
    result.ink.covers(x, y)
      == if is_clear(result.canvas, color, x, y, result.borders) {
        key.patterns[arms.colors[color]].covers(x, y)
      } else {
        result.canvas.shield.covers(x, y)
      }
  }

  // Every area that's too small to show its pattern has a note, with its color and its rectangle.
  claim every color, name in arms.colors {
    every pixel: Pixel {
      if needs_note(result.canvas, color, pixel, key.room_needed(name), result.borders) {
        any note in result.notes {
          note is :small_area(noted, area)
            and noted == name
            and area.is_around(result.canvas.planes[color], result.borders.seams, pixel)
        }
      }
    }
  }

  // No other area is called too small.
  claim every note in result.notes {
    if note is :small_area(noted, area) {
      any color, name in arms.colors {
        noted == name and any pixel: Pixel {
          needs_note(result.canvas, color, pixel, key.room_needed(name), result.borders)
            and area.is_around(result.canvas.planes[color], result.borders.seams, pixel)
        }
      }
    }
  }

  // A color or a counterchange that is seen at no pixel, in any of its places, has a note.
  claim every part: Source {
    design = design_of(arms, width)
    if design.has_part(part) and not design.shows_in(result.canvas.shield, part) {
      any note in result.notes { note is :undrawn(source, _) and source == part }
    }
  }

  // So does a field whose stripes are finer than a pixel, whatever lies on it.
  claim every field in layout_of(arms, width).too_fine {
    any note in result.notes { note is :undrawn(source, _) and source == field }
  }

  shield = fill_rings([shield_outline(frame_of(width))], width, 0, height_of(width))
  Layout { design, too_fine } = layout_of(arms, width)
  ruling = Ruling.of(design, shield, line)
  spec ruling_made = ruling
  Painting { canvas, seams, lost } = Painting.of(design, shield, arms.colors.size, ruling.seams)
  borders = Borders { thickness: line, ruled: ruling.ink, seams }
  hatchings = arms.colors.map(color => Hatching {
    pattern: key.patterns[color],
    room_needed: key.room_needed(color),
  })

  prove every color in 0..hatchings.size {
    hatchings[color].pattern == key.patterns[arms.colors[color]]
  }

  engraving = engrave(canvas, hatchings, borders)
  var notes = notes_on_undrawn(lost + too_fine)
  note_small_areas(edit notes, arms.colors, engraving.small_areas)
  Plate {
    ink: engraving.ink,
    notes,
    canvas: proof_only(canvas),
    ruling: proof_only(ruling_made),
    borders: proof_only(borders),
  }
}

fn notes_on_undrawn(undrawn: [Source]) -> List<Note> {
  claim every note in result { note is :undrawn(_, _) }
  claim every each in undrawn {
    any note in result { note is :undrawn(source, _) and source == each }
  }

  // One word can be listed several times, as it is in a figure with several places.
  var copies = Map<Source, Int>()
  in_order = undrawn.sorted_by(each => (each.position.line, each.position.column))
  for at, source in in_order {
    invariant every done in 0..at { copies.has(in_order[done]) }

    copies.increment(source)
  }

  copies.entry_list().map(entry => Note.undrawn(entry.key, entry.value))
}

fn note_small_areas(edit notes: List<Note>, names: [Text], small_areas: [List<Area>]) {
  require names.size == small_areas.size
  claim (old notes).is_prefix_of(notes)
  claim every color, areas in small_areas {
    every area in areas { notes.has(:small_area(names[color], area)) }
  }

  claim every note in notes {
    (old notes).has(note)
      or note is :small_area(name, area)
        and any color, areas in small_areas { name == names[color] and areas.has(area) }
  }

  for color, areas in small_areas {
    for area in areas { notes.push(:small_area(names[color], area)) }
  }
}

fn height_of(width: Width) -> Size { (6 * width).ceil_div(5) }

fn frame_of(width: Width) -> Frame {
  (across, down) = (F64(width), F64(height_of(width)))
  Frame {
    center: Vector(across / 2.0, down / 2.0),
    width: across,
    height: down,
    stretch: down / (1.2 * across),
  }
}

// This is only for claims and tests. Drawing needs the whole layout.
pub fn design_of(arms: Arms, width: Width) -> Design { layout_of(arms, width).design }

fn layout_of(arms: Arms, width: Width) -> Layout {
  frame = frame_of(width)
  field = arrange_groups(arms.field, frame_of(model_width), frame)
  Layout.of(field, frame, :rings([shield_outline(frame)]))
}
