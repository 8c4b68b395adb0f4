// hatch ARMS --key KEY --width PIXELS --out FOLDER
import cli
import io
import system
import ./catalog
import ./form { Mistake }
import ./geometry { Width }
import ./key { Key }
import ./pbm
import ./plate { Plate }
import ./png

// Nothing is written until all of the key and the arms have been read without a mistake.
claim before io.make_folders(_, _) { Key.parse returned _ and catalog.parse returned _ }
claim before save_plate(_, _, _) { Key.parse returned _ and catalog.parse returned _ }
claim never uses files except [files.read, io.make_folders, save_plate]

// A plate loses no note between being drawn and being saved.
claim before save_plate(saved, _, _) {
  last plate.draw returned drawn and saved.notes == drawn.notes
}

type Format = png | pbm

// Draws coats of arms in black and white, with hatching for their colors.
data Options {
  arms: cli.File,         // the shields to draw
  key: cli.File,          // the pattern for each color
  widths: List<Width>,    // how wide to draw them; repeat it for more sizes
  out: cli.File,          // where to save the pictures
  line: u8 = 3,           // how thick the outlines are
  format: Format = :png,  // the kind of file to save
  dpi: png.Dpi = 600,     // the resolution that a PNG records
} where widths.size > 0, "--width is required"

Options is cli.Cli {
  arms as "ARMS",
  key as "-k --key FILE",
  widths as "-w --width PIXELS",
  out as "-o --out FOLDER",
  line as "--line PIXELS",
  format as "--format"
}

type BadInput { message: Text }

fn read_input<T: Owned>(file: cli.File, parse: fn(Str) -> T fails Mistake) -> T {
  bytes = io.read(file.path()) catch e { fail BadInput { message: "{e.unquoted()}" } }
  parse(form.decode(bytes)) catch e {
    fail BadInput { message: "{file.setting()}:{e.position.line}:{e.position.column}: {e.message}" }
  }
}

fn run(options: Options) {
  key = read_input(options.key, text => Key.parse(text))
  shields = read_input(options.arms, text => catalog.parse(text, key))
  io.make_folders(options.out.path())
  for arms in shields {
    for width in Set.of(options.widths) {
      name = "{arms.name}-{width}.{options.format.name}"
      save_plate(plate.draw(arms, key, width, options.line), name, options)
    }
  }
}

fn save_plate(plate: Plate, name: Str, options: Options) {
  // No picture is saved unless all of its notes were printed.
  claim before io.save(_, _, _) {
    last io.write_stdout(printed) returned _ and printed == line_for_each_note(plate, name)
  }

  claim never uses files except [io.save]

  io.write_stdout(lines_of_notes(plate, name))
  io.save("{options.out.path()}/{name}", match options.format {
    :png => png.encode(plate.ink, options.dpi)
    :pbm => pbm.encode(plate.ink)
  })
}

// What has to be printed for a plate. It mustn't call lines_of_notes, which it's there to check.
spec fn line_for_each_note(plate: Plate, name: Str) -> [u8] {
  plate.notes.flat_map(note => "{name}: {note.describe(plate.ink.width, plate.ink.bottom)}\n".bytes)
}

fn lines_of_notes(plate: Plate, name: Str) -> Text {
  var lines = ""
  for note in plate.notes {
    lines.add("{name}: {note.describe(plate.ink.width, plate.ink.bottom)}\n")
  }

  lines
}

fn main() -> u8 {
  options = cli.read<Options>("hatch") catch e { return cli.report(e) }
  run(options) catch e {
    return match e {
      BadInput(input) => io.report(2, "hatch: {system.unquoted_line(input.message)}")
      io.Error(error) => io.report(1, "hatch: {error}")
    }
  }

  0
}
