// hatch ARMS --key KEY --width PIXELS --out FOLDER
import cli
import io
import system
import ./catalog
import ./form { Mistake }
import ./geometry { Width }
import ./key { Key }
import ./pbm
import ./plate { Plate }
import ./png

type Format = png | pbm

// Draws coats of arms in black and white, with hatching for their colors.
data Options {
  arms: cli.File,         // the shields to draw
  key: cli.File,          // the pattern for each color
  widths: List<Width>,    // how wide to draw them; repeat it for more sizes
  out: cli.File,          // where to save the pictures
  line: u8 = 3,           // how thick the outlines are
  format: Format = :png,  // the kind of file to save
  dpi: png.Dpi = 600,     // the resolution that a PNG records
} where widths.size > 0, "--width is required"

Options is cli.Cli {
  arms as "ARMS",
  key as "-k --key FILE",
  widths as "-w --width PIXELS",
  out as "-o --out FOLDER",
  line as "--line PIXELS",
  format as "--format"
}

type BadInput { message: Text }

fn read_input<T: Owned>(file: cli.File, parse: fn(Str) -> T fails Mistake) -> T {
  text = io.read_text(file.path()) catch e { fail BadInput { message: "{e.unquoted()}" } }
  parse(text) catch e {
    fail BadInput { message: "{file.setting()}:{e.position.line}:{e.position.column}: {e.message}" }
  }
}

fn run(options: Options) {
  key = read_input(options.key, text => Key.parse(text))
  shields = read_input(options.arms, text => catalog.parse(text, key))
  folder = options.out.path()
  io.make_folders(folder)
  for arms in shields {
    for width in Set.of(options.widths) {
      Plate { ink, notes, .. } = plate.draw(arms, key, width, options.line)
      name = "{arms.name}-{width}.{options.format.name}"

      // The notes go first, so that no picture is saved if its notes were lost.
      io.write_stdout(
        notes.map(note => "{name}: {note.describe(ink.width, ink.bottom)}\n").join("")
      )
      io.save("{folder}/{name}", match options.format {
        :png => png.encode(ink, options.dpi)
        :pbm => pbm.encode(ink)
      })
    }
  }
}

fn main() -> u8 {
  options = cli.read<Options>("hatch") catch e { return cli.report(e) }
  run(options) catch e {
    return match e {
      BadInput(input) => io.report(2, "hatch: {system.unquoted_line(input.message)}")
      io.Error(error) => io.report(1, "hatch: {error}")
    }
  }

  0
}
