// Checks the command's options, files and exit codes, by running the real main on a simulated
// machine. The tests of other rules use its helpers too.
import server/scenarios { CommandResult, read_file_bytes, run_command, write_file }

pub fn with_tool(scene: fn()) {
  files = [("key", "(argent blank) (sable solid)"), ("arms", "(shield x (per-pale sable argent))")]
  scenarios.run(main, autostart: false, files: files.map(x => (x.0, x.1.bytes)), scene)
}

pub fn refused(message: Str) -> CommandResult {
  CommandResult { exit_code: 2, stderr: "hatch: {message}\n" }
}

// This is part of the example key.
pub const usual_key = """
  (argent blank)
  (or dots (every 16) (weight 3))
  (gules vertical (every 10) (weight 2))
  (azure horizontal (every 10) (weight 2))
  (sable horizontal vertical (every 8) (weight 2))
  """

// The dots of or are so far apart that each figure gets a note, which says just where it is.
pub const sparse_key = """
  (or dots (every 400) (weight 3))
  (gules vertical (every 10) (weight 2))
  (azure horizontal (every 10) (weight 2))
  """

pub fn run_on(arms: Str, key: Str, options: Str) -> CommandResult {
  write_file("key", key)
  write_file("arms", arms)
  run_command("arms --key key {options} --out out")
}

pub fn expect_notes(arms: Str, key: Str, options: Str, notes: [Str]) {
  printed = notes.map(note => "{note}\n").join("")
  with_tool(() => {
    expect run_on(arms, key, options) == CommandResult { stdout: printed }
  })
}

pub fn expect_refusal(arms: Str, key: Str, message: Str) {
  with_tool(() => { expect run_on(arms, key, "-w 400") == refused(message) })
}

test "each size is saved under the shield's name" with scenarios {
  with_tool(() => {
    expect run_command("arms -k key -w 20 -w 40 --line 1 --format pbm -o out") == CommandResult {}
    small = read_file_bytes("out/x-20.pbm") else panic("it wasn't saved")
    expect small.starts_with(concat(["P4\n20 24\n", [0xff, 0xff, 0xf0, 0xff, 0xc0, 0x10]]))
    expect small.size == 9 + 3 * 24
    expect read_file_bytes("out/x-40.pbm") is some(large) and large.starts_with("P4\n40 48\n")
  })
}

test "by default, outlines are 3 pixels thick and a PNG is 600 dpi" with scenarios {
  with_tool(() => {
    for options in ["-o usual", "-o given --line 3 --dpi 600"] {
      expect run_command("arms -k key -w 40 {options}") == CommandResult {}
    }

    expect read_file_bytes("usual/x-40.png") is some(usual)
      and read_file_bytes("given/x-40.png") == usual
  })
}

test "an area is flagged at just the sizes where it's too small" with scenarios {
  with_tool(() => {
    write_file("key", "(argent blank) (gules vertical (every 8))")
    write_file("arms", "(shield x argent (billet gules (size 20) (at 20 25)))")
    expect run_command("arms -k key -w 100 -w 110 -o out") == CommandResult {
      stdout: "x-100.png: gules in dexter chief is too small to show its pattern (10x20 at 15,20)\n",
    }
  })
}

test "a printed note goes by thirds of the picture's width and of its height" with scenarios {
  arms = "(shield x argent (billet gules (size 8) (at 68 65) (at 32 35)))"
  expect_notes(arms, usual_key, "-w 100", [
    "x-100.png: gules in the dexter flank is too small to show its pattern (4x8 at 30,38)",
    "x-100.png: gules in the sinister flank is too small to show its pattern (4x8 at 66,74)",
  ])
}

test "nothing is drawn if any shield, or the key, has a mistake" with scenarios {
  with_tool(() => {
    write_file("bad", "(shield x sable)\n(shield y gules)")
    expect run_command("bad -k key -w 20 -o out")
      == refused("bad:2:11: the key has no color named gules")
    write_file("bad", "(argent blank")
    expect run_command("arms -k bad -w 20 -o out") == refused("bad:1:1: this ( is never closed")
    expect read_file_bytes("out/x-20.png") is none
  })
}

test "a bad command line exits with 2, and a failure to save with 1" with scenarios {
  with_tool(() => {
    expect run_command("lost -k key -w 20 -o out") == refused("lost: no such file or folder")
    for width in ["", "-w 0", "-w 32769"] {
      expect run_command("arms -k key -o out {width}").exit_code == 2
    }

    write_file("out/x-20.png/file", "")
    expect run_command("arms -k key -w 20 -o out").exit_code == 1
  })
}

test "a pale of size 50 covers half of a billet" with scenarios {
  arms = "(shield pale gules (billet (size 48) or (pale (size 50) azure)))"
  expect_notes(arms, usual_key, "-w 200", [
    "pale-200.png: or in the center is too small to show its pattern (12x96 at 76,72)",
    "pale-200.png: or in the center is too small to show its pattern (12x96 at 112,72)",
  ])
}

test "sizes and places on an escutcheon or a lozenge go by its own width" with scenarios {
  arms = """
    (shield pretence gules
      (escutcheon (size 60) (quarterly (field or (billet (size 8) azure)) argent argent or)))
    (shield lozenge gules (lozenge argent (billet (size 20) (at 25 50) or)))
    """
  expect_notes(arms, usual_key, "-w 400", [
    "pretence-400.png: azure in the center is too small to show its pattern (4x8 at 148,176)",
    "lozenge-400.png: or in the center is too small to show its pattern (14x28 at 158,226)",
  ])
}

// The second shield has 9,999 parts, and one more for each place of its last billet.
fn crowded_arms(places: Int) -> Text {
  at = " (at 50 50)"
  """
    (shield plain argent)
    (shield many
      (quarterly
        (field
          gules
          (billet{at.repeat(38)}
            or
            (billet{at.repeat(130)}
              azure)))
        (field
          gules
          (billet{at.repeat(19)}
            or)))
      (billet{at.repeat(places)}
        azure)
      (pale (size 100) argent))
    """
}

test "a shield of 10,000 parts is drawn" with scenarios {
  expect_notes(crowded_arms(1), usual_key, "-w 100", [
    "many-100.png: gules from line 5, column 7 is hidden or too small to draw in 2 places",
    "many-100.png: or from line 7, column 9 is hidden or too small to draw in 76 places",
    "many-100.png: azure from line 9, column 11 is hidden or too small to draw in 9880 places",
    "many-100.png: gules from line 11, column 7 is hidden or too small to draw in 2 places",
    "many-100.png: or from line 13, column 9 is hidden or too small to draw in 38 places",
    "many-100.png: azure from line 15, column 5 is hidden or too small to draw",
  ])
}

test "a shield of 10,001 parts is refused, and nothing is drawn" with scenarios {
  with_tool(() => {
    write_file("key", "(argent blank) (or blank) (gules solid) (azure solid)")
    write_file("arms", crowded_arms(2))
    expect run_command("arms -k key -w 100 -o out")
      == refused("arms:2:1: a shield can have at most 10,000 parts")
    expect read_file_bytes("out/plain-100.png") is none
  })
}

test "a byte that isn't UTF-8 is placed like any other mistake, in arms or key" with scenarios {
  with_tool(() => {
    write_file("bad", concat(["(shield x sable)\n(shield m", [0xfc], "ller sable)"]))
    expect run_command("bad -k key -w 20 -o out") == refused("bad:2:10: this isn't UTF-8 text")
    write_file("bad", concat(["(argent blank) (sable solid) ; gr", [0xfc], "n"]))
    expect run_command("arms -k bad -w 20 -o out") == refused("bad:1:34: this isn't UTF-8 text")
    expect read_file_bytes("out/x-20.png") is none
  })
}

table Piece | spelling: Str | ends_line: Bool {
  letter    | "a"           | false
  accented  | "ü"           | false
  emoji     | "\u{1f6e1}"   | false
  tab       | "\t"          | false
  comment   | ";"           | false
  lf        | "\n"          | true
  cr_lf     | "\r\n"        | true
  cr        | "\r"          | true
}

type BadBytes = latin_1 | stray | cut_short | overlong | surrogate

table bytes_of(bad: BadBytes) -> List<u8> {
  :latin_1   => [0xfc]
  :stray     => [0x80]
  :cut_short => [0xe2, 0x82]
  :overlong  => [0xc0, 0xaf]
  :surrogate => [0xed, 0xa0, 0x80]
}

test "the first bad byte is placed by the characters and lines before it" (
  pieces: List<Piece>,
  bad: BadBytes,
  has_mark: Bool,
  is_last: Bool,
) with scenarios {
  var before: Text = if has_mark { "\u{feff}" } else { "" }, line = 1, column = 1
  for piece in pieces {
    if not piece.ends_line {
      column += 1
    } else if not (piece is :lf and before.ends_with("\r")) {
      line += 1
      column = 1
    }

    before.add(piece.spelling)
  }

  after: List<u8> = if is_last { [] } else { concat(["x\n", [0xff]]) }
  with_tool(() => {
    write_file("bad", concat([before, bytes_of(bad), after]))
    for files in ["bad -k key", "arms -k bad"] {
      expect run_command("{files} -w 20 -o out")
        == refused("bad:{line}:{column}: this isn't UTF-8 text")
    }
  })
}

test "a picture with twelve notes gets twelve lines" with scenarios {
  lines = List.filled_by(12, at => {
    (color, left) = if at < 6 { ("or", 76 + 8 * at) } else { ("azure", 80 + 8 * (at - 6)) }
    "twelve-200.png: {color} in the center is too small to show its pattern (4x96 at {left},72)"
  })

  arms = "(shield twelve gules (billet (size 48) (paly (of 12) or azure)))"
  expect_notes(arms, usual_key, "-w 200", lines.map(line => line[..]))
}

type BilletCount = Int where 0 <= it <= 60  // That many fit in the center.

// Each billet is 2 pixels by 4, and each roundel has no pixels at all.
test "each note of each picture gets a line, however many there are" (small: BilletCount, lost: u8)
    with scenarios {
  var arms = "", lines = List<Text>()
  for name in ["first", "second"] {
    arms.add("(shield {name} argent\n")
    for _ in 0..lost {
      line = arms.count("\n") + 1
      arms.add("(roundel or (size 0))\n")
      lines.push("{name}-100.png: or from line {line}, column 10 is hidden or too small to draw")
    }

    for at in 0..small {
      (across, down) = (36 + 3 * (at % 10), 40 + 5 * (at / 10))
      arms.add("(billet gules (size 4) (at {across} {down}))\n")
      box = "2x4 at {across - 1},{down * 6 / 5 - 2}"
      lines.push("{name}-100.png: gules in the center is too small to show its pattern ({box})")
    }

    arms.add(")")
  }

  expect_notes(arms, usual_key, "-w 100", lines.map(line => line[..]))
}

test "a group's parts count once for each place" with scenarios {
  arms = """
    (shield good gules (mullet (rows 2 1) or))
    (shield many gules (roundel (rows 50 50) azure (roundel (rows 50 49) or)))
    """
  expect_refusal(arms, usual_key, "arms:2:1: a shield can have at most 10,000 parts")
}

test "a column counts the characters of all the shields before it on its line" with scenarios {
  arms = "; exported\n(shield müller or) (shield señor gules) (shield c (per-pale or vair))\n"
  expect_refusal(arms, "(or blank) (gules solid)", "arms:2:64: the key has no color named vair")
}
