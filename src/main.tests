// Checks the command's options, files, printing and exit codes, by running the real main on a
// simulated machine. The tests of other rules use its helpers too.
import server/scenarios { CommandResult, read_file_bytes, run_command, write_file }

pub fn with_tool(scene: fn()) {
  files = [("key", "(argent blank) (sable solid)"), ("arms", "(shield x (per-pale sable argent))")]
  scenarios.run(main, autostart: false, files: files.map(x => (x.0, x.1.bytes)), scene)
}

pub fn refused(message: Str) -> CommandResult {
  CommandResult { exit_code: 2, stderr: "hatch: {message}\n" }
}

// This is part of the example key.
pub const usual_key = """
  (argent blank)
  (or dots (every 16) (weight 3))
  (gules vertical (every 10) (weight 2))
  (azure horizontal (every 10) (weight 2))
  (sable horizontal vertical (every 8) (weight 2))
  """

// The dots of or are so far apart that each figure gets a note, which says just where it is.
pub const sparse_key = """
  (or dots (every 400) (weight 3))
  (gules vertical (every 10) (weight 2))
  (azure horizontal (every 10) (weight 2))
  """

pub fn run_on(arms: Str, key: Str, options: Str) -> CommandResult {
  write_file("key", key)
  write_file("arms", arms)
  run_command("arms --key key {options} --out out")
}

pub fn expect_notes(arms: Str, key: Str, options: Str, notes: [Str]) {
  printed = notes.map(note => "{note}\n").join("")
  with_tool(() => {
    expect run_on(arms, key, options) == CommandResult { stdout: printed }
  })
}

pub fn expect_refusal(arms: Str, key: Str, message: Str) {
  with_tool(() => { expect run_on(arms, key, "-w 400") == refused(message) })
}

test "each size is saved under the shield's name" with scenarios {
  with_tool(() => {
    expect run_command("arms -k key -w 20 -w 40 --line 1 --format pbm -o out") == CommandResult {}
    small = read_file_bytes("out/x-20.pbm") else panic("it wasn't saved")
    expect small.starts_with(concat(["P4\n20 24\n", [0xff, 0xff, 0xf0, 0xff, 0xc0, 0x10]]))
    expect small.size == 9 + 3 * 24
    expect read_file_bytes("out/x-40.pbm") is some(large) and large.starts_with("P4\n40 48\n")
  })
}

test "by default, outlines are 3 pixels thick and a PNG is 600 dpi" with scenarios {
  with_tool(() => {
    for options in ["-o usual", "-o given --line 3 --dpi 600"] {
      expect run_command("arms -k key -w 40 {options}") == CommandResult {}
    }

    expect read_file_bytes("usual/x-40.png") is some(usual)
      and read_file_bytes("given/x-40.png") == usual
  })
}

test "a bad command line exits with 2, and a failure to save with 1" with scenarios {
  with_tool(() => {
    expect run_command("lost -k key -w 20 -o out") == refused("lost: no such file or folder")
    for width in ["", "-w 0", "-w 32769"] {
      expect run_command("arms -k key -o out {width}").exit_code == 2
    }

    write_file("out/x-20.png/file", "")
    expect run_command("arms -k key -w 20 -o out").exit_code == 1
  })
}

test "a picture with twelve notes gets twelve lines" with scenarios {
  lines = List.filled_by(12, at => {
    (color, left) = if at < 6 { ("or", 76 + 8 * at) } else { ("azure", 80 + 8 * (at - 6)) }
    "twelve-200.png: {color} in the center is too small to show its pattern (4x96 at {left},72)"
  })

  arms = "(shield twelve gules (billet (size 48) (paly (of 12) or azure)))"
  expect_notes(arms, usual_key, "-w 200", lines.map(line => line[..]))
}

type BilletCount = Int where 0 <= it <= 60  // That many fit in the center.

// Each billet is 2 pixels by 4, and each roundel has no pixels at all.
test "each note of each picture gets a line, however many there are" (small: BilletCount, lost: u8)
    with scenarios {
  var arms = "", lines = List<Text>()
  for name in ["first", "second"] {
    arms.add("(shield {name} argent\n")
    for _ in 0..lost {
      line = arms.count("\n") + 1
      arms.add("(roundel or (size 0))\n")
      lines.push("{name}-100.png: or from line {line}, column 10 is hidden or too small to draw")
    }

    for at in 0..small {
      (across, down) = (36 + 3 * (at % 10), 40 + 5 * (at / 10))
      arms.add("(billet gules (size 4) (at {across} {down}))\n")
      box = "2x4 at {across - 1},{down * 6 / 5 - 2}"
      lines.push("{name}-100.png: gules in the center is too small to show its pattern ({box})")
    }

    arms.add(")")
  }

  expect_notes(arms, usual_key, "-w 100", lines.map(line => line[..]))
}
