// Checks how the command refuses a mistake in the arms or the key, and where it places one.
import server/scenarios { read_file_bytes, run_command, write_file }
import ./main { expect_notes, expect_refusal, refused, usual_key, with_tool }

test "nothing is drawn if any shield, or the key, has a mistake" with scenarios {
  with_tool(() => {
    write_file("bad", "(shield x sable)\n(shield y gules)")
    expect run_command("bad -k key -w 20 -o out")
      == refused("bad:2:11: the key has no color named gules")
    write_file("bad", "(argent blank")
    expect run_command("arms -k bad -w 20 -o out") == refused("bad:1:1: this ( is never closed")
    expect read_file_bytes("out/x-20.png") is none
  })
}

// The second shield has 9,999 parts, and one more for each place of its last billet.
fn crowded_arms(places: Int) -> Text {
  at = " (at 50 50)"
  """
    (shield plain argent)
    (shield many
      (quarterly
        (field
          gules
          (billet{at.repeat(38)}
            or
            (billet{at.repeat(130)}
              azure)))
        (field
          gules
          (billet{at.repeat(19)}
            or)))
      (billet{at.repeat(places)}
        azure)
      (pale (size 100) argent))
    """
}

test "a shield of 10,000 parts is drawn" with scenarios {
  expect_notes(crowded_arms(1), usual_key, "-w 100", [
    "many-100.png: gules from line 5, column 7 is hidden or too small to draw in 2 places",
    "many-100.png: or from line 7, column 9 is hidden or too small to draw in 76 places",
    "many-100.png: azure from line 9, column 11 is hidden or too small to draw in 9880 places",
    "many-100.png: gules from line 11, column 7 is hidden or too small to draw in 2 places",
    "many-100.png: or from line 13, column 9 is hidden or too small to draw in 38 places",
    "many-100.png: azure from line 15, column 5 is hidden or too small to draw",
  ])
}

test "a shield of 10,001 parts is refused, and nothing is drawn" with scenarios {
  with_tool(() => {
    write_file("key", "(argent blank) (or blank) (gules solid) (azure solid)")
    write_file("arms", crowded_arms(2))
    expect run_command("arms -k key -w 100 -o out")
      == refused("arms:2:1: a shield can have at most 10,000 parts")
    expect read_file_bytes("out/plain-100.png") is none
  })
}

test "a group's parts count once for each place" with scenarios {
  arms = """
    (shield good gules (mullet (rows 2 1) or))
    (shield many gules (roundel (rows 50 50) azure (roundel (rows 50 49) or)))
    """
  expect_refusal(arms, usual_key, "arms:2:1: a shield can have at most 10,000 parts")
}

test "a column counts the characters of all the shields before it on its line" with scenarios {
  arms = "; exported\n(shield müller or) (shield señor gules) (shield c (per-pale or vair))\n"
  expect_refusal(arms, "(or blank) (gules solid)", "arms:2:64: the key has no color named vair")
}

test "a byte that isn't UTF-8 is placed like any other mistake, in arms or key" with scenarios {
  with_tool(() => {
    write_file("bad", concat(["(shield x sable)\n(shield m", [0xfc], "ller sable)"]))
    expect run_command("bad -k key -w 20 -o out") == refused("bad:2:10: this isn't UTF-8 text")
    write_file("bad", concat(["(argent blank) (sable solid) ; gr", [0xfc], "n"]))
    expect run_command("arms -k bad -w 20 -o out") == refused("bad:1:34: this isn't UTF-8 text")
    expect read_file_bytes("out/x-20.png") is none
  })
}

table Piece | spelling: Str | ends_line: Bool {
  letter    | "a"           | false
  accented  | "ü"           | false
  emoji     | "\u{1f6e1}"   | false
  tab       | "\t"          | false
  comment   | ";"           | false
  lf        | "\n"          | true
  cr_lf     | "\r\n"        | true
  cr        | "\r"          | true
}

type BadBytes = latin_1 | stray | cut_short | overlong | surrogate

table bytes_of(bad: BadBytes) -> List<u8> {
  :latin_1   => [0xfc]
  :stray     => [0x80]
  :cut_short => [0xe2, 0x82]
  :overlong  => [0xc0, 0xaf]
  :surrogate => [0xed, 0xa0, 0x80]
}

test "the first bad byte is placed by the characters and lines before it" (
  pieces: List<Piece>,
  bad: BadBytes,
  has_mark: Bool,
  is_last: Bool,
) with scenarios {
  var before: Text = if has_mark { "\u{feff}" } else { "" }, line = 1, column = 1
  for piece in pieces {
    if not piece.ends_line {
      column += 1
    } else if not (piece is :lf and before.ends_with("\r")) {
      line += 1
      column = 1
    }

    before.add(piece.spelling)
  }

  after: List<u8> = if is_last { [] } else { concat(["x\n", [0xff]]) }
  with_tool(() => {
    write_file("bad", concat([before, bytes_of(bad), after]))
    for files in ["bad -k key", "arms -k bad"] {
      expect run_command("{files} -w 20 -o out")
        == refused("bad:{line}:{column}: this isn't UTF-8 text")
    }
  })
}

test "a repeated name is placed past a byte-order mark and mixed line endings" with scenarios {
  arms = "\u{feff}; a roll\r\n(shield Vere or) ; the first\r  (shield vere gules)\n"
  expect_refusal(arms, usual_key, "arms:3:3: there's already a shield named vere")
}

test "a counterchange on a field of three colors has to name two" with scenarios {
  arms = """
    (shield two or (fess gules) (pale counterchanged))
    (shield three (quarterly or gules azure or) (pale counterchanged))
    """
  expect_refusal(
    arms,
    usual_key,
    "arms:2:51: name two different colors to exchange, as in (counterchanged or gules)",
  )
}
