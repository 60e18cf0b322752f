// These tests give the whole command its files in every encoding, with and without flaws.
import server/scenarios { CommandResult, run_command, write_file }
import ./main { refusal, with_tool }

table Encoding  | mark: Str  | printed_mark: Str {
  utf8          | ""         | ""
  marked_utf8   | "\u{feff}" | "\u{feff}"
  little_endian | "\u{feff}" | ""
  big_endian    | "\u{feff}" | ""
}

fn Encoding.bytes(self, text: Str) -> List<u8> {
  match self {
    :utf8 | :marked_utf8 => copy text.bytes
    :little_endian => text.to_utf16().flat_map(unit => unit.le_bytes())
    :big_endian => text.to_utf16().flat_map(unit => unit.be_bytes())
  }
}

// Returns what can't be read: bytes from an old code page, or halves of a pair in UTF-16. At the
// end of a file, UTF-16 may also stop in the middle of a unit.
fn Encoding.flaws(self, is_at_end: Bool) -> List<List<u8>> {
  cut_short: List<List<u8>> = if is_at_end { [['a']] } else { [] }
  match self {
    :utf8 | :marked_utf8 => [[0xb0], [0xe9]]
    :little_endian => cut_short + [[0x3c, 0xd8], [0xd4, 0xdf]]
    :big_endian => cut_short + [[0xd8, 0x3c], [0xdf, 0xd4]]
  }
}

test "what can't be read in a grammar is skipped in a comment, and refused anywhere else"
    with scenarios {
  set_time_limit(120s)
  encoding = each(Encoding.all)

  // A U+FFFD that's really in the file is no flaw.
  source = "# 5°\r\nstart -> 🏔\u{fffd} 5 #🏔#\n\n🏔\u{fffd} 24 ->{each("", " #")}"
  with_tool(() => {
    write_file("g.txt", source)
    driven = run_command("-f g.txt --print-road 1500")
    write_file("g.txt", encoding.bytes("{encoding.mark}{source}"))
    expect driven.exit_code == 0 and run_command("-f g.txt --print-road 1500") == driven
    expect run_command("-f g.txt --print-grammar").stdout == "{encoding.printed_mark}{source}"

    for at in 0..=source.size {
      before = source.slice(0, at) else continue
      after = source[at..]
      for flaw in encoding.flaws(after.is_empty()) {
        write_file(
          "g.txt",
          encoding.bytes("{encoding.mark}{before}") + flaw + encoding.bytes(after),
        )
        if before.split('\n').last() is some(line) and line.has('#') {
          expect run_command("-f g.txt --print-road 1500") == driven
          expect run_command("-f g.txt --print-grammar")
            == CommandResult { stdout: "{encoding.printed_mark}{before}\u{fffd}{after}" }
        } else {
          expect refusal("-f g.txt").contains("line {before.count("\n") + 1}: this isn't UTF-8")
        }
      }
    }
  })
}

test "half a pair in a road file's name becomes U+FFFD" with scenarios {
  encoding: Encoding = each(:little_endian, :big_endian)
  with_tool(() => {
    for half in encoding.flaws(is_at_end: false) {
      write_file("r.txt", encoding.bytes("\u{feff}913 Pra") + half + encoding.bytes("to"))
      expect run_command("--road r.txt --print-road").stdout == "913 m Pra\u{fffd}to\n"
    }
  })
}

test "an odd last byte has a road file refused at line 1, even if it's in a comment"
    with scenarios {
  encoding: Encoding = each(:little_endian, :big_endian)
  with_tool(() => {
    write_file("r.txt", encoding.bytes("\u{feff}# Stelvio\n913\n# The end") + ['a'])
    expect refusal("--road r.txt")
      == "will-the-bag-hold: in the road file, line 1: this isn't UTF-8, so save the file as that"
  })
}

test "a doubled mark is skipped in a grammar, and refused in a road file" with scenarios {
  encoding: Encoding = each(:marked_utf8, :little_endian, :big_endian)
  with_tool(() => {
    source = "\u{feff}start -> a 0\na 24 -> a 0\n"
    write_file("g.txt", encoding.bytes("\u{feff}{source}"))
    expect run_command("-f g.txt --print-grammar")
      == CommandResult { stdout: "{encoding.printed_mark}{source}" }

    write_file("r.txt", encoding.bytes("\u{feff}8849 Far   up\n"))
    expect run_command("--road r.txt -f g.txt --print-road") == CommandResult {
      stdout: "8849 m Far   up\n",
      stderr: "The bag burst at Far   up, at 8,849 m.\n",
    }

    write_file("r.txt", encoding.bytes("\u{feff}\u{feff}8849\n"))
    expect refusal("--road r.txt").contains("line 1: expected a height")
  })
}
