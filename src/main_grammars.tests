// Tests of the whole command: how it reads and prints a grammar, and what grows from one.
import server/scenarios { CommandResult, read_file, run_command, write_file }
import ./main { refusal, verdict_of, with_tool }
import ./picture
import ./shape { Spot }

const degree_in_windows_1252: [u8] = [0xb0]

test "a printed grammar can be read back" with scenarios {
  with_tool(() => {
    write_file("mine.txt", run_command("--grammar fern --print-grammar").stdout)
    expect run_command("-f mine.txt 1500").stdout.replace("a grammar of your own", "fern")
      == run_command("-g fern 1500").stdout
    expect run_command("-f mine.txt 1500").stderr != run_command("1500").stderr
  })
}

test "a grammar that's wrong or missing is reported" with scenarios {
  with_tool(() => {
    write_file("mine.txt", "start -> stem 0")
    expect refusal("-f mine.txt")
      == "will-the-bag-hold: in the grammar, line 1: there's no rule for \"stem\""
    write_file("mine.txt", "start -> stem 0\nstem 5 ->")
    expect refusal("-f mine.txt")
      == "will-the-bag-hold: in the grammar, line 2: a length has to be a whole number from 6 to 240"
    expect refusal("-f mine.txt -g fern").contains("not both")
    expect run_command("-f gone.txt") == CommandResult {
      exit_code: 1,
      stderr: "will-the-bag-hold: \"gone.txt\": no such file or folder\n",
    }
  })
}

test "--print-grammar refuses a wrong grammar just as drawing does, and writes nothing"
    with scenarios {
  with_tool(() => {
    cases: List<(List<u8>, Text)> = [
      (copy "nonsense".bytes, "line 1"),
      (copy "start -> a 0\na 24 -> a 0\nnonsense\n".bytes, "line 3"),
      (copy "start -> a 0".bytes, "no rule"),
      (concat(["start -> a 5", degree_in_windows_1252]), "line 1"),
      ([], "no line such as"),
    ]
    write_file("kept.txt", "precious")
    for (contents, complaint) in cases {
      write_file("g.txt", contents)
      expect refusal("-f g.txt").contains(complaint)
      for out in ["", " -o new.txt", " -o kept.txt"] {
        expect run_command("-f g.txt --print-grammar{out}") == run_command("-f g.txt")
      }
    }

    expect read_file("new.txt") is none and read_file("kept.txt") == "precious"
  })
}

test "a good grammar is printed byte for byte" with scenarios {
  with_tool(() => {
    source = "# Lean 5° to the right\nstart -> a 5   # one root\n\na 24 -> a 0"
    write_file("g.txt", source)
    expect run_command("-f g.txt --print-grammar") == CommandResult { stdout: source }
  })
}

test "a grammar that was saved on Windows is drawn, and printed in UTF-8" with scenarios {
  with_tool(() => {
    source = "# Lean 5° to the right\r\nstart -> a 5  # 5°\r\na 24 -> a 0\r\n"
    write_file("g.txt", source)
    drawn = run_command("-f g.txt 1500")
    units = "\u{feff}{source}".to_utf16()
    cases: List<(List<u8>, Text)> = [
      (units.flat_map(unit => unit.le_bytes()), source),
      (units.flat_map(unit => unit.be_bytes()), source),
      (source.bytes.replace("°", degree_in_windows_1252), source.replace("°", "\u{fffd}")),
    ]
    for (contents, printed) in cases {
      write_file("g.txt", contents)
      expect run_command("-f g.txt 1500") == drawn
      expect run_command("-f g.txt --print-grammar") == CommandResult { stdout: printed }
    }
  })
}

test "an old code page outside a grammar's comments is refused, by its line" with scenarios {
  with_tool(() => {
    write_file("g.txt", concat(["# Mine\r\nstart -> a 5", degree_in_windows_1252, "\r\na 24 ->"]))
    expect refusal("-f g.txt")
      == "will-the-bag-hold: in the grammar, line 2: this isn't UTF-8 or UTF-16, so save the file as one of those"
  })
}

test "a shrunken branch takes no more air than a short one" with scenarios {
  with_tool(() => {
    for source in ["start -> a 0\na 24 -> a 0", "start -> a 0 10%\na 240 -> a 0"] {
      expect verdict_of(source, "1000 2000 3500 8849") == "The bag burst at bend 3 of 4, at 3,500 m"
    }

    expect verdict_of("start -> a 0 50%\na 96 -> b 0 50%\nb 96 -> b 0", "1000 2000")
      == "The bag held, with 40% of its seal to spare"
    expect verdict_of("start -> a 0\na 60 -> a 25 70%, a -25 70%", "9000")
      == "The bag burst at bend 1 of 1, at 9,000 m"
  })
}

test "a root that starts again has the size that the start line gives it" with scenarios {
  with_tool(() => {
    for trunk in ["start -> a 0\na 60", "start -> a 0 25%\na 240"] {
      expect verdict_of("{trunk} -> a 25 70%, a -25 70%\n", "3000 5500 8849")
        == "The bag burst at bend 2 of 3, at 5,500 m"
    }

    expect verdict_of("start -> a 0 10%\na 240 ->\n", "2900 3000")
      == "The bag burst at bend 2 of 2, at 3,000 m"
    expect verdict_of("start -> a 0 1%\na 240 ->\n", "1500")
      == "The bag held, with 40% of its seal to spare"
    expect verdict_of("start -> a 0 20%\na 20 -> b 0\nb 120 ->\n", "2000")
      == "The bag held, with 47% of its seal to spare"
  })
}

test "a branch can't run up a side of the seal, lost in the frame" with scenarios {
  with_tool(() => {
    up_the_side = "start -> a 0\na 20 -> b 90\nb LENGTH -> c -90\nc 240 ->"
    expect verdict_of(up_the_side.replace("LENGTH", "236"), "1000 4000")
      == "The bag held, with 8% of its seal to spare"
    expect verdict_of(up_the_side.replace("LENGTH", "235"), "1000 4000")
      == "The bag held, with 91% of its seal to spare"
  })
}

test "a branch can't be laid over an older one" with scenarios {
  with_tool(() => {
    expect verdict_of("start -> a 0\na 60 -> b 0, c 0\nb 10 ->\nc 150 ->", "1000 3000")
      == "The bag held, with 41% of its seal to spare"
  })
}

test "a branch may end exactly 5 from a slanting one" with scenarios {
  with_tool(() => {
    source = "start -> a 37\na 125 -> b 173\nb 40 ->\n"
    expect verdict_of(source, "6000") == "The bag held, with 58% of its seal to spare"
    expect picture.branches(read_file("w.svg") else panic("no window"))[1]
      == [Spot { x: 315.0, y: 280.0 - 100.0 }, Spot { x: 295.0, y: 280.0 - 65.0 }]
  })
}
