// These tests run the real main on a simulated machine.
import server/scenarios { CommandResult, read_file, run_command, write_file }
import ./picture
import ./samples { drive_along }
import ./shape { Spot }

fn with_tool(scene: fn()) { scenarios.run(main, autostart: false, scene) }

// Returns the first line of the complaint about a command line that has to be refused.
fn refusal(arguments: Str) -> Text {
  run = run_command(arguments)
  expect run.exit_code == 2 and run.stdout == ""
  run.stderr.lines()[0]
}

test "the road is given, or invented" with scenarios {
  with_tool(() => {
    expect run_command("-400 5000").stderr == "The bag burst at bend 2 of 2, at 5,000 m.\n"
    expect run_command("--packed-at 5000 5000").stderr
      == "The bag held, with 100% of its seal to spare.\n"
    expect story(run_command("--bends 9 --packed-at -9000").stdout)
      == story_of(Starter.frost.source, 1, -9_000, road.invent(1, 9, -9_000))
    expect run_command("").stdout.count("class='panel'") == 6
  })
}

test "the same window is printed or saved every time" with scenarios {
  with_tool(() => {
    printed = run_command("--seed 5")
    expect printed.stdout.starts_with("<svg ") and printed.stdout.ends_with("</svg>\n")
    expect run_command("--seed 5 -o w.svg") == CommandResult { stderr: printed.stderr }
    expect read_file("w.svg") == printed.stdout
    expect run_command("--seed 6").stderr != printed.stderr
  })
}

// Returns the height and the branches that each panel shows.
fn story(svg: Str) -> List<(Text, List<List<Spot>>)> {
  picture.groups(svg, "panel").map(panel => {
    (picture.between(picture.group(panel, "sill"), "  ·  ", " m"), picture.branches(panel))
  })
}

fn story_of(
  source: Str,
  seed: Int,
  packed_at: Height,
  heights: [Height],
) -> List<(Text, List<List<Spot>>)> {
  story(picture.svg_of(drive_along(packed_at, heights, frost.grow(grammar.parse(source), seed))))
}

test "the window is of the road, seed, grammar and packing height that were asked for"
    with scenarios {
  with_tool(() => {
    expect story(run_command("").stdout)
      == story_of(Starter.frost.source, 1, 0, road.invent(1, 6, 0))
    expect story(run_command("-g coral -s 9 -b 3").stdout)
      == story_of(Starter.coral.source, 9, 0, road.invent(9, 3, 0))

    mine = "start -> a 10\nwobble 20\na 30 -> a 30, a -30"
    write_file("mine.txt", mine)
    svg = run_command("-f mine.txt -s 4 --packed-at 1600 3000 2000 3500").stdout
    expect story(svg) == story_of(mine, 4, 1_600, [3_000, 2_000, 3_500])
    expect picture.group(svg, "dedication")
      .contains(">Packed at 1,600 m  ·  a grammar of your own  ·  seed 4<")
  })
}

test "a grammar is saved where --out says, and a file that can't be written is reported"
    with scenarios {
  with_tool(() => {
    expect run_command("-g coral --print-grammar -o mine.txt") == CommandResult {}
    expect read_file("mine.txt") == Starter.coral.source
    expect run_command(each("100", "--print-grammar") + " -o gone/out") == CommandResult {
      exit_code: 1,
      stderr: "will-the-bag-hold: \"gone/out\": no such file or folder\n",
    }
  })
}

test "the grammar file is never overwritten" with scenarios {
  with_tool(() => {
    write_file("mine.txt", "precious")
    expect refusal("-f mine.txt -o ./mine.txt").contains("would overwrite")
    expect refusal("-f mine.txt -o mine.txt --print-grammar").contains("would overwrite")
    expect read_file("mine.txt") == "precious"
  })
}

test "a printed grammar can be read back" with scenarios {
  with_tool(() => {
    write_file("mine.txt", run_command("--grammar fern --print-grammar").stdout)
    expect run_command("-f mine.txt 1500").stdout.replace("a grammar of your own", "fern")
      == run_command("-g fern 1500").stdout
    expect run_command("-f mine.txt 1500").stderr != run_command("1500").stderr
  })
}

test "a grammar that's wrong or missing is reported" with scenarios {
  with_tool(() => {
    write_file("mine.txt", "start -> stem 0")
    expect refusal("-f mine.txt")
      == "will-the-bag-hold: in the grammar, line 1: there's no rule for \"stem\""
    write_file("mine.txt", "start -> stem 0\nstem 5 ->")
    expect refusal("-f mine.txt")
      == "will-the-bag-hold: in the grammar, line 2: a length has to be a whole number from 6 to 240"
    expect refusal("-f mine.txt -g fern").contains("not both")
    expect run_command("-f gone.txt") == CommandResult {
      exit_code: 1,
      stderr: "will-the-bag-hold: \"gone.txt\": no such file or folder\n",
    }
  })
}

test "--print-grammar refuses a wrong grammar just as drawing does, and writes nothing"
    with scenarios {
  with_tool(() => {
    cases: List<(List<u8>, Text)> = [
      (copy "nonsense".bytes, "line 1"),
      (copy "start -> a 0\na 24 -> a 0\nnonsense\n".bytes, "line 3"),
      (copy "start -> a 0".bytes, "no rule"),
      (concat(["start -> a 5", degree_in_windows_1252]), "line 1"),
      ([], "no line such as"),
    ]
    write_file("kept.txt", "precious")
    for (contents, complaint) in cases {
      write_file("g.txt", contents)
      expect refusal("-f g.txt").contains(complaint)
      for out in ["", " -o new.txt", " -o kept.txt"] {
        expect run_command("-f g.txt --print-grammar{out}") == run_command("-f g.txt")
      }
    }

    expect read_file("new.txt") is none and read_file("kept.txt") == "precious"
  })
}

test "a good grammar is printed byte for byte" with scenarios {
  with_tool(() => {
    source = "# Lean 5° to the right\nstart -> a 5   # one root\n\na 24 -> a 0"
    write_file("g.txt", source)
    expect run_command("-f g.txt --print-grammar") == CommandResult { stdout: source }
  })
}

const degree_in_windows_1252: [u8] = [0xb0]

test "a grammar that was saved on Windows is drawn, and printed in UTF-8" with scenarios {
  with_tool(() => {
    source = "# Lean 5° to the right\r\nstart -> a 5  # 5°\r\na 24 -> a 0\r\n"
    write_file("g.txt", source)
    drawn = run_command("-f g.txt 1500")
    units = "\u{feff}{source}".to_utf16()
    cases: List<(List<u8>, Text)> = [
      (units.flat_map(unit => unit.le_bytes()), source),
      (units.flat_map(unit => unit.be_bytes()), source),
      (source.bytes.replace("°", degree_in_windows_1252), source.replace("°", "\u{fffd}")),
    ]
    for (contents, printed) in cases {
      write_file("g.txt", contents)
      expect run_command("-f g.txt 1500") == drawn
      expect run_command("-f g.txt --print-grammar") == CommandResult { stdout: printed }
    }
  })
}

test "an old code page outside a grammar's comments is refused, by its line" with scenarios {
  with_tool(() => {
    write_file("g.txt", concat(["# Mine\r\nstart -> a 5", degree_in_windows_1252, "\r\na 24 ->"]))
    expect refusal("-f g.txt")
      == "will-the-bag-hold: in the grammar, line 2: this isn't UTF-8 or UTF-16, so save the file as one of those"
  })
}

table Encoding  | mark: Str  | printed_mark: Str {
  utf8          | ""         | ""
  marked_utf8   | "\u{feff}" | "\u{feff}"
  little_endian | "\u{feff}" | ""
  big_endian    | "\u{feff}" | ""
}

fn Encoding.bytes(self, text: Str) -> List<u8> {
  match self {
    :utf8 | :marked_utf8 => copy text.bytes
    :little_endian => text.to_utf16().flat_map(unit => unit.le_bytes())
    :big_endian => text.to_utf16().flat_map(unit => unit.be_bytes())
  }
}

// Returns what can't be read: bytes from an old code page, or halves of a pair in UTF-16. At the
// end of a file, UTF-16 may also stop in the middle of a unit.
fn Encoding.flaws(self, is_at_end: Bool) -> List<List<u8>> {
  cut_short: List<List<u8>> = if is_at_end { [['a']] } else { [] }
  match self {
    :utf8 | :marked_utf8 => [[0xb0], [0xe9]]
    :little_endian => cut_short + [[0x3c, 0xd8], [0xd4, 0xdf]]
    :big_endian => cut_short + [[0xd8, 0x3c], [0xdf, 0xd4]]
  }
}

test "in any encoding, what can't be read is skipped in a comment, and refused anywhere else"
    with scenarios {
  set_time_limit(120s)
  encoding = each(Encoding.all)

  // A U+FFFD that's really in the file is no flaw.
  source = "# 5°\r\nstart -> 🏔\u{fffd} 5 #🏔#\n\n🏔\u{fffd} 24 ->{each("", " #")}"
  with_tool(() => {
    write_file("g.txt", source)
    driven = run_command("-f g.txt --print-road 1500")
    write_file("g.txt", encoding.bytes("{encoding.mark}{source}"))
    expect driven.exit_code == 0 and run_command("-f g.txt --print-road 1500") == driven
    expect run_command("-f g.txt --print-grammar").stdout == "{encoding.printed_mark}{source}"

    for at in 0..=source.size {
      before = source.slice(0, at) else continue
      after = source[at..]
      for flaw in encoding.flaws(after.is_empty()) {
        write_file(
          "g.txt",
          encoding.bytes("{encoding.mark}{before}") + flaw + encoding.bytes(after),
        )
        if before.split('\n').last() is some(line) and line.has('#') {
          expect run_command("-f g.txt --print-road 1500") == driven
          expect run_command("-f g.txt --print-grammar")
            == CommandResult { stdout: "{encoding.printed_mark}{before}\u{fffd}{after}" }
        } else {
          expect refusal("-f g.txt").contains("line {before.count("\n") + 1}: this isn't UTF-8")
        }
      }
    }
  })
}

test "a road that makes no sense is refused" with scenarios {
  with_tool(() => {
    expect refusal("100 high").contains("has to be an integer")
    expect refusal("100001").contains("within 100,000 m of sea level")
    expect refusal("--bends 0").contains("from 1 to 10,000")
    expect refusal("100 --bends 3").contains("not both")
  })
}

// Returns what's said of a drive with this grammar, once its window has been saved.
fn verdict_with(source: Str, arguments: Str) -> Text {
  write_file("g.txt", source)
  run = run_command("-f g.txt -o w.svg {arguments}")
  expect run.exit_code == 0 and run.stdout == ""
  run.stderr.trim_suffix(".\n")
}

test "a shrunken branch takes no more air than a short one" with scenarios {
  with_tool(() => {
    for source in ["start -> a 0\na 24 -> a 0", "start -> a 0 10%\na 240 -> a 0"] {
      expect verdict_with(source, "1000 2000 3500 8849")
        == "The bag burst at bend 3 of 4, at 3,500 m"
    }

    expect verdict_with("start -> a 0 50%\na 96 -> b 0 50%\nb 96 -> b 0", "1000 2000")
      == "The bag held, with 40% of its seal to spare"
    expect verdict_with("start -> a 0\na 60 -> a 25 70%, a -25 70%", "9000")
      == "The bag burst at bend 1 of 1, at 9,000 m"
  })
}

test "a root that starts again has the size that the start line gives it" with scenarios {
  with_tool(() => {
    for trunk in ["start -> a 0\na 60", "start -> a 0 25%\na 240"] {
      expect verdict_with("{trunk} -> a 25 70%, a -25 70%\n", "3000 5500 8849")
        == "The bag burst at bend 2 of 3, at 5,500 m"
    }

    expect verdict_with("start -> a 0 10%\na 240 ->\n", "2900 3000")
      == "The bag burst at bend 2 of 2, at 3,000 m"
    expect verdict_with("start -> a 0 1%\na 240 ->\n", "1500")
      == "The bag held, with 40% of its seal to spare"
    expect verdict_with("start -> a 0 20%\na 20 -> b 0\nb 120 ->\n", "2000")
      == "The bag held, with 47% of its seal to spare"
  })
}

test "a branch can't run up a side of the seal, lost in the frame" with scenarios {
  with_tool(() => {
    up_the_side = "start -> a 0\na 20 -> b 90\nb LENGTH -> c -90\nc 240 ->"
    expect verdict_with(up_the_side.replace("LENGTH", "236"), "1000 4000")
      == "The bag held, with 8% of its seal to spare"
    expect verdict_with(up_the_side.replace("LENGTH", "235"), "1000 4000")
      == "The bag held, with 91% of its seal to spare"
  })
}

test "a branch can't be laid over an older one" with scenarios {
  with_tool(() => {
    expect verdict_with("start -> a 0\na 60 -> b 0, c 0\nb 10 ->\nc 150 ->", "1000 3000")
      == "The bag held, with 41% of its seal to spare"
  })
}

test "a branch may end exactly 5 from a slanting one" with scenarios {
  with_tool(() => {
    source = "start -> a 37\na 125 -> b 173\nb 40 ->\n"
    expect verdict_with(source, "6000") == "The bag held, with 58% of its seal to spare"
    expect picture.branches(read_file("w.svg") else panic("no window"))[1]
      == [Spot { x: 315.0, y: 280.0 - 100.0 }, Spot { x: 295.0, y: 280.0 - 65.0 }]
  })
}

test "an invented road starts from where the bag was packed" with scenarios {
  with_tool(() => {
    straight = "start -> a 0\na 24 -> a 0"
    expect verdict_with(straight, "--packed-at 3300")
      == "The bag held, with 40% of its seal to spare"
    bends = story(read_file("w.svg") else panic("no window")).map(panel => panel.0)
    expect bends.first() == "3,912" and bends.last() == "6,068"
    expect verdict_with(straight, "--seed 4 --packed-at -400")
      == "The bag burst at bend 6 of 6, at 2,721 m"
  })
}

test "no road is invented for a bag that was packed above 96,800 m" with scenarios {
  with_tool(() => {
    expect refusal("--packed-at 96801").contains("--packed-at")
    expect refusal("--packed-at 100000 --bends 2 -o w.svg").contains("--packed-at")
    expect read_file("w.svg") is none
    expect run_command("--packed-at 96800").exit_code == 0

    // Neither of these needs a road to be invented.
    expect run_command("--packed-at 96801 100000").exit_code == 0
    expect run_command("--packed-at 96801 --print-grammar")
      == CommandResult { stdout: Starter.frost.source }
  })
}

test "a road file is driven" with scenarios {
  with_tool(() => {
    write_file("r.txt", "913.4 Prato\n1543 Trafoi\n9049 ft Stelvio Pass\n1225 Bormio\n")
    expect run_command("--road r.txt -o w.svg")
      == CommandResult { stderr: "The bag burst at Stelvio Pass, at 2,758 m.\n" }
    svg = read_file("w.svg") else panic("no window")
    expect story(svg) == story_of(Starter.frost.source, 1, 0, [913, 1_543, 2_758, 1_225])
    expect picture.group(svg, "verdict").contains(">The bag burst at Stelvio Pass, at 2,758 m<")

    // No road has to be invented, so the bag may come from any height.
    expect run_command("--road r.txt --packed-at 96801").stderr
      == "The bag held, with 100% of its seal to spare.\n"
  })
}

test "a road file that's wrong, missing or not the only road is refused, and nothing is written"
    with scenarios {
  with_tool(() => {
    write_file("r.txt", "# Stelvio\n913 Prato\n2,758 m Stelvio Pass\n")
    expect refusal(each("--road r.txt", "--road r.txt -o w.svg"))
      .starts_with("will-the-bag-hold: in the road file, line 3: expected a height")
    write_file("r.txt", "# Stelvio\n")
    expect refusal("--road r.txt -o w.svg")
      == "will-the-bag-hold: in the road file, there are no bends"
    write_file("r.txt", "913 Prato\n")
    expect refusal("--road r.txt 100 -o w.svg").contains("heights or --road")
    expect refusal("--road r.txt --bends 3 -o w.svg").contains("--road or --bends")
    expect run_command("--road gone.txt -o w.svg") == CommandResult {
      exit_code: 1,
      stderr: "will-the-bag-hold: \"gone.txt\": no such file or folder\n",
    }

    expect read_file("w.svg") is none
  })
}

test "a height that would be misread is refused, with how to write it" with scenarios {
  with_tool(() => {
    cases = [("913 Prato\n2 758 m\n", 2), ("# In feet\n2997 ft Prato\n9049 FT Stelvio Pass\n", 3)]
    for (file, line) in cases {
      write_file("r.txt", file)
      expect refusal("--road r.txt --print-road")
        == "will-the-bag-hold: in the road file, line {line}: the name looks like part of the height, "
          + "so write the height as one number followed by m or ft"
    }

    expect itinerary_of("1525 Ft Collins\n1600 Mill\n2320 m 3 Zinnen\n", "")
      == "1525 m Ft Collins\n1600 m Mill\n2320 m 3 Zinnen\n"
  })
}

test "the road file is never overwritten" with scenarios {
  with_tool(() => {
    write_file("r.txt", "913 Prato\n")
    expect refusal("--road r.txt -o ./r.txt").contains("--out")
    expect refusal("--road r.txt -o r.txt --print-grammar").contains("--out")
    expect read_file("r.txt") == "913 Prato\n"
  })
}

test "a road file gets 8 panels, and any road as many as --panels allows" with scenarios {
  with_tool(() => {
    write_file("r.txt", "100\n".repeat(12))
    cases = [
      ("--road r.txt", 8),
      ("--road r.txt --panels 10000", 12),
      ("--bends 9", 9),
      ("--bends 9 --panels 2", 2),
      ("1 2 3 4 --panels 3", 3),
    ]
    for (arguments, count) in cases {
      expect run_command(arguments).stdout.count("class='panel'") == count
    }

    expect refusal("--panels {each(1, 10_001)}").contains("from 2 to 10,000")
  })
}

test "a fine log with few panels wears the seal no more than its ends do" with scenarios {
  with_tool(() => {
    straight = "start -> a 0\na 24 -> a 0\n"
    write_file("r.txt", List.filled_by(100, step => "{10 * (step + 1)}\n").join(""))
    expect verdict_with(straight, "--road r.txt --panels 2")
      == "The bag held, with 70% of its seal to spare"
    expect verdict_with(straight, "10 1000") == "The bag held, with 70% of its seal to spare"
    expect verdict_with(straight, "--road r.txt --panels 100")
      == "The bag held, with 50% of its seal to spare"
  })
}

test "--print-road gives a road file's bends in whole meters, with their names" with scenarios {
  with_tool(() => {
    write_file(
      "r.txt",
      "# Heights from several maps\r\n\r\n-2.5\r\n625ft\r\n913.4   Prato  \r\n1525 Ft Collins\r\n"
        + "1543.5m B&B <Zur Post>\r\n7178 ft Tornante #22\r\n",
    )
    run = run_command("--road r.txt --print-road")
    expect run.exit_code == 0 and run.stderr.starts_with("The bag held")
    expect run.stdout
      == "-3 m\n191 m\n913 m Prato\n1525 m Ft Collins\n1544 m B&B <Zur Post>\n2188 m Tornante #22\n"

    // It's saved where --out says, and it's a road file itself.
    expect run_command("--road r.txt --print-road -o again.txt")
      == CommandResult { stderr: run.stderr }
    expect read_file("again.txt") == run.stdout
    expect run_command("--road again.txt --print-road") == run
  })
}

test "--print-road and standard error add nothing to a name that runs from right to left"
    with scenarios {
  with_tool(() => {
    write_file("r.txt", "1500 𞤀𞤣𞤤𞤢𞤥\n2758 בורג'\n")
    verdict = "The bag burst at בורג', at 2,758 m.\n"
    expect run_command("--road r.txt --print-road")
      == CommandResult { stdout: "1500 m 𞤀𞤣𞤤𞤢𞤥\n2758 m בורג'\n", stderr: verdict }
    expect run_command("--road r.txt -o w.svg") == CommandResult { stderr: verdict }
  })
}

test "--print-road shows the choice of panels, for any road" with scenarios {
  with_tool(() => {
    write_file(
      "r.txt",
      "900\n1000\n1300\n1250\n1500\n1750\n1900\n2150\n2400\n2550\n2700\n2758\n1725\n400\n",
    )
    expect run_command("--road r.txt --print-road") == CommandResult {
      stdout: "900 m\n1300 m\n1500 m\n1750 m\n2150 m\n2550 m\n2758 m\n400 m\n",
      stderr: "The bag burst at bend 10 of 14, at 2,550 m.\n",
    }

    write_file("r.txt", "300\n800 Mill\n1400\n1200 Lake\n2000\n1100\n2000\n100 Coast\n")
    write_file("g.txt", "start -> a 0\na 24 -> a 0\n")
    expect run_command("--road r.txt --panels 5 --print-road -f g.txt") == CommandResult {
      stdout: "300 m\n800 m Mill\n1200 m Lake\n2000 m\n100 m Coast\n",
      stderr: "The bag held, with 30% of its seal to spare.\n",
    }

    expect run_command("--seed 3 --panels 3 --print-road") == CommandResult {
      stdout: "527 m\n1483 m\n2877 m\n",
      stderr: "The bag held, with 19% of its seal to spare.\n",
    }

    expect run_command("5 -5 5 --print-road").stdout == "5 m\n-5 m\n5 m\n"
    expect refusal("--print-road --print-grammar").contains("--print-road or --print-grammar")
  })
}

// Returns what --print-road lists for a road file.
fn itinerary_of(file: Str, options: Str, verdict: Str = "The bag held") -> Text {
  write_file("r.txt", file)
  run = run_command("--road r.txt --print-road {options}")
  expect run.exit_code == 0 and run.stderr.starts_with(verdict)
  run.stdout
}

test "the road's ends get panels, ahead of named bends" with scenarios {
  with_tool(() => {
    expect itinerary_of("600\n1200 Mill\n2000 Pass\n1500 Lake\n900 Inn\n600\n", "--panels 4")
      == "600 m\n1200 m Mill\n2000 m Pass\n600 m\n"
    expect itinerary_of("800\n100 Coast\n1300 Mill\n1900\n", "--panels 2") == "800 m\n1900 m\n"
    expect itinerary_of("913 Prato\n", "--panels 2") == "913 m Prato\n"

    stelvio = "900\n300 Gorge\n1543 Trafoi\n2600\n2758 Stelvio Pass\n1980\n1225\n"
    expect itinerary_of(stelvio, "--panels 5", "The bag burst at bend 4 of 7, at 2,600 m.")
      == "900 m\n300 m Gorge\n2600 m\n2758 m Stelvio Pass\n1225 m\n"

    given = run_command("--panels 4 --print-road 1000 200 1500 2100 700 300")
    expect given.exit_code == 0 and given.stderr.starts_with("The bag held")
    expect given.stdout == "1000 m\n1500 m\n2100 m\n300 m\n"
  })
}

test "with too few panels, the start and then the finish give way to the summit and the burst"
    with scenarios {
  with_tool(() => {
    (pass, verdict) = ("900 Prato\n2600\n2758\n1980 Inn\n1225\n", "The bag burst at bend 2 of 5")
    expect itinerary_of(pass, "--panels 4", verdict) == "900 m Prato\n2600 m\n2758 m\n1225 m\n"
    expect itinerary_of(pass, "--panels 3", verdict) == "2600 m\n2758 m\n1225 m\n"
    expect itinerary_of(pass, "--panels 2", verdict) == "2600 m\n2758 m\n"
    expect itinerary_of("600 Out\n2000\n600 Home\n", "--panels 2") == "2000 m\n600 m Home\n"

    // An end that's also the summit or the burst takes only one panel.
    expect itinerary_of("2000\n100 Coast\n1900\n", "--panels 2") == "2000 m\n1900 m\n"
    expect itinerary_of("2600\n2758\n100 Coast\n900\n", "--panels 3", "The bag burst at bend 1")
      == "2600 m\n2758 m\n900 m\n"
  })
}

test "the window of a long round trip shows the bag setting out and getting home" with scenarios {
  with_tool(() => {
    log = List.filled_by(3_599, bend => "{600 + min(bend, 3_599 - bend)}\n").join("")
    write_file("r.txt", log + "600 Home\n")
    sills = picture.groups(run_command("--road r.txt").stdout, "sill")
    expect sills.size == 8
    expect sills[0].contains("Bend 1  ·  600 m") and sills[7].contains("Home  ·  600 m")
  })
}

test "the ridge is drawn for a road file, or if any bend has no panel" with scenarios {
  with_tool(() => {
    write_file("r.txt", "913\n")
    for arguments in ["--road r.txt", "--panels 5", "1 2 3 --panels 2"] {
      expect run_command(arguments).stdout.count("class='ridge'") == 1
    }

    expect not run_command("").stdout.contains("class='ridge'")
    expect run_command("--panels 6") == run_command("")
  })
}

test "the real road in README.md gives what it says" with scenarios {
  with_tool(() => {
    write_file(
      "stelvio.txt",
      """
        # Over the Stelvio, from South Tyrol to Lombardy
        913.4 Prato
        1267 m Gomagoi
        1543 Trafoi
        1860
        7178 ft Franzenshöhe
        2480
        9049 ft Stelvio Pass
        2490
        1980
        1225 Bormio
        """,
    )
    expect run_command("--road stelvio.txt --panels 5 --print-road") == CommandResult {
      stdout: "913 m Prato\n1543 m Trafoi\n2188 m Franzenshöhe\n2758 m Stelvio Pass\n1225 m Bormio\n",
      stderr: "The bag burst at Stelvio Pass, at 2,758 m.\n",
    }
  })
}
