// These tests run the real main on a simulated machine. Those that are about grammars, roads or
// panels are in main_grammars.tests, main_roads.tests and main_panels.tests, and share these
// helpers.
import server/scenarios { CommandResult, read_file, run_command, write_file }
import ./picture
import ./samples { drive_along }
import ./shape { Spot }

pub fn with_tool(scene: fn()) { scenarios.run(main, autostart: false, scene) }

// Returns the first line of the complaint about a command line that has to be refused.
pub fn refusal(arguments: Str) -> Text {
  run = run_command(arguments)
  expect run.exit_code == 2 and run.stdout == ""
  run.stderr.lines()[0]
}

// Returns what's said of a drive with this grammar, once its window has been saved.
pub fn verdict_of(source: Str, arguments: Str) -> Text {
  write_file("g.txt", source)
  run = run_command("-f g.txt -o w.svg {arguments}")
  expect run.exit_code == 0 and run.stdout == ""
  run.stderr.trim_suffix(".\n")
}

// Returns what --print-road lists for a road file.
pub fn itinerary_of(file: Str, options: Str, verdict: Str = "The bag held") -> Text {
  write_file("r.txt", file)
  run = run_command("--road r.txt --print-road {options}")
  expect run.exit_code == 0 and run.stderr.starts_with(verdict)
  run.stdout
}

// Returns the height and the branches that each panel shows.
pub fn story(svg: Str) -> List<(Text, List<List<Spot>>)> {
  picture.groups(svg, "panel").map(panel => {
    (picture.between(picture.group(panel, "sill"), "  ·  ", " m"), picture.branches(panel))
  })
}

pub fn story_of(
  source: Str,
  seed: Int,
  packed_at: Height,
  heights: [Height],
) -> List<(Text, List<List<Spot>>)> {
  story(picture.svg_of(drive_along(packed_at, heights, frost.grow(grammar.parse(source), seed))))
}

test "the first example in README.md gives what it says" with scenarios {
  with_tool(() => {
    expect run_command("400 1300 900 2100 2500 -o window.svg")
      == CommandResult { stderr: "The bag held, with 6% of its seal to spare.\n" }
  })
}

test "the same window is printed or saved every time" with scenarios {
  with_tool(() => {
    printed = run_command("--seed 5")
    expect printed.stdout.starts_with("<svg ") and printed.stdout.ends_with("</svg>\n")
    expect run_command("--seed 5 -o w.svg") == CommandResult { stderr: printed.stderr }
    expect read_file("w.svg") == printed.stdout
    expect run_command("--seed 6").stderr != printed.stderr
  })
}

test "the window is of the road, seed, grammar and packing height that were asked for"
    with scenarios {
  with_tool(() => {
    expect story(run_command("").stdout)
      == story_of(Starter.frost.source, 1, 0, road.invent(1, 6, 0))
    expect story(run_command("-g coral -s 9 -b 3").stdout)
      == story_of(Starter.coral.source, 9, 0, road.invent(9, 3, 0))

    mine = "start -> a 10\nwobble 20\na 30 -> a 30, a -30"
    write_file("mine.txt", mine)
    svg = run_command("-f mine.txt -s 4 --packed-at 1600 3000 2000 3500").stdout
    expect story(svg) == story_of(mine, 4, 1_600, [3_000, 2_000, 3_500])
    expect picture.group(svg, "dedication")
      .contains(">Packed at 1,600 m  ·  a grammar of your own  ·  seed 4<")
  })
}

test "the longest dedication keeps its full size" with scenarios {
  with_tool(() => {
    write_file("g.txt", "start -> a 0\na 24 -> a 0\n")
    svg = run_command("-f g.txt --packed-at -100000 --seed {Int.min_value()} 0").stdout
    expect picture.group(svg, "dedication")
      .contains("font-size='21' fill='#15121a' stroke='none'>Packed at -100,000 m  ·  a grammar")
  })
}

test "a grammar is saved where --out says, and a file that can't be written is reported"
    with scenarios {
  with_tool(() => {
    expect run_command("-g coral --print-grammar -o mine.txt") == CommandResult {}
    expect read_file("mine.txt") == Starter.coral.source
    expect run_command(each("100", "--print-grammar") + " -o gone/out") == CommandResult {
      exit_code: 1,
      stderr: "will-the-bag-hold: \"gone/out\": no such file or folder\n",
    }
  })
}

test "the grammar file is never overwritten" with scenarios {
  with_tool(() => {
    write_file("mine.txt", "precious")
    expect refusal("-f mine.txt -o ./mine.txt")
      .ends_with("--out would overwrite the grammar file (see --help)")
    expect refusal("-f mine.txt -o mine.txt --print-grammar").contains("would overwrite")
    expect read_file("mine.txt") == "precious"
  })
}

test "the road file is never overwritten" with scenarios {
  with_tool(() => {
    write_file("r.txt", "913 Prato\n")
    expect refusal("--road r.txt -o ./r.txt")
      .ends_with("--out would overwrite the --road file (see --help)")
    expect refusal("--road r.txt -o r.txt --print-grammar").contains("--out")
    expect read_file("r.txt") == "913 Prato\n"
  })
}

test "the grammar is checked before the road file is read, and printed without it" with scenarios {
  with_tool(() => {
    write_file("r.txt", "Prato\n")
    write_file("g.txt", "start -> a 0\na 24 -> b 0\n")
    expect refusal("--road r.txt -f g.txt").contains("in the grammar, line 2")
    expect refusal("--road g.txt -f g.txt -o g.txt").ends_with("the grammar file (see --help)")

    source = "start -> a 0\na 24 -> a 0\n"
    write_file("g.txt", source)
    expect run_command("--road gone.txt -f g.txt --print-grammar")
      == CommandResult { stdout: source }
  })
}
