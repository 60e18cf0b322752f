// Tests of the whole command: roads that are given, invented, read from a file or printed.
import server/scenarios { CommandResult, read_file, run_command, write_file }
import ./grammar { Starter }
import ./main { itinerary_of, refusal, story, story_of, verdict_of, with_tool }
import ./picture
import ./road

test "the road is given, or invented" with scenarios {
  with_tool(() => {
    expect run_command("-400 5000").stderr == "The bag burst at bend 2 of 2, at 5,000 m.\n"
    expect run_command("--packed-at 5000 5000").stderr
      == "The bag held, with 100% of its seal to spare.\n"
    expect run_command("--packed-at 1600 --print-road 1600 400 1600") == CommandResult {
      stdout: "1600 m\n400 m\n1600 m\n",
      stderr: "The bag held, with 100% of its seal to spare.\n",
    }

    expect story(run_command("--bends 9 --packed-at -9000").stdout)
      == story_of(Starter.frost.source, 1, -9_000, road.invent(1, 9, -9_000))
    expect run_command("").stdout.count("class='panel'") == 6
  })
}

test "a road that makes no sense is refused" with scenarios {
  with_tool(() => {
    expect refusal("100 high").contains("has to be an integer")
    expect refusal("100001").contains("within 100,000 m of sea level")
    expect refusal("--bends 0").contains("from 1 to 10,000")
    expect refusal("100 --bends 3").contains("not both")
  })
}

test "an invented road starts from where the bag was packed" with scenarios {
  with_tool(() => {
    straight = "start -> a 0\na 24 -> a 0"
    expect verdict_of(straight, "--packed-at 3300") == "The bag held, with 40% of its seal to spare"
    bends = story(read_file("w.svg") else panic("no window")).map(panel => panel.0)
    expect bends.first() == "3,912" and bends.last() == "6,068"
    expect verdict_of(straight, "--seed 4 --packed-at -400")
      == "The bag burst at bend 6 of 6, at 2,721 m"
  })
}

test "no road is invented for a bag that was packed above 96,800 m" with scenarios {
  with_tool(() => {
    expect refusal("--packed-at 96801").contains("--packed-at")
    expect refusal("--packed-at 100000 --bends 2 -o w.svg").contains("--packed-at")
    expect read_file("w.svg") is none
    expect run_command("--packed-at 96800").exit_code == 0

    // Neither of these needs a road to be invented.
    expect run_command("--packed-at 96801 100000").exit_code == 0
    expect run_command("--packed-at 96801 --print-grammar")
      == CommandResult { stdout: Starter.frost.source }
  })
}

test "a road file is driven" with scenarios {
  with_tool(() => {
    write_file("r.txt", "913.4 Prato\n1543 Trafoi\n9049 ft Stelvio Pass\n1225 Bormio\n")
    expect run_command("--road r.txt -o w.svg")
      == CommandResult { stderr: "The bag burst at Stelvio Pass, at 2,758 m.\n" }
    svg = read_file("w.svg") else panic("no window")
    expect story(svg) == story_of(Starter.frost.source, 1, 0, [913, 1_543, 2_758, 1_225])
    expect picture.group(svg, "verdict").contains(">The bag burst at Stelvio Pass, at 2,758 m<")

    // No road has to be invented, so the bag may come from any height.
    expect run_command("--road r.txt --packed-at 96801").stderr
      == "The bag held, with 100% of its seal to spare.\n"
  })
}

test "a road file that's wrong, missing or not the only road is refused, and nothing is written"
    with scenarios {
  with_tool(() => {
    write_file("r.txt", "# Stelvio\n913 Prato\n2,758 m Stelvio Pass\n")
    expect refusal(each("--road r.txt", "--road r.txt -o w.svg"))
      .starts_with("will-the-bag-hold: in the road file, line 3: expected a height")
    write_file("r.txt", "# Stelvio\n")
    expect refusal("--road r.txt -o w.svg")
      == "will-the-bag-hold: in the road file, there are no bends"
    write_file("r.txt", "913 Prato\n")
    expect refusal("--road r.txt 100 -o w.svg").contains("heights or --road")
    expect refusal("--road r.txt --bends 3 -o w.svg").contains("--road or --bends")
    expect run_command("--road gone.txt -o w.svg") == CommandResult {
      exit_code: 1,
      stderr: "will-the-bag-hold: \"gone.txt\": no such file or folder\n",
    }

    expect read_file("w.svg") is none
  })
}

test "a dot in a height is always a decimal point" with scenarios {
  with_tool(() => {
    verdict = "The bag held, with 100% of its seal to spare."
    expect itinerary_of("2.758 m Stilfser Joch\n", "--packed-at 3", verdict)
      == "3 m Stilfser Joch\n"
  })
}

test "a height that would be misread is refused, with how to write it" with scenarios {
  with_tool(() => {
    cases = [("913 Prato\n2 758 m\n", 2), ("# In feet\n2997 ft Prato\n9049 FT Stelvio Pass\n", 3)]
    for (file, line) in cases {
      write_file("r.txt", file)
      expect refusal("--road r.txt --print-road")
        == "will-the-bag-hold: in the road file, line {line}: the name looks like part of the height, "
          + "so write the height as one number followed by m or ft"
    }

    expect itinerary_of("1525 Ft Collins\n1600 Mill\n2320 m 3 Zinnen\n", "")
      == "1525 m Ft Collins\n1600 m Mill\n2320 m 3 Zinnen\n"
  })
}

test "--print-road gives a road file's bends in whole meters, with their names" with scenarios {
  with_tool(() => {
    write_file(
      "r.txt",
      "# Heights from several maps\r\n\r\n-2.5\r\n625ft\r\n913.4   Prato  \r\n1525 Ft Collins\r\n"
        + "1543.5m B&B <Zur Post>\r\n7178 ft Tornante #22\r\n",
    )
    run = run_command("--road r.txt --print-road")
    expect run.exit_code == 0 and run.stderr.starts_with("The bag held")
    expect run.stdout
      == "-3 m\n191 m\n913 m Prato\n1525 m Ft Collins\n1544 m B&B <Zur Post>\n2188 m Tornante #22\n"

    // It's saved where --out says, and it's a road file itself.
    expect run_command("--road r.txt --print-road -o again.txt")
      == CommandResult { stderr: run.stderr }
    expect read_file("again.txt") == run.stdout
    expect run_command("--road again.txt --print-road") == run
  })
}

test "--print-road and standard error add nothing to a name that runs from right to left"
    with scenarios {
  with_tool(() => {
    write_file("r.txt", "1500 𞤀𞤣𞤤𞤢𞤥\n2758 בורג'\n")
    verdict = "The bag burst at בורג', at 2,758 m.\n"
    expect run_command("--road r.txt --print-road")
      == CommandResult { stdout: "1500 m 𞤀𞤣𞤤𞤢𞤥\n2758 m בורג'\n", stderr: verdict }
    expect run_command("--road r.txt -o w.svg") == CommandResult { stderr: verdict }
  })
}

test "the real road in README.md gives what it says" with scenarios {
  with_tool(() => {
    write_file(
      "stelvio.txt",
      """
        # Over the Stelvio, from South Tyrol to Lombardy
        913.4 Prato
        1267 m Gomagoi
        1543 Trafoi
        1860
        7178 ft Franzenshöhe
        2480
        9049 ft Stelvio Pass
        2490
        1980
        1225 Bormio
        """,
    )
    expect run_command("--road stelvio.txt --panels 5 --print-road") == CommandResult {
      stdout: "913 m Prato\n1543 m Trafoi\n2188 m Franzenshöhe\n2758 m Stelvio Pass\n1225 m Bormio\n",
      stderr: "The bag burst at Stelvio Pass, at 2,758 m.\n",
    }
  })
}
