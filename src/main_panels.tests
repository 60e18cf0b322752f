// Tests of the whole command: which bends get panels, and when the ridge is drawn.
import server/scenarios { CommandResult, run_command, write_file }
import ./main { itinerary_of, refusal, verdict_of, with_tool }
import ./picture

test "a road file gets 8 panels, and any road as many as --panels allows" with scenarios {
  with_tool(() => {
    write_file("r.txt", "100\n".repeat(12))
    cases = [
      ("--road r.txt", 8),
      ("--road r.txt --panels 10000", 12),
      ("--bends 9", 9),
      ("--bends 9 --panels 2", 2),
      ("1 2 3 4 --panels 3", 3),
    ]
    for (arguments, count) in cases {
      expect run_command(arguments).stdout.count("class='panel'") == count
    }

    expect refusal("--panels {each(1, 10_001)}").contains("from 2 to 10,000")
  })
}

test "a fine log with few panels wears the seal no more than its ends do" with scenarios {
  with_tool(() => {
    straight = "start -> a 0\na 24 -> a 0\n"
    write_file("r.txt", List.filled_by(100, step => "{10 * (step + 1)}\n").join(""))
    expect verdict_of(straight, "--road r.txt --panels 2")
      == "The bag held, with 70% of its seal to spare"
    expect verdict_of(straight, "10 1000") == "The bag held, with 70% of its seal to spare"
    expect verdict_of(straight, "--road r.txt --panels 100")
      == "The bag held, with 50% of its seal to spare"
  })
}

test "--print-road shows the choice of panels, for any road" with scenarios {
  with_tool(() => {
    write_file(
      "r.txt",
      "900\n1000\n1300\n1250\n1500\n1750\n1900\n2150\n2400\n2550\n2700\n2758\n1725\n400\n",
    )
    expect run_command("--road r.txt --print-road") == CommandResult {
      stdout: "900 m\n1300 m\n1500 m\n1750 m\n2150 m\n2550 m\n2758 m\n400 m\n",
      stderr: "The bag burst at bend 10 of 14, at 2,550 m.\n",
    }

    write_file("r.txt", "300\n800 Mill\n1400\n1200 Lake\n2000\n1100\n2000\n100 Coast\n")
    write_file("g.txt", "start -> a 0\na 24 -> a 0\n")
    expect run_command("--road r.txt --panels 5 --print-road -f g.txt") == CommandResult {
      stdout: "300 m\n800 m Mill\n1200 m Lake\n2000 m\n100 m Coast\n",
      stderr: "The bag held, with 30% of its seal to spare.\n",
    }

    expect run_command("--seed 3 --panels 3 --print-road") == CommandResult {
      stdout: "527 m\n1483 m\n2877 m\n",
      stderr: "The bag held, with 19% of its seal to spare.\n",
    }

    expect run_command("5 -5 5 --print-road").stdout == "5 m\n-5 m\n5 m\n"
    expect refusal("--print-road --print-grammar").contains("--print-road or --print-grammar")
  })
}

test "the road's ends get panels, ahead of named bends" with scenarios {
  with_tool(() => {
    expect itinerary_of("600\n1200 Mill\n2000 Pass\n1500 Lake\n900 Inn\n600\n", "--panels 4")
      == "600 m\n1200 m Mill\n2000 m Pass\n600 m\n"
    expect itinerary_of("800\n100 Coast\n1300 Mill\n1900\n", "--panels 2") == "800 m\n1900 m\n"
    expect itinerary_of("913 Prato\n", "--panels 2") == "913 m Prato\n"

    stelvio = "900\n300 Gorge\n1543 Trafoi\n2600\n2758 Stelvio Pass\n1980\n1225\n"
    expect itinerary_of(stelvio, "--panels 5", "The bag burst at bend 4 of 7, at 2,600 m.")
      == "900 m\n300 m Gorge\n2600 m\n2758 m Stelvio Pass\n1225 m\n"

    given = run_command("--panels 4 --print-road 1000 200 1500 2100 700 300")
    expect given.exit_code == 0 and given.stderr.starts_with("The bag held")
    expect given.stdout == "1000 m\n1500 m\n2100 m\n300 m\n"
  })
}

test "with too few panels, the start and then the finish give way to the summit and the burst"
    with scenarios {
  with_tool(() => {
    (pass, verdict) = ("900 Prato\n2600\n2758\n1980 Inn\n1225\n", "The bag burst at bend 2 of 5")
    expect itinerary_of(pass, "--panels 4", verdict) == "900 m Prato\n2600 m\n2758 m\n1225 m\n"
    expect itinerary_of(pass, "--panels 3", verdict) == "2600 m\n2758 m\n1225 m\n"
    expect itinerary_of(pass, "--panels 2", verdict) == "2600 m\n2758 m\n"
    expect itinerary_of("600 Out\n2000\n600 Home\n", "--panels 2") == "2000 m\n600 m Home\n"

    expect run_command("--panels 3 --print-road 900 2600 2758 1225") == CommandResult {
      stdout: "2600 m\n2758 m\n1225 m\n",
      stderr: "The bag burst at bend 2 of 4, at 2,600 m.\n",
    }

    // An end that's also the summit or the burst takes only one panel.
    expect itinerary_of("2000\n100 Coast\n1900\n", "--panels 2") == "2000 m\n1900 m\n"
    expect itinerary_of("2600\n2758\n100 Coast\n900\n", "--panels 3", "The bag burst at bend 1")
      == "2600 m\n2758 m\n900 m\n"
  })
}

test "the window of a long round trip shows the bag setting out and getting home" with scenarios {
  with_tool(() => {
    log = List.filled_by(3_599, bend => "{600 + min(bend, 3_599 - bend)}\n").join("")
    write_file("r.txt", log + "600 Home\n")
    sills = picture.groups(run_command("--road r.txt").stdout, "sill")
    expect sills.size == 8
    expect sills[0].contains("Bend 1  ·  600 m") and sills[7].contains("Home  ·  600 m")
  })
}

test "the ridge is drawn for a road file, or if any bend has no panel" with scenarios {
  with_tool(() => {
    write_file("r.txt", "913\n")
    for arguments in ["--road r.txt", "--panels 5", "1 2 3 --panels 2"] {
      expect run_command(arguments).stdout.count("class='ridge'") == 1
    }

    expect not run_command("").stdout.contains("class='ridge'")
    expect run_command("--panels 6") == run_command("")
  })
}
