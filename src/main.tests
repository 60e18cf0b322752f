// These tests run the real main on a simulated machine.
import server/scenarios { CommandResult, run_command }

fn with_tool(scene: fn()) { scenarios.run(main, autostart: false, scene) }

// Returns the first line of the complaint about a command line that has to be refused.
fn refusal(arguments: Str) -> Text {
  run = run_command(arguments)
  expect run.exit_code == 2 and run.stdout == ""
  run.stderr.lines()[0]
}

test "the road is given, or invented" with scenarios {
  with_tool(() => {
    expect run_command("-400 3000")
      == CommandResult { stdout: "-400 m, 1064 hPa\n3000 m, 703 hPa\n" }
    expect run_command("").stdout.lines().size == 6
    expect run_command("--seed 4 --bends 9").stdout.lines().size == 9
  })
}

test "a road that makes no sense is refused" with scenarios {
  with_tool(() => {
    expect refusal("100 high").contains("has to be an integer")
    expect refusal("100001").contains("within 100,000 m of sea level")
    expect refusal("--bends 0").contains("from 1 to 10,000")
    expect refusal("100 --bends 3").contains("not both")
  })
}
