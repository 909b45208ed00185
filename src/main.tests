// These tests run the real main on a simulated machine.
import server/scenarios { CommandResult, run_command, start_command }
import ./samples { Sample, move, retire, set_lifetime }

fn hasty_move() -> Sample {
  Sample {
    settings: `"start": "2027-03-01T00:00:00Z", "duration": "30m", "seed": 7,`,
    timetable: [set_lifetime(550, 60), move(600, "192.0.2.2"), retire(720, "192.0.2.1")],
  }
}

fn with_tool(scene: fn()) {
  scenarios.run(main, autostart: false, files: [("move.json", hasty_move().json()[..])], scene)
}

test "a timetable is listed, judged and charted" with scenarios {
  with_tool(() => {
    result = run_command("move.json")
    expect result.exit_code == 0 and result.stderr == ""
    expect result.stdout.starts_with("Rehearsed 30m with seed 7: ")
    expect result.stdout.contains("\n12m    2027-03-01T00:12:00Z  retire 192.0.2.1\n")
    expect result.stdout.contains("UNSAFE: 192.0.2.1 is retired 7m40s too early.")
    expect result.stdout.contains("Queries a second")
    expect result.stdout.contains("Failed lookups in each 30s")
  })
}

test "the seed decides the report" with scenarios {
  with_tool(() => {
    first = run_command("move.json")
    expect run_command("- --seed 7", input: hasty_move().json()) == first
    expect run_command("move.json --seed 8").stdout.lines()[1..] != first.stdout.lines()[1..]
  })
}

test "each kind of mistake has its exit code" with scenarios {
  with_tool(() => {
    expect run_command("-", input: Sample { servers: "" }.json())
      == CommandResult { exit_code: 1, stderr: "rehearse: servers: must not be empty\n" }
    expect run_command("-", input: "\{").exit_code == 1
    expect run_command("x")
      == CommandResult { exit_code: 2, stderr: "rehearse: \"x\": no such file or folder\n" }
    expect run_command("").exit_code == 2
    expect run_command("--help").stdout.contains("usage")
  })
}

test "a reader that goes away ends the tool with 141" with scenarios {
  with_tool(() => {
    process = start_command("move.json")
    process.close_output()
    expect process.wait_for_exit(1m) == 141
  })
}
