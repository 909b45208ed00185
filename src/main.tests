// These tests run the real main on a simulated machine.
import server/scenarios { CommandResult, run_command, start_command }
import ./samples { Sample, move, parent_zone, retire, set_lifetime, update_parent }

fn hasty_move() -> Sample {
  Sample {
    settings: `"start": "2027-03-01T00:00:00Z", "duration": "30m", "seed": 7,`,
    timetable: [set_lifetime(550, 60), move(600, "192.0.2.2"), retire(720, "192.0.2.1")],
  }
}

fn with_tool(scene: fn()) {
  scenarios.run(main, autostart: false, files: [("move.json", hasty_move().json()[..])], scene)
}

test "a timetable is listed, judged and charted" with scenarios {
  with_tool(() => {
    result = run_command("move.json")
    expect result.exit_code == 0 and result.stderr == ""
    expect result.stdout.starts_with("Rehearsed 30m with seed 7: ")
    expect result.stdout.contains("\n12m    2027-03-01T00:12:00Z  retire 192.0.2.1\n")
    expect result.stdout.contains("UNSAFE: 192.0.2.1 is retired 7m40s too early.")
    expect result.stdout.contains("Queries a second")
    expect result.stdout.contains("Failed lookups in each 30s")
  })
}

test "the report ends with the proposal's steps and its closing lines" with scenarios {
  with_tool(() => {
    printed = run_command("move.json").stdout
    expect printed.lines().filter(line => line.starts_with("* cut to")).size == 1
    expect printed.lines().last_items(7) == [
      "1m      2027-03-01T00:01:00Z  shorten the lifetime of ns.xx A to 1m",
      "10m     2027-03-01T00:10:00Z  move ns.xx A to 192.0.2.2",
      "11m30s  2027-03-01T00:11:30Z  lengthen the lifetime of ns.xx A to 10m",
      "11m30s  2027-03-01T00:11:30Z  retire 192.0.2.1",
      "",
      "192.0.2.1 goes 30s sooner than you timetabled. It's safe to keep it longer.",
      "ns.xx A ends with a lifetime of 10m, not the 1m that you timetabled.",
    ]
  })
}

test "the seed decides the report" with scenarios {
  with_tool(() => {
    first = run_command("move.json")
    expect run_command("- --seed 7", input: hasty_move().json()) == first
    expect run_command("move.json --seed 8").stdout.lines()[1..] != first.stdout.lines()[1..]

    eighth = hasty_move().json().replace(`"seed": 7`, `"seed": 8`)
    expect run_command("-", input: eighth) == run_command("move.json --seed 8")
  })
}

const idle_steps: [u8] = embed "golden/seed_option/nothing_changes.json"
const idle_steps_report: [u8] = embed "golden/seed_option/nothing_changes.txt"

// The scenario's own seed is 3.
test "a whole report on steps that change nothing has the seed from the command line"
    with scenarios {
  with_tool(() => {
    expect run_command("- --seed 7", input: idle_steps.utf8_lossy())
      == CommandResult { exit_code: 0, stdout: idle_steps_report.utf8_lossy() }
  })
}

// A thorough run damages this in many ways, and none of them may crash the tool.
test "a file with every member is rehearsed" with scenarios {
  sample = Sample {
    settings: """
      "start": "2027-03-01T00:00:00+02:00", "duration": "2m", "seed": -3,
      "lifetimes_to_try": [0, "5s"], "tolerated_failures": 9, "round_to": "10s",
      """,
    parent: parent_zone(4, 2),
    records: """
      \{"name": "ns.xx", "address": "192.0.2.1", "lifetime": "1m17s", "share": 3},
      \{"name": "NS.xx.", "address": "2001:db8::1", "lifetime": 20}
      """,
    servers: `{"name": "a", "update_delay": "2s", "capacity": 1}`,
    groups: """
      \{"name": "a", "resolvers": 3, "lookups_per_hour": 90.5, "min_lifetime": 3, "max_lifetime": 80,
      "serve_stale": 4, "retries": 1, "retry_after": 3, "forgets_dead_address": true},
      \{"name": "b", "resolvers": 1, "lookups_per_hour": 60, "asks_parent": true}
      """,
    timetable: [
      `{"at": 9, "action": "set_lifetime", "name": "ns.xx", "type": "AAAA", "lifetime": 7}`,
      move(40, "192.0.2.2"),
      move(40, "2001:db8::2"),
      `{"at": 40, "action": "update_parent", "name": "ns.xx", "type": "A"}`,
      update_parent(41),
      retire(50, "192.0.2.1"),
    ],
  }

  with_tool(() => {
    printed = run_command("-", input: sample.json()).stdout
    expect printed.contains("UNSAFE: 192.0.2.1 is retired 1m13s too early. It's safe from 2m3s.")
    expect printed.contains("2001:db8::1 is never retired. It could go at 53s.")
  })
}

test "each kind of mistake has its exit code" with scenarios {
  with_tool(() => {
    expect run_command("-", input: Sample { servers: "" }.json())
      == CommandResult { exit_code: 1, stderr: "rehearse: servers: must not be empty\n" }
    expect run_command("-", input: "\{").exit_code == 1
    expect run_command("x")
      == CommandResult { exit_code: 2, stderr: "rehearse: \"x\": no such file or folder\n" }
    expect run_command("").exit_code == 2
    expect run_command("--help").stdout.contains("usage")
  })
}

test "two moves in one second clash, however their time and name are spelled" with scenarios {
  sample = Sample {
    records: `{"name": "ns1.nic.xx", "address": "192.0.2.1", "lifetime": "1d"}`,
    timetable: [
      `{"at": "2d", "action": "move", "name": "ns1.nic.xx", "address": "198.51.100.1"}`,
      `{"at": "48h", "action": "move", "name": "NS1.nic.xx.", "address": "198.51.100.2"}`,
    ],
  }

  with_tool(() => {
    expect run_command("-", input: sample.json()) == CommandResult {
      exit_code: 1,
      stderr: "rehearse: timetable[1]: clashes with another change to ns1.nic.xx at 2d\n",
    }
  })
}

test "a file that's missing is named" with scenarios {
  with_tool(() => {
    expect run_command("missing.json") == CommandResult {
      exit_code: 2,
      stderr: "rehearse: \"missing.json\": no such file or folder\n",
    }
  })
}

test "a mistake about the parent names the parent or the name" with scenarios {
  sample = Sample {
    records: Sample {}.records + `, {"name": "ns2.xx", "address": "192.0.2.2", "lifetime": "1h"}`,
    parent: parent_zone(86_400, 21_600, `"NS.xx.", "ns.xx"`),
    timetable: [move(60, "198.51.100.2", "ns2.xx"), update_parent(60, "ns2.xx")],
  }

  groups = `{"name": "old routers", "resolvers": 10, "lookups_per_hour": 0, "asks_parent": true}`
  with_tool(() => {
    expect run_command("-", input: sample.json()) == CommandResult {
      exit_code: 1,
      stderr: "rehearse: timetable[1]: the parent doesn't hold ns2.xx\n",
    }

    expect run_command("-", input: Sample { groups }.json()) == CommandResult {
      exit_code: 1,
      stderr: "rehearse: resolver_groups[0]: there's no parent to ask\n",
    }
  })
}

test "a round_to of 0 is a mistake in the scenario" with scenarios {
  with_tool(() => {
    expect run_command("-", input: Sample { settings: `"round_to": 0,` }.json())
      == CommandResult { exit_code: 1, stderr: "rehearse: round_to: must be at least a second\n" }
  })
}

test "a reader that goes away ends the tool with 141" with scenarios {
  with_tool(() => {
    process = start_command("move.json")
    process.close_output()
    expect process.wait_for_exit(1m) == 141
  })
}
