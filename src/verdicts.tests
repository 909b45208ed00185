import ./samples { Sample, move, parent_zone, retire, update_parent }

fn verdicts_after_move(steps: [Text]) -> List<Text> {
  list(Sample { timetable: [move(90, "192.0.2.2")] + steps }.scenario())
}

test "a retirement is judged to the second" {
  expect verdicts_after_move([retire(719, "192.0.2.1")])
    == ["UNSAFE: 192.0.2.1 is retired 1s too early. It's safe from 12m."]
  expect verdicts_after_move([retire(720, "192.0.2.1")])
    == ["192.0.2.1 is retired safely, with 0s to spare."]
  expect verdicts_after_move([retire(785, "192.0.2.1")])
    == ["192.0.2.1 is retired safely, with 1m5s to spare."]
}

test "a forgotten address is pointed out, and so is retiring the wrong one" {
  expect verdicts_after_move([retire(9000, "192.0.2.2")]) == [
    "192.0.2.1 is never retired. It could go at 12m.",
    "UNSAFE: 192.0.2.2 is retired, but a record ends up at it.",
  ]
}

fn verdicts_with_parent(steps: [Text]) -> List<Text> {
  sample = Sample {
    parent: parent_zone(3000, 500),
    groups: `{"name": "a", "resolvers": 1, "lookups_per_hour": 0, "serve_stale": 10}`,
    timetable: [move(90, "192.0.2.2")] + steps,
  }

  list(sample.scenario())
}

test "the parent's copies count to the second, though no group asks it" {
  expect verdicts_with_parent([update_parent(90), retire(3599, "192.0.2.1")])
    == ["UNSAFE: 192.0.2.1 is retired 1s too early. It's safe from 1h."]
  expect verdicts_with_parent([update_parent(90), retire(3600, "192.0.2.1")])
    == ["192.0.2.1 is retired safely, with 0s to spare."]
  expect verdicts_with_parent([update_parent(150)])
    == ["192.0.2.1 is never retired. It could go at 1h1m."]
}

test "an address that the parent is left with is pointed out, unless a record ends up at it" {
  expect verdicts_with_parent([update_parent(89)])
    == ["192.0.2.1 is never retired, and the parent is left with it."]
  expect verdicts_with_parent([retire(9000, "192.0.2.1")])
    == ["UNSAFE: 192.0.2.1 is retired, but the parent is left with it."]
  expect verdicts_with_parent([move(100, "192.0.2.1"), retire(9000, "192.0.2.1")]) == [
    "UNSAFE: 192.0.2.1 is retired, but a record ends up at it.",
    "192.0.2.2 is never retired. It could go at 12m20s.",
  ]
}
