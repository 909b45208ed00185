import ./samples { Sample, move, parent_zone, retire, set_lifetime, update_parent }
import ./small_worlds { SmallWorld }
import ./steps

// The record's lifetime is 600 seconds and it moves at 1000. The slowest server is 30 behind.
fn moving(steps: [Text], settings: Str = "") -> Sample {
  Sample {
    settings: `"duration": 2000, "lifetimes_to_try": [1, 300, 60, 900], ` + settings,
    timetable: [move(1000, "192.0.2.2")] + steps,
  }
}

fn proposed(sample: Sample) -> Lifetimes { Study(sample.scenario()).proposal().lifetimes }

test "drafts run from gentle to harsh with no repeats, and face the same lookups" {
  study = Study(moving([]).scenario())
  expect study.candidates.map(each => each.lifetimes)
    == [:unshortened, :shortened_to(300), :shortened_to(60), :shortened_to(1)]
  expect study.candidates.map(each => each.results.seen.timeline.queries()).is_sorted()
  expect study.candidates.all(
    each => each.results.totals.started == study.timetabled.totals.started
  )
}

test "a step that changes nothing doesn't make a draft of its own" {
  idle_step = each(set_lifetime(5, 600), move(5, "192.0.2.1"))
  expect Study(moving([idle_step]).scenario()).candidates.map(each => each.lifetimes)
    == [:unshortened, :shortened_to(300), :shortened_to(60), :shortened_to(1)]
}

test "the proposal is the gentlest draft that keeps to the timetabled retirement" {
  expect proposed(moving([retire(1630, "192.0.2.1")])) == :unshortened
  expect proposed(moving([retire(1629, "192.0.2.1")])) == :shortened_to(300)
  expect proposed(moving([retire(1329, "192.0.2.1")])) == :shortened_to(60)
}

test "with no retirement timetabled, or one that's out of reach, it's the quickest" {
  expect proposed(moving([])) == :shortened_to(1)
  expect proposed(moving([retire(1000, "192.0.2.1")])) == :shortened_to(1)
}

test "delay is the total over the addresses, and an early one makes up for none of it" {
  moves = [move(1100, "192.0.2.3"), move(1200, "192.0.2.4"), move(1300, "192.0.2.5")]
  retirements = [retire(1600, "192.0.2.1"), retire(1999, "192.0.2.2"), retire(1823, "192.0.2.4")]
  scenario = moving(moves[..] + retirements).scenario()
  unshortened = Study(scenario).candidates[0]
  expect unshortened.timetable.retired_at == [1630, 1730, 1830, 1930, none]

  // 192.0.2.3 has no timetabled retirement, so all of its time counts.
  expect unshortened.score(scenario).delay == 30 + 0 + 1830 + 107
}

// No draft helps the last address, which is also the latest, since it moves in the first second.
test "an address that can't be on time doesn't excuse a delay to another" {
  records = """
    \{"name": "ns.xx", "address": "192.0.2.1", "lifetime": 600},
    \{"name": "late.xx", "address": "192.0.2.9", "lifetime": 600}
    """
  steps = [move(0, "192.0.2.2", "late.xx"), retire(0, "192.0.2.9"), retire(1330, "192.0.2.1")]
  expect proposed(Sample { ..moving(steps), records }) == :shortened_to(300)
}

test "the registry's own lifetimes are kept if they're the best" {
  steps = [set_lifetime(900, 500), retire(1530, "192.0.2.1")]
  expect proposed(moving(steps)) == :as_timetabled
}

test "a surge that fails lookups is passed over, unless they're tolerated" {
  servers = `{"name": "a", "update_delay": 30, "capacity": 4}`
  groups = `{"name": "a", "resolvers": 50, "lookups_per_hour": 720}`
  expect proposed(Sample { ..moving([]), servers, groups }) == :shortened_to(60)

  tolerant = moving([], `"tolerated_failures": 1000000,`)
  expect proposed(Sample { ..tolerant, servers, groups }) == :shortened_to(1)
}

// Shortening www.xx would swamp the server, and its old address stays in service for mail.xx.
test "a move that frees no address doesn't make another's retirement late" {
  sample = Sample {
    ..moving([move(1000, "192.0.2.8", "www.xx"), retire(1031, "192.0.2.1")]),
    records: """
      \{"name": "ns.xx", "address": "192.0.2.1", "lifetime": 600},
      \{"name": "www.xx", "address": "192.0.2.9", "lifetime": 600, "share": 100},
      \{"name": "mail.xx", "address": "192.0.2.9", "lifetime": 600}
      """,
    servers: `{"name": "a", "update_delay": 30, "capacity": 4}`,
    groups: `{"name": "a", "resolvers": 50, "lookups_per_hour": 720}`,
  }

  study = Study(sample.scenario())
  expect study.proposal().timetable.retired_at[0] == 1031
  expect study.proposal().results.totals.failed() == 0
}

test "if every draft fails lookups, the proposal fails the fewest" {
  scores = [Score { failed: 9, delay: 0, queries: 0 }, Score { failed: 8, delay: 5, queries: 5 }]
  expect choose(scores, 0) == 1 and choose(scores, 8) == 1 and choose(scores, 9) == 0
}

test "a rehearsal runs until the slowest draft has settled, unless it's given a duration" {
  timetable = [move(10_000, "192.0.2.2")]
  whole = Study(Sample { timetable: copy timetable }.scenario())

  // The 5m draft restores the lifetime at 10,330, and its last short copy is gone 330 later.
  timetables = whole.candidates.map(each => each.timetable)
  expect settled_at(Sample {}.scenario(), timetables) == 10_660
  expect whole.duration == 12_000 and not whole.is_cut_short
  expect Study(
    Sample { settings: `"duration": 10001,`, timetable: copy timetable }.scenario()
  ).is_cut_short
  expect Study(Sample {}.scenario()).duration == 3600
}

test "a rehearsal also runs until a rounded retirement" {
  study = Study(Sample { round_to: 9000, timetable: [move(100, "192.0.2.2")] }.scenario())
  expect study.duration == 10_200 and not study.is_cut_short
}

test "a rehearsal also runs until the registry's own last retirement" {
  study =
    Study(Sample { timetable: [move(100, "192.0.2.2"), retire(9000, "192.0.2.1")] }.scenario())
  expect study.duration == 10_200 and not study.is_cut_short
}

// The old address stays in service for www.xx, so there's no retirement to wait for.
test "a rehearsal also runs until the parent's older copies have expired" {
  (updates, settled) = each(([update_parent(200)].list(), 7200), ([], 7100))
  sample = Sample {
    parent: parent_zone(5000, 2000),
    records: Sample {}.records + `, {"name": "www.xx", "address": "192.0.2.1", "lifetime": 9}`,
    timetable: [move(100, "192.0.2.2")] + updates,
  }

  expect Study(sample.scenario()).duration == 7920
  for duration in [settled - 1, settled] {
    study = Study(Sample { ..sample, settings: "\"duration\": {duration}," }.scenario())
    expect study.is_cut_short == (duration < settled)
  }
}

test "each proposed step is at a round time, or in the second of one of ours" (world: SmallWorld) {
  scenario = world.sample_to_study(duration: 100).scenario()
  ours = steps.list(scenario, scenario.timetable).filter(step => step.kind != :retire)
  for candidate in Study(scenario).candidates {
    for step in steps.list(scenario, candidate.timetable) {
      expect world.is_round(step.at)
        or (step.kind != :retire and ours.any(own => own.at == step.at))
    }
  }
}
