import ./cache { Seconds }
import ./samples { Sample, dual_stack, move, parent_zone, retire, set_lifetime, update_parent }
import ./small_worlds { SmallWorld }

fn complaint(sample: Sample) -> Text {
  _ = parse(sample.json()) catch e { return "{e.path}: {e.reason}" }
  "accepted"
}

test "a timetable may be in any order, and spell names and addresses in any way" {
  timetable = [
    retire(900, "2001:DB8:0::2"),
    move(500, "2001:db8::3", "NS.xx."),
    move(100, "2001:db8::2"),
  ]
  scenario = parse(Sample { records: dual_stack, timetable }.json())
  expect scenario.addresses.map(address => "{address}")
    == ["192.0.2.1", "2001:db8::1", "2001:db8::3", "2001:db8::2"]
  expect scenario.timetable.retired_at == [none, none, none, 900]
  expect scenario.timetable.histories[0].past.is_empty()
  expect [99, 100, 500].map(time => scenario.timetable.histories[1].answer_at(time).address).list()
    == [1, 3, 2]
}

test "a name's two records know each other, wherever they are and however it's spelled" {
  (first, second) = each(("192.0.2.1", "2001:db8::1"), ("2001:db8::1", "192.0.2.1"))
  records = """
    \{"name": "ns.xx", "address": "{first}", "lifetime": 600},
    \{"name": "www.xx", "address": "{second}", "lifetime": 600},
    \{"name": "{each("ns.xx", "NS.xx.")}", "address": "{second}", "lifetime": 600}
    """
  expect Sample { records }.scenario().records.map(record => record.sibling) == [2, none, 0]
}

test "a lifetime is set for both of a name's records, unless a type is given" {
  only_a = set_lifetime(9, 7, type: "A")
  scenario = Sample { records: dual_stack, timetable: [set_lifetime(5, 60), only_a] }.scenario()
  expect scenario.timetable.histories.map(history => history.latest.lifetime) == [7, 60]
}

test "a lifetime can be set for just the AAAA record, if there is one" {
  step = set_lifetime(9, 7, type: "AAAA")
  scenario = Sample { records: dual_stack, timetable: [step] }.scenario()
  expect scenario.timetable.histories.map(history => history.latest.lifetime) == [600, 7]
  expect complaint(Sample { timetable: [step] }) == "timetable[0]: there's no AAAA record for ns.xx"
}

// The proofs start from the scenario, so a line that was misread would get past them all.
test "a scenario has the file's own timetable, second by second" (drawn: SmallWorld) {
  world = drawn.named_each_way()
  scenario = world.sample().scenario()
  for record, history in scenario.timetable.histories {
    var address = record, lifetime = world.lifetimes[record]
    for now in -1..=30 {
      for change in world.changes().filter(each => each.record == record and each.at == now) {
        match change.update {
          :move(next) => address = next
          :set_lifetime(next) => lifetime = next
        }
      }

      answer = history.answer_at(now)
      expect "{scenario.addresses[answer.address]}" == world.address(address)
      expect answer.lifetime == lifetime
    }

    expect scenario.timetable.retired_at[record] == world.retirements[record]
  }
}

// A default that capped lifetimes would make the proposed retirement too early.
test "what's left out has the default that README.md gives" {
  scenario = Sample {}.scenario()
  expect scenario.start is none and scenario.duration is none and scenario.timetable.parent is none
  expect scenario.seed == 1 and scenario.tolerated_failures == 0 and scenario.round_to == 1
  expect scenario.lifetimes_to_try == [6 * 3600, 3600, 15 * 60, 5 * 60, 60]
  expect scenario.records[0].share == 1 and scenario.servers[0].capacity is none
  expect scenario.groups[0].retries == Retries { limit: 2, delay: 2, forgets_dead_address: false }
  expect scenario.groups[0].habits
    == Habits { min_lifetime: 0, max_lifetime: 2_147_483_647, serve_stale: 0 }
}

test "every habit and delay is read" {
  groups = """
    \{"name": "odd", "resolvers": 4, "lookups_per_hour": 0.5, "min_lifetime": 1, "max_lifetime": 2,
    "serve_stale": 3, "retries": 5, "retry_after": 6, "forgets_dead_address": true}
    """
  scenario = Sample { groups }.scenario()
  habits = Habits { min_lifetime: 1, max_lifetime: 2, serve_stale: 3 }
  retries = Retries { limit: 5, delay: 6, forgets_dead_address: true }
  expect scenario.groups == [
    Group { name: "odd", resolvers: 4, lookups_per_hour: 0.5, habits, retries, asks_parent: false },
  ]
  expect scenario.spread().delays == [0, 30] and scenario.spread().habits == [habits]
}

test "a timetable that makes no sense is refused" {
  expect complaint(Sample { timetable: [move(1, "192.0.2.2", "www.xx")] })
    == "timetable[0]: there's no A record for www.xx"
  expect complaint(Sample { timetable: [move(1, "2001:db8::2")] })
    == "timetable[0]: there's no AAAA record for ns.xx"
  expect complaint(Sample { timetable: [set_lifetime(1, 5, "www.xx")] })
    == "timetable[0]: there's no record for www.xx"
  expect complaint(Sample { timetable: [move(60, "192.0.2.2"), move(60, "192.0.2.3")] })
    == "timetable[1]: clashes with another change to ns.xx at 1m"
  expect complaint(Sample { timetable: [set_lifetime(60, 5), set_lifetime(60, 6)] })
    == "timetable[1]: clashes with another change to ns.xx at 1m"
  expect complaint(Sample { timetable: [retire(1, "192.0.2.9")] })
    == "timetable[0]: no record ever has the address 192.0.2.9"
  expect complaint(Sample { timetable: [retire(1, "192.0.2.1"), retire(2, "192.0.2.1")] })
    == "timetable[1]: retires 192.0.2.1 a second time"
  expect complaint(Sample { settings: `"duration": 60,`, timetable: [retire(60, "192.0.2.1")] })
    == "timetable[0]: must come before the end of the duration"
}

test "each kind of step may be in the last second of the duration, and no later" {
  step = each(move(60, "192.0.2.2"), set_lifetime(60, 5), retire(60, "192.0.2.1"))
  expect complaint(Sample { settings: `"duration": 61,`, timetable: [step] }) == "accepted"
  expect complaint(Sample { settings: `"duration": 60,`, timetable: [step] })
    == "timetable[0]: must come before the end of the duration"
}

test "a time that couldn't be rehearsed or printed is refused" {
  expect complaint(Sample { settings: `"duration": 0,` }) == "duration: must be at least a second"
  expect complaint(Sample { settings: `"start": "9000-01-01T00:00:00Z",` })
    == "start: must be before the year 9000"
  expect complaint(Sample { settings: `"start": "0000-01-01T00:00:00+14:00",` })
    == "start: must not be before the year 0"

  groups = `{"name": "a", "resolvers": 1, "lookups_per_hour": 1, "retry_after": 0}`
  expect complaint(Sample { groups }) == "resolver_groups[0].retry_after: must be at least a second"
}

test "round_to is written like any other time, and can't be 0" {
  expect Sample { settings: "\"round_to\": {each("5400", `"1h30m"`)}," }.scenario().round_to == 5400
  expect complaint(Sample { settings: "\"round_to\": {each("0", `"0s"`)}," })
    == "round_to: must be at least a second"
  expect complaint(Sample { settings: "\"round_to\": {each("-1", "1.5", `"500ms"`)}," })
    .starts_with("round_to: must be a whole number of seconds")
}

test "records, servers and groups are checked" {
  expect complaint(Sample { servers: `{"name": " ", "update_delay": 0}` })
    == "servers[0].name: must be a printable name"
  expect complaint(Sample { records: "" }) == "records: must not be empty"
  expect complaint(Sample { servers: "" }) == "servers: must not be empty"
  expect complaint(Sample { groups: "" }) == "resolver_groups: must not be empty"
  expect complaint(Sample { records: "{dual_stack}, {dual_stack}" })
    == "records[2]: is a second A record for ns.xx"
  expect complaint(Sample { servers: `{"name": "a\u001b", "update_delay": 0}` })
    == "servers[0].name: must be a printable name"
}

// A visitor who's given ::ffff:192.0.2.1 goes to 192.0.2.1, so that couldn't be retired safely.
test "an IPv4 address can't be passed off as a different, IPv6 one" {
  reason = "must not be an IPv4 address in IPv6 form"
  mapped = each("::ffff:192.0.2.1", "0:0:0:0:0:FFFF:c000:201")
  expect complaint(Sample { records: dual_stack.replace("2001:db8::1", mapped) })
    == "records[1].address: {reason}"
  expect complaint(Sample { records: dual_stack, timetable: [move(1, mapped)] })
    == "timetable[0].address: {reason}"
}

// A habit that was skipped would make the proposed retirement too early.
test "a misspelled or contradictory habit is refused" {
  group = `{"name": "a", "resolvers": 1, "lookups_per_hour": 1, `
  expect complaint(Sample { groups: group + `"min_liftime": 9}` })
    .starts_with("resolver_groups[0].min_liftime: ")
  expect complaint(Sample { groups: group + `"min_lifetime": 9, "max_lifetime": 8}` })
    == "resolver_groups[0]: has a min_lifetime above its max_lifetime"
}

test "the parent has what it was last sent and its own lifetime, second by second" (
  drawn: SmallWorld,
) {
  world = drawn.named_each_way()
  scenario = world.sample().scenario()
  expect scenario.timetable.parent?.update_delay == world.parent.map(each => Seconds(each.delay))
  parent = scenario.timetable.parent else return
  for record, held in parent.histories {
    expect (held is none) == (world.sent_by(record, 0) is none)
    sent = held else continue
    for now in -1..=30 {
      answer = sent.answer_at(now)
      expected = world.sent_by(record, now) else panic("it's held")
      expect "{scenario.addresses[answer.address]}" == world.address(expected)
      expect world.parent is some(zone) and answer.lifetime == zone.lifetime
    }
  }
}

test "the parent holds both of a name's records, and is sent both unless a type is given" {
  (step, expected) = each(
    (update_parent(9, "NS.XX"), [2, 3]),
    (update_parent(9, type: "A"), [2, 1]),
    (update_parent(9, type: "AAAA"), [0, 3]),
  )

  sample = Sample {
    parent: parent_zone(60, 5, `"NS.xx.", "ns.xx"`),
    records: dual_stack,
    timetable: [step, step, move(9, "192.0.2.2"), move(9, "2001:db8::2")],
  }

  parent = sample.scenario().timetable.parent else panic("there's a parent")
  expect parent.histories.filter_map(held => held?.latest.address) == expected
}

test "a parent or an update that makes no sense is refused" {
  expect complaint(Sample { parent: parent_zone(60, 5, "") }) == "parent.names: must not be empty"
  expect complaint(Sample { parent: parent_zone(60, 5, `"ns.xx", "www.xx"`) })
    == "parent.names[1]: there's no record for www.xx"
  expect complaint(Sample { parent: `"parent": {"names": ["ns.xx"], "lifetime": 60},` })
    .starts_with("parent.update_delay: ")
  expect complaint(Sample { parent: `"parent": {"names": ["ns.xx"], "update_delay": 5},` })
    .starts_with("parent.lifetime: ")
  expect complaint(Sample { timetable: [update_parent(1)] })
    == "timetable[0]: there's no parent to update for ns.xx"

  groups =
    Sample {}.groups + `, {"name": "b", "resolvers": 1, "lookups_per_hour": 1, "asks_parent": true}`
  expect complaint(Sample { groups }) == "resolver_groups[1]: there's no parent to ask"

  held = Sample {
    parent: parent_zone(60, 5),
    records: Sample {}.records + `, {"name": "www.xx", "address": "192.0.2.1", "lifetime": 9}`,
  }

  expect complaint(Sample { ..held, timetable: [update_parent(1, "www.xx")] })
    == "timetable[0]: the parent doesn't hold www.xx"
  expect complaint(Sample { ..held, timetable: [update_parent(1, "mail.xx")] })
    == "timetable[0]: there's no record for mail.xx"

  step = update_parent(9, type: "AAAA")
  expect complaint(Sample { ..held, timetable: [step] })
    == "timetable[0]: there's no AAAA record for ns.xx"
}

test "an update may be in the last second of the duration, and no later" {
  sample = Sample { parent: parent_zone(60, 5), timetable: [update_parent(60)] }
  expect complaint(Sample { ..sample, settings: `"duration": 61,` }) == "accepted"
  expect complaint(Sample { ..sample, settings: `"duration": 60,` })
    == "timetable[0]: must come before the end of the duration"
}
