import ./samples { Sample, move, parent_zone, retire, set_lifetime, update_parent }
import ./small_worlds { Brief, SmallWorld }

test "a proposal says which timetabled retirements it doesn't keep to" {
  timetable = [move(90, "192.0.2.2"), retire(700, "192.0.2.1"), retire(800, "192.0.2.2")]
  scenario = Sample { timetable }.scenario()
  expect list(scenario, Timetable { ..scenario.timetable, retired_at: [720, none] }) == [
    "Keep 192.0.2.1 for 20s longer than you timetabled.",
    "Don't retire 192.0.2.2, since a record ends up at it.",
  ]
  expect list(scenario, Timetable { ..scenario.timetable, retired_at: [701, 800] })
    == ["Keep 192.0.2.1 for 1s longer than you timetabled."]
  expect list(scenario, Timetable { ..scenario.timetable, retired_at: [700, 799] })
    == ["192.0.2.2 goes 1s sooner than you timetabled. It's safe to keep it longer."]
  expect list(scenario, scenario.timetable).is_empty()
}

test "a proposal says that it takes our margin away" {
  scenario = Sample { timetable: [move(90, "192.0.2.2"), retire(3600, "192.0.2.1")] }.scenario()
  expect list(scenario, proposal.draft(scenario, :unshortened))
    == ["192.0.2.1 goes 48m sooner than you timetabled. It's safe to keep it longer."]
}

test "a proposal says which updates it adds, after its other closing lines" {
  scenario = Sample {
    parent: parent_zone(0, 0, `"www.xx", "mail.xx", "ns.xx"`),
    records: """
      \{"name": "ns.xx", "address": "192.0.2.1", "lifetime": 600},
      \{"name": "mail.xx", "address": "192.0.2.1", "lifetime": 600},
      \{"name": "www.xx", "address": "192.0.2.1", "lifetime": 600}
      """,
    timetable: [
      move(10, "192.0.2.2", "www.xx"),
      update_parent(10, "www.xx"),
      set_lifetime(10, 60, "www.xx"),
      move(20, "192.0.2.3", "www.xx"),
      move(30, "192.0.2.3", "mail.xx"),
      update_parent(40, "mail.xx"),
      move(90, "192.0.2.3"),
      retire(700, "192.0.2.1"),
    ],
  }.scenario()

  expect list(scenario, proposal.draft(scenario, :unshortened)) == [
    "Keep 192.0.2.1 for 20s longer than you timetabled.",
    "www.xx A ends with a lifetime of 10m, not the 1m that you timetabled.",
    "Your timetable leaves the parent with 192.0.2.1 for ns.xx A.",
    "Your timetable leaves the parent with 192.0.2.2 for www.xx A.",
  ]
}

// Our own copies of 192.0.2.1 are gone at 12m.
test "a proposal says that the parent holds an address if its copy is the last, or ties for last" {
  (lifetime, lines) = each(
    (629, List<Text>()),
    (630, ["The parent's copy holds 192.0.2.1 until 12m."]),
    (631, ["The parent's copy holds 192.0.2.1 until 12m1s."]),
  )

  timetable = [move(90, "192.0.2.2"), update_parent(90)]
  scenario = Sample { parent: parent_zone(lifetime, 0), timetable }.scenario()
  expect list(scenario, proposal.draft(scenario, :unshortened)) == lines
}

// Our own copies are gone at 12m, which is rounded to 15m.
test "the parent holds an address if it rules out the multiple before, and the line is exact" {
  (lifetime, lines) = each(
    (510, List<Text>()),
    (511, ["The parent's copy holds 192.0.2.1 until 10m1s."]),
    (810, ["The parent's copy holds 192.0.2.1 until 15m."]),
    (811, ["The parent's copy holds 192.0.2.1 until 15m1s."]),
  )

  timetable = [move(90, "192.0.2.2"), update_parent(90)]
  scenario = Sample { round_to: 300, parent: parent_zone(lifetime, 0), timetable }.scenario()
  expect list(scenario, proposal.draft(scenario, :unshortened)) == lines
}

test "the parent holds a shared address until the last of its records' copies has expired" {
  (first, second) = each(("ns.xx", "www.xx"), ("www.xx", "ns.xx"))
  scenario = Sample {
    round_to: 3600,
    parent: parent_zone(600, 0, `"ns.xx", "www.xx"`),
    records: Sample {}.records + `, {"name": "www.xx", "address": "192.0.2.1", "lifetime": 600}`,
    timetable: [move(60, "192.0.2.2", first), move(120, "192.0.2.2", second)],
  }.scenario()

  expect list(scenario, proposal.draft(scenario, :unshortened)).last()
    == "The parent's copy holds 192.0.2.1 until 12m."
}

test "the parent is only said to hold an address that it had, even one that goes at the start" {
  scenario = Sample {
    parent: parent_zone(0, 0),
    records: """
      \{"name": "www.xx", "address": "192.0.2.9", "lifetime": 0},
      \{"name": "ns.xx", "address": "192.0.2.1", "lifetime": 0}
      """,
    servers: `{"name": "a", "update_delay": 0}`,
    timetable: [move(0, "192.0.2.2", "www.xx"), move(0, "192.0.2.2")],
  }.scenario()

  expect list(scenario, proposal.draft(scenario, :unshortened)) == [
    "Your timetable leaves the parent with 192.0.2.1 for ns.xx A.",
    "The parent's copy holds 192.0.2.1 until 0s.",
  ]
}

test "the closing lines name each record that ends with another lifetime, or with our preparation" (
  drawn: SmallWorld,
  short: Brief,
) {
  world = drawn.named_each_way()
  scenario = world.sample().scenario()
  lifetimes: proposal.Lifetimes = each(:unshortened, :as_timetabled, :shortened_to(short))
  var expected = List<Text>()
  for record, history in scenario.timetable.histories {
    (ours, lasting) = (history.latest.lifetime, world.lasting(record).0)
    if ours == lasting { continue }

    label = world.label(record)
    expected.push(
      if lifetimes == :as_timetabled {
        "Your timetable leaves {label} with a lifetime of {ours}s, and doesn't restore {lasting}s."
      } else {
        "{label} ends with a lifetime of {lasting}s, not the {ours}s that you timetabled."
      }
    )
  }

  lines = list(scenario, proposal.draft(scenario, lifetimes))
  expect lines.filter(line => line.contains("lifetime")) == expected
}

test "the closing lines end with just the lines that the parent calls for, worked out second by second" (
  drawn: SmallWorld,
  short: Brief,
) {
  world = drawn.named_each_way()
  scenario = world.sample().scenario()
  timetable = proposal.draft(scenario, each(:unshortened, :as_timetabled, :shortened_to(short)))
  var expected = List<Text>()
  for record in 0..2 {
    if world.sent_by(record, 30) is some(sent) and sent != world.address_at(record, 30) {
      (address, label) = (world.address(sent), world.label(record))
      expected.push("Your timetable leaves the parent with {address} for {label}.")
    }
  }

  if world.parent is some(zone) and timetable.parent is some(parent) {
    for address, name in scenario.addresses {
      at = timetable.retired_at[address] else continue
      last_asked = List.filled_by(60, second => second - 1).last_where(asked_at => {
        parent.held().any(sent => sent.served_at(asked_at, zone.delay).address == address)
      }) else continue

      gone_at = last_asked + world.longest_kept(zone.lifetime) + 1
      if world.next_round(gone_at) == at {
        expected.push("The parent's copy holds {name} until {span.format(gone_at)}.")
      }
    }
  }

  lines = list(scenario, timetable)
  expect lines.last_items(expected.size) == expected
  expect lines.count(line => line.contains("parent")) == expected.size
}
