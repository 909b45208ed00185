import ./samples { Sample, move, parent_zone, retire, set_lifetime, update_parent }
import ./small_worlds { SmallWorld }

// One resolver that's asked about 30 times a second, so it renews its copy as soon as it's stale.
fn lone_resolver(habits: Str = "") -> Text {
  "\{\"name\": \"a\", \"resolvers\": 1, \"lookups_per_hour\": 108000{habits}}"
}

fn run(sample: Sample, duration: Int) -> Results {
  scenario = sample.scenario()
  rehearse(scenario, scenario.timetable, duration)
}

fn queries_by_column(results: Results) -> List<Int> {
  results.seen.timeline.columns.map(column => column.load.queries)
}

test "with no changes, a resolver asks once a lifetime and nothing fails" {
  results = run(Sample { groups: lone_resolver() }, 1800)
  expect results.seen.timeline.queries() == 3
  expect results.totals.answered == results.totals.started > 50_000
}

test "shortening a lifetime doesn't touch a copy that's been handed out" {
  scenario = Sample { groups: lone_resolver() }.scenario()
  first_copy = Caches(scenario).get(Question { group: 0, resolver: 0, record: 0 })
  stale_at = first_copy?.stale_at else panic("a busy resolver has a copy")
  expect stale_at > 30  // So the change has reached both servers by then.

  shortened = Sample { groups: lone_resolver(), timetable: [set_lifetime(0, 1)] }
  expect run(shortened, stale_at).seen.timeline.queries() == 0
  expect run(shortened, stale_at + 10).seen.timeline.queries() == 10
}

test "shortening makes a surge, and a server over its capacity fails lookups" {
  servers = `{"name": "a", "update_delay": 0, "capacity": 4}`
  groups = `{"name": "a", "resolvers": 100, "lookups_per_hour": 360}`
  expect run(Sample { servers, groups }, 1200).totals.failed() == 0

  surge = run(Sample { servers, groups, timetable: [set_lifetime(0, 1)] }, 1200)
  expect surge.dropped() > 5000 and surge.totals.failed_without_reply > 1000
  expect surge.totals.failed_at_retired == 0
  expect queries_by_column(surge)[30] > 5 * queries_by_column(surge)[0]
}

test "a stale copy stands in while the servers drop queries" {
  servers = `{"name": "a", "update_delay": 0, "capacity": 0}`
  stale = run(Sample { servers, groups: lone_resolver(`, "serve_stale": "1h"`) }, 700)
  expect stale.dropped() > 0 and stale.totals.failed() == 0
  expect run(Sample { servers, groups: lone_resolver() }, 700).totals.failed_without_reply > 0
}

test "visitors are sent to an address that's retired too soon, and not after its last expiry" {
  hasty = run(Sample { timetable: [move(100, "192.0.2.2"), retire(400, "192.0.2.1")] }, 1000)
  expect hasty.totals.failed_at_retired > 0 and hasty.totals.failed_without_reply == 0

  patient = run(Sample { timetable: [move(100, "192.0.2.2"), retire(730, "192.0.2.1")] }, 1000)
  expect patient.seen.sent_to_retired == 0 and patient.totals.failed() == 0
}

test "a retry rescues a lookup if the resolver forgets the dead address" {
  groups = `{"name": "a", "resolvers": 50, "lookups_per_hour": 120, "forgets_dead_address": true}`
  timetable = [move(100, "192.0.2.2"), retire(200, "192.0.2.1")]
  results = run(Sample { groups, timetable: copy timetable }, 1000)
  expect results.totals.retries == results.seen.sent_to_retired > 0
  expect results.totals.failed() == 0
}

test "lookups that are still being retried at the end are followed to their end" {
  groups = lone_resolver(`, "retries": 3, "retry_after": "1d"`)
  results = run(Sample { groups, timetable: [retire(0, "192.0.2.1")] }, 10)
  expect results.totals.failed_at_retired == results.totals.started > 0
  expect results.seen.sent_to_retired == 4 * results.totals.started
}

test "a group that asks the parent keeps the old address for its delay and lifetime, whatever ours" {
  (retirement, is_harmed) = each((1099, true), (1100, false))
  results = run(
    Sample {
      parent: parent_zone(0, 1000),
      servers: `{"name": "a", "update_delay": 0, "capacity": 0}`,
      groups: lone_resolver(`, "asks_parent": true`),
      timetable: [move(50, "192.0.2.2"), update_parent(100), retire(retirement, "192.0.2.1")],
    },
    1200,
  )

  expect (results.seen.sent_to_retired > 0) == is_harmed
  expect results.seen.parent_queries == results.totals.started + results.totals.retries
  expect results.seen.timeline.queries() == 0 and results.totals.failed() == 0
}

test "a parent changes no lookup, and nothing at all if no group asks it" (world: SmallWorld) {
  (with_parent, without) =
    (run(world.sample(), 50), run(SmallWorld { ..world, parent: none }.sample(), 50))
  expect with_parent.seen.groups.map(group => group.lookups)
    == without.seen.groups.map(group => group.lookups)
  if not world.asks_parent(0) and not world.asks_parent(1) { expect with_parent == without }
}

// A plain model, which visits every second and counts each copy's time down. It borrows only the
// random draws: the lookups, the first copies, the choice of server and a retry's fraction.
data ModelCopy { address: Int, seconds_left: Int }
data ModelLookup { due: Due, question: Question, attempts: Int }

data Counts {
  totals: Totals = Totals {},
  queries: List<Int> = [0, 0],
  parent_queries: Int = 0,
  dropped: Int = 0,
  sent_to_retired: Int = 0,
  peak: Int = 0,
  failed_by_group: List<Int> = [0, 0],
  by_second: List<(Int, Int)> = [],  // the queries and the failed lookups, until the end
}

fn first_model_copies(world: SmallWorld) -> Map<Question, ModelCopy> {
  caches = Caches(world.sample().scenario())
  var copies = Map<Question, ModelCopy>()
  for group in 0..2 {
    for resolver in 0..=world.groups[group].more_resolvers {
      for record in 0..2 {
        question = Question { group, resolver, record }
        cached = caches.get(question) else continue
        copies[question] = ModelCopy { address: record, seconds_left: cached.stale_at }
      }
    }
  }

  copies
}

fn model(world: SmallWorld, duration: Int) -> Counts {
  var traffic = Traffic(world.sample().scenario(), duration)
  var choices = Stream.server_choices.rng(world.seed)
  var fractions = Stream.retry_times.rng(world.seed)
  var copies = first_model_copies(world), waiting = List<ModelLookup>(), counts = Counts {}
  var zones = [[0, 1].map(record => (record, Int(world.lifetimes[record]))); 2]
  changes = world.changes()
  for now in 0..duration + 20 {
    for index, server in world.servers {
      for change in changes.filter(each => each.at + server.delay == now) {
        match change.update {
          :move(address) => zones[index][change.record].0 = address
          :set_lifetime(lifetime) => zones[index][change.record].1 = lifetime
        }
      }
    }

    while traffic.next_due() is some(due) and due.second == now {
      waiting.push(ModelLookup { due, question: traffic.next_question(), attempts: 0 })
      counts.totals.started += 1
    }

    var received = [0, 0]
    failed_before = counts.totals.failed()
    for lookup in waiting
        .filter(each => each.due.second == now)
        .sorted_by(each => each.due.fraction) {
      question = lookup.question
      group = world.groups[question.group]
      var usable = copies.get(question) else ModelCopy { address: 0, seconds_left: -99 }
      var has_answer = usable.seconds_left + group.stale > 0
      if usable.seconds_left <= 0
          and world.asks_parent(question.group)
          and world.parent is some(parent)
          and world.sent_by(question.record, now - parent.delay) is some(address) {
        counts.parent_queries += 1
        seconds_left = parent.lifetime.clamp(group.floor, group.floor + group.cap_above_floor)
        usable = ModelCopy { address, seconds_left }
        copies[question] = usable
        has_answer = true
      } else if usable.seconds_left <= 0 {
        server = choices.below(2)
        received[server] += 1
        counts.queries[server] += 1
        if world.servers[server].capacity is some(capacity) and received[server] > capacity {
          counts.dropped += 1
        } else {
          (address, lifetime) = zones[server][question.record]
          seconds_left = lifetime.clamp(group.floor, group.floor + group.cap_above_floor)
          usable = ModelCopy { address, seconds_left }
          copies[question] = usable
          has_answer = true
        }
      }

      is_dead = has_answer
        and usable.address < 2
        and world.retirements[usable.address] is some(at)
        and at <= now
      if is_dead {
        counts.sent_to_retired += 1
        if group.forgets { _ = copies.swap_remove(question) }
      }

      if has_answer and not is_dead {
        counts.totals.answered += 1
      } else if lookup.attempts < group.retries {
        counts.totals.retries += 1
        due = Due { second: now + 1 + group.longer_wait, fraction: fractions.float() }
        waiting.push(ModelLookup { due, question, attempts: lookup.attempts + 1 })
      } else {
        counts.failed_by_group[question.group] += 1
        if is_dead {
          counts.totals.failed_at_retired += 1
        } else {
          counts.totals.failed_without_reply += 1
        }
      }
    }

    counts.peak = max(counts.peak, received.sum())
    if now < duration {
      counts.by_second.push((received.sum(), counts.totals.failed() - failed_before))
    }

    waiting.retain(each => each.due.second > now)
    for _, edit held in copies { held.seconds_left -= 1 }
  }

  expect waiting.is_empty()
  counts
}

test "a rehearsal agrees with a plain model" (drawn: SmallWorld) {
  world = drawn.named_each_way()
  results = run(world.sample(), 50)
  expect model(world, 50) == Counts {
    totals: results.totals,
    queries: results.seen.servers.map(server => server.meter.queries),
    parent_queries: results.seen.parent_queries,
    dropped: results.dropped(),
    sent_to_retired: results.seen.sent_to_retired,
    peak: results.seen.timeline.peak(),
    failed_by_group: results.seen.groups.map(group => group.failed),
    by_second: results.seen.timeline.columns.map(column => (column.load.queries, column.failed)),
  }

  // The charts and the table of groups add up to the same totals.
  seen = results.seen
  expect seen.timeline.columns.sum(column => column.failed) + seen.timeline.after_end.failed
    == results.totals.failed()
  expect seen.groups.sum(group => group.lookups) == results.totals.started
  expect seen.groups.sum(group => group.queries)
    == seen.timeline.queries()
    == seen.servers.sum(server => server.meter.queries)
}

// Half of all queries are dropped, so about half of the retries should be too.
test "a retry has no better chance at a busy server than a first attempt" {
  sample = Sample {
    records: `{"name": "ns.xx", "address": "192.0.2.1", "lifetime": 0}`,
    servers: `{"name": "a", "update_delay": 0, "capacity": 75}`,
    groups: `{"name": "a", "resolvers": 100, "lookups_per_hour": 3600, "retries": 1}`,
  }

  totals = run(sample, 200).totals
  expect 47 <= 100 * totals.retries / totals.started <= 53
  expect 47 <= 100 * totals.failed() / totals.retries <= 53
}
