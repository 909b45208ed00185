import ./samples { Sample, move, retire, set_lifetime }

// One resolver that's asked about 30 times a second, so it renews its copy as soon as it's stale.
fn lone_resolver(habits: Str = "") -> Text {
  "\{\"name\": \"a\", \"resolvers\": 1, \"lookups_per_hour\": 108000{habits}}"
}

fn run(sample: Sample, duration: Int) -> Results {
  scenario = sample.scenario()
  rehearse(scenario, scenario.timetable, duration)
}

fn queries_by_column(results: Results) -> List<Int> {
  results.seen.timeline.columns.map(column => column.load.queries)
}

test "with no changes, a resolver asks once a lifetime and nothing fails" {
  results = run(Sample { groups: lone_resolver() }, 1800)
  expect results.seen.timeline.queries() == 3
  expect results.totals.answered == results.totals.started > 50_000
}

test "shortening a lifetime doesn't touch a copy that's been handed out" {
  scenario = Sample { groups: lone_resolver() }.scenario()
  first_copy = Caches(scenario).get(Question { group: 0, resolver: 0, record: 0 })
  stale_at = first_copy?.stale_at else panic("a busy resolver has a copy")
  expect stale_at > 30  // So the change has reached both servers by then.

  shortened = Sample { groups: lone_resolver(), timetable: [set_lifetime(0, 1)] }
  expect run(shortened, stale_at).seen.timeline.queries() == 0
  expect run(shortened, stale_at + 10).seen.timeline.queries() == 10
}

test "shortening makes a surge, and a server over its capacity fails lookups" {
  servers = `{"name": "a", "update_delay": 0, "capacity": 4}`
  groups = `{"name": "a", "resolvers": 100, "lookups_per_hour": 360}`
  expect run(Sample { servers, groups }, 1200).totals.failed() == 0

  surge = run(Sample { servers, groups, timetable: [set_lifetime(0, 1)] }, 1200)
  expect surge.dropped() > 5000 and surge.totals.failed_without_reply > 1000
  expect surge.totals.failed_at_retired == 0
  expect queries_by_column(surge)[30] > 5 * queries_by_column(surge)[0]
}

test "a stale copy stands in while the servers drop queries" {
  servers = `{"name": "a", "update_delay": 0, "capacity": 0}`
  stale = run(Sample { servers, groups: lone_resolver(`, "serve_stale": "1h"`) }, 700)
  expect stale.dropped() > 0 and stale.totals.failed() == 0
  expect run(Sample { servers, groups: lone_resolver() }, 700).totals.failed_without_reply > 0
}

test "visitors are sent to an address that's retired too soon, and not after its last expiry" {
  hasty = run(Sample { timetable: [move(100, "192.0.2.2"), retire(400, "192.0.2.1")] }, 1000)
  expect hasty.totals.failed_at_retired > 0 and hasty.totals.failed_without_reply == 0

  patient = run(Sample { timetable: [move(100, "192.0.2.2"), retire(730, "192.0.2.1")] }, 1000)
  expect patient.seen.sent_to_retired == 0 and patient.totals.failed() == 0
}

test "a retry rescues a lookup if the resolver forgets the dead address" {
  groups = `{"name": "a", "resolvers": 50, "lookups_per_hour": 120, "forgets_dead_address": true}`
  timetable = [move(100, "192.0.2.2"), retire(200, "192.0.2.1")]
  results = run(Sample { groups, timetable: copy timetable }, 1000)
  expect results.totals.retries == results.seen.sent_to_retired > 0
  expect results.totals.failed() == 0
}

test "lookups that are still being retried at the end are followed to their end" {
  groups = lone_resolver(`, "retries": 3, "retry_after": "1d"`)
  results = run(Sample { groups, timetable: [retire(0, "192.0.2.1")] }, 10)
  expect results.totals.failed_at_retired == results.totals.started > 0
  expect results.seen.sent_to_retired == 4 * results.totals.started
}
