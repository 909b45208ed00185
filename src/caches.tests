import ./rehearsal { rehearse }
import ./samples { Sample, move, parent_zone }

// Returns the first copies of 10,000 resolvers, for a record whose lifetime is 600 seconds.
fn first_copies(traffic: Str, timetable: [Text] = []) -> List<CachedCopy> {
  groups = "\{\"name\": \"a\", \"resolvers\": 10000, {traffic}}"
  caches = Caches(Sample { groups, timetable: copy timetable }.scenario())
  caches.groups[0].filter_map(slot => slot)
}

test "busy resolvers start with copies that go stale evenly over one lifetime" {
  copies = first_copies(`"lookups_per_hour": 1000000`)
  expect copies.size >= 9990 and copies.all(cached => 0 <= cached.stale_at < 600)
  expect 4800 <= copies.count(cached => cached.is_fresh(300)) <= 5200
}

test "resolvers that look up once a lifetime have a fresh copy half of the time" {
  expect 4800 <= first_copies(`"lookups_per_hour": 6`).size <= 5200

  with_stale = first_copies(`"lookups_per_hour": 6, "serve_stale": "1d"`)
  expect with_stale.size == 10_000
  expect 4800 <= with_stale.count(cached => cached.is_fresh(0)) <= 5200
}

test "idle resolvers start with nothing" { expect first_copies(`"lookups_per_hour": 0`).is_empty() }

test "a move in the first second isn't in any cache yet" {
  copies = first_copies(`"lookups_per_hour": 60`, [move(0, "192.0.2.2")])
  expect not copies.is_empty() and copies.all(cached => cached.address == 0)
}

fn two_records(first_share: Int, second_share: Int) -> Text {
  """
    \{"name": "a.xx", "address": "192.0.2.1", "lifetime": 600, "share": {first_share}},
    \{"name": "b.xx", "address": "192.0.2.2", "lifetime": 1800, "share": {second_share}}
    """
}

// Each resolver looks up a.xx three times in its lifetime, and b.xx three times in its own.
test "a record's first copies follow its part of the traffic, whatever the shares add up to" {
  scale = each(1, 1000)
  groups = `{"name": "a", "resolvers": 10000, "lookups_per_hour": 24}`
  caches = Caches(Sample { records: two_records(3 * scale, scale), groups }.scenario())
  for record in 0..2 {
    copies = List
      .filled_by(10_000, resolver => caches.get(Question { group: 0, resolver, record }))
      .filter_map(slot => slot)
    expect 7300 <= copies.size <= 7700 and copies.all(cached => cached.address == record)
  }
}

// A slot makes one query in each cycle of a lifetime and a wait for a lookup. The waits are 800 and
// 2,400 seconds, so ten minutes should bring 10,000 * (600 / 1,400 + 600 / 4,200) = 5,714 queries.
test "with no changes, the load is steady from the start" {
  groups = `{"name": "a", "resolvers": 10000, "lookups_per_hour": 6}`
  scenario = Sample { records: two_records(3, 1), groups }.scenario()
  columns = rehearse(scenario, scenario.timetable, 3600).seen.timeline.columns
  for ten_minutes in columns.chunks(10) {
    expect 5450 <= ten_minutes.sum(column => column.load.queries) <= 5980
  }
}

test "a lapsed first copy is kept only if it's within serve_stale" {
  // Half of the copies have lapsed, and 1 - 1/e of those did so in the last 600 seconds.
  copies = first_copies(`"lookups_per_hour": 6, "serve_stale": 600`)
  expect 3000 <= copies.count(cached => cached.stale_at < 0) <= 3320
  expect copies.all(cached => cached.expires_at >= 0)
}

test "each group's first copies follow its own traffic and habits" {
  groups = """
    \{"name": "idle", "resolvers": 100, "lookups_per_hour": 0},
    \{"name": "capped", "resolvers": 10000, "lookups_per_hour": 180, "max_lifetime": 60}
    """
  [idle, capped] = Caches(Sample { groups }.scenario()).groups else panic("there are two groups")
  expect idle.all(slot => slot is none)

  copies = capped.filter_map(slot => slot)
  expect 7300 <= copies.size <= 7700
  expect Set.of(copies.map(cached => cached.stale_at)) == Set.of(List.filled_by(60, at => at))
}

test "first copies have the parent's lifetime just where they'd have come from it" {
  groups = """
    \{"name": "ours", "resolvers": 1000, "lookups_per_hour": 1000000},
    \{"name": "parent's", "resolvers": 1000, "lookups_per_hour": 1000000, "asks_parent": true}
    """
  sample = Sample { parent: parent_zone(9000, 500, `"a.xx"`), records: two_records(1, 1), groups }
  caches = Caches(sample.scenario())
  (group, record, lifetime) = each((0, 0, 600), (0, 1, 1800), (1, 0, 9000), (1, 1, 1800))
  copies = List
    .filled_by(1000, resolver => caches.get(Question { group, resolver, record }))
    .filter_map(slot => slot)
  expect copies.all(cached => cached.address == record and 0 <= cached.stale_at < lifetime)
  expect 450 <= copies.count(cached => cached.is_fresh(lifetime / 2)) <= 550
}
