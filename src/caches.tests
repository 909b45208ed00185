import ./samples { Sample, move }

// Returns the first copies of 10,000 resolvers, for a record whose lifetime is 600 seconds.
fn first_copies(traffic: Str, timetable: [Text] = []) -> List<CachedCopy> {
  groups = "\{\"name\": \"a\", \"resolvers\": 10000, {traffic}}"
  caches = Caches(Sample { groups, timetable: copy timetable }.scenario())
  caches.groups[0].filter_map(slot => slot)
}

test "busy resolvers start with copies that go stale evenly over one lifetime" {
  copies = first_copies(`"lookups_per_hour": 1000000`)
  expect copies.size >= 9990 and copies.all(cached => 0 <= cached.stale_at < 600)
  expect 4800 <= copies.count(cached => cached.is_fresh(300)) <= 5200
}

test "resolvers that look up once a lifetime have a fresh copy half of the time" {
  expect 4800 <= first_copies(`"lookups_per_hour": 6`).size <= 5200

  with_stale = first_copies(`"lookups_per_hour": 6, "serve_stale": "1d"`)
  expect with_stale.size == 10_000
  expect 4800 <= with_stale.count(cached => cached.is_fresh(0)) <= 5200
}

test "idle resolvers start with nothing" { expect first_copies(`"lookups_per_hour": 0`).is_empty() }

test "a move in the first second isn't in any cache yet" {
  copies = first_copies(`"lookups_per_hour": 60`, [move(0, "192.0.2.2")])
  expect not copies.is_empty() and copies.all(cached => cached.address == 0)
}
