import ./samples { Sample }

fn all_lookups(sample: Sample, end: Int) -> List<(Int, Question)> {
  var traffic = Traffic(sample.scenario(), end), lookups = List<(Int, Question)>()
  while traffic.next_due() is some(due) { lookups.push((due.second, traffic.next_question())) }
  lookups
}

fn is_near(count: Int, expected: Int) -> Bool { (count - expected).abs() <= 4 * expected.isqrt() }

test "lookups follow each group's traffic and each record's share" {
  groups = """
    \{"name": "idle", "resolvers": 9, "lookups_per_hour": 0},
    \{"name": "many", "resolvers": 100, "lookups_per_hour": 100},
    \{"name": "busy", "resolvers": 2, "lookups_per_hour": 15000}
    """
  records = """
    \{"name": "a.xx", "address": "192.0.2.1", "lifetime": 1, "share": 9},
    \{"name": "b.xx", "address": "192.0.2.2", "lifetime": 1}
    """
  lookups = all_lookups(Sample { groups, records }, 3600)
  questions = lookups.map(lookup => lookup.1)
  expect questions.count(each => each.group == 0) == 0
  expect is_near(questions.count(each => each.group == 1), 10_000)
  expect is_near(questions.count(each => each.group == 2 and each.resolver == 1), 15_000)
  expect is_near(questions.count(each => each.record == 1), 4000)

  times = lookups.map(lookup => lookup.0)
  expect times.is_sorted() and times.first() == 0 and times.last() == 3599
}

test "the seed decides the lookups" {
  expect all_lookups(Sample {}, 60) == all_lookups(Sample {}, 60)
  expect all_lookups(Sample {}, 60) != all_lookups(Sample { settings: `"seed": 2,` }, 60)
}

test "there may be no traffic, or next to none" {
  groups = "\{\"name\": \"a\", \"resolvers\": 1, \"lookups_per_hour\": {each("0", "1e-300")}}"
  expect all_lookups(Sample { groups }, 2_000_000_000).is_empty()
}
