import ./samples { Sample, move, parent_zone, retire, set_lifetime, update_parent }

test "steps are listed in order of time, without those that change nothing" {
  timetable = [
    retire(900, "192.0.2.1"),
    set_lifetime(900, 600),
    move(100, "192.0.2.2"),
    set_lifetime(100, 60),
    set_lifetime(5, 600),
  ]
  scenario = Sample { timetable }.scenario()
  expect list(scenario, scenario.timetable).map(step => "{step.at} {step.kind.letter} {step.text}")
    == [
      "100 S shorten the lifetime of ns.xx A to 1m",
      "100 M move ns.xx A to 192.0.2.2",
      "900 L lengthen the lifetime of ns.xx A to 10m",
      "900 R retire 192.0.2.1",
    ]
}

test "a step names its own record, and compares a lifetime with the one just before it" {
  records = `{"name": "ns.xx", "address": "2001:db8::1", "lifetime": 600}`
  timetable = [set_lifetime(5, 60), set_lifetime(6, 300), move(7, "2001:db8::2")]
  scenario = Sample { records, timetable }.scenario()
  expect list(scenario, scenario.timetable).map(step => step.text) == [
    "shorten the lifetime of ns.xx AAAA to 1m",
    "lengthen the lifetime of ns.xx AAAA to 5m",
    "move ns.xx AAAA to 2001:db8::2",
  ]
}

test "an update is listed between its second's moves and lengthenings, if it sends something new" {
  timetable = [
    update_parent(50),
    set_lifetime(100, 900),
    update_parent(100),
    move(100, "192.0.2.2"),
    update_parent(150),
    move(200, "192.0.2.3"),
    move(300, "192.0.2.1"),
    update_parent(400),
  ]
  scenario = Sample { parent: parent_zone(60, 500), timetable }.scenario()
  expect list(scenario, scenario.timetable).map(step => "{step.at} {step.kind.letter} {step.text}")
    == [
      "100 M move ns.xx A to 192.0.2.2",
      "100 P update the parent's ns.xx A to 192.0.2.2",
      "100 L lengthen the lifetime of ns.xx A to 15m",
      "200 M move ns.xx A to 192.0.2.3",
      "300 M move ns.xx A to 192.0.2.1",
      "400 P update the parent's ns.xx A to 192.0.2.1",
    ]
}
