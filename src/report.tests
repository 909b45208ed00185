// golden.tests compares whole reports, and printed_proposal.tests follows a printed proposal.
import ./samples { Sample, move, parent_zone, retire, set_lifetime, update_parent }
import ./small_worlds { SmallWorld }

// Returns the table whose first cell is `corner`, as rows of cells. Two spaces end a cell.
fn printed_table(printed: Str, corner: Str) -> List<List<Text>> {
  block = printed.split_text("\n\n").first_where(each => each.trim().starts_with("{corner}  "))
    else panic("the table is printed")
  block.lines().map(line => {
    line.split_text("  ").filter(cell => not cell.is_blank()).map(cell => "{cell.trim()}")
  })
}

// Returns the cells below a heading.
fn column(rows: [List<Text>], title: Str) -> List<Text> {
  index = rows[0].find_where(cell => cell == title) else panic("the column is printed")
  rows[1..].map(row => row[index])
}

fn number(cell: Str) -> Int { cell.replace(",", "").to_int() else panic("it's a number") }

fn numbers(rows: [List<Text>], title: Str) -> List<Int> { column(rows, title).map(number) }

fn report_on(sample: Sample) -> Text {
  scenario = sample.scenario()
  write(scenario, Study(scenario))
}

fn sections(printed: Str) -> [Str; 2] {
  (timetabled, some(proposed)) = printed.cut_text("\nProposal\n") else panic("there's a proposal")
  [timetabled, proposed]
}

// The numbers in the tables.

fn check_rehearsal(section: Str, results: Results, has_parent: Bool) {
  outcomes = Map.of(printed_table(section, "Lookups answered"), row => (row[0], number(row[1])))
  expect outcomes["Lookups answered"] == results.totals.answered
  expect outcomes["Failed at a retired address"] == results.totals.failed_at_retired
  expect outcomes["Failed for want of a reply"] == results.totals.failed_without_reply
  expect outcomes["Retries"] == results.totals.retries
  expect outcomes["Visits to retired addresses"] == results.seen.sent_to_retired
  expect outcomes.get("Queries to the parent")
    == if has_parent { results.seen.parent_queries } else { none }

  groups = printed_table(section, "Resolver group")
  expect numbers(groups, "Lookups") == results.seen.groups.map(group => group.lookups)
  expect numbers(groups, "Queries") == results.seen.groups.map(group => group.queries)
  expect numbers(groups, "Failed") == results.seen.groups.map(group => group.failed)

  servers = printed_table(section, "Server")
  expect numbers(servers, "Peak/s") == results.seen.servers.map(server => server.meter.peak)
  expect numbers(servers, "Dropped") == results.seen.servers.map(server => server.dropped)

  after_end = results.seen.timeline.after_end
  notes = section.lines().filter_map(line => line.strip_prefix("Not charted: "))
  expect notes.map(note => number(note.cut(' ').0))
    == [after_end.load.queries, after_end.failed].filter(count => count > 0)

  expect section.contains("Failed lookups in each") == (numbers(groups, "Failed").sum() > 0)
}

test "each rehearsal's numbers are printed under their own names" (world: SmallWorld) {
  scenario = world.sample_to_study(duration: 60).scenario()
  study = Study(scenario)
  printed = write(scenario, study)
  check_rehearsal(sections(printed)[0], study.timetabled, world.parent is not none)
  check_rehearsal(sections(printed)[1], study.proposal().results, world.parent is not none)
}

test "the printed outcomes add up to the printed lookups" (world: SmallWorld) {
  scenario = world.sample_to_study(duration: 60).scenario()
  printed = write(scenario, Study(scenario))
  ["Rehearsed", _, "with", "seed", _, lookups, "lookups", ..] =
    printed.lines()[0].words().list() else panic("the first line has the lookups")
  for section in sections(printed) {
    outcomes = printed_table(section, "Lookups answered")
    ended = outcomes.filter(row => row[0] == "Lookups answered" or row[0].starts_with("Failed"))
    expect ended.sum(row => number(row[1])) == number(lookups)
    expect numbers(printed_table(section, "Resolver group"), "Lookups").sum() == number(lookups)
  }
}

test "the comparison has each draft's own numbers, and stars the proposal" (world: SmallWorld) {
  scenario = world.sample_to_study(duration: 60).scenario()
  study = Study(scenario)
  rows = printed_table(write(scenario, study), "Lifetimes")
  expect rows.size == 1 + study.candidates.size
  for index, candidate in study.candidates {
    (totals, seen) = (candidate.results.totals, candidate.results.seen)
    last_step = steps.list(scenario, candidate.timetable).last_where(step => step.kind == :retire)
    expect column(rows, "Lifetimes")[index].starts_with("* ") == (candidate == study.proposal())
    expect column(rows, "Last retired")[index]
      == (last_step.map(step => span.format(step.at)) else "none")
    expect numbers(rows, "Queries")[index] == seen.servers.sum(server => server.meter.queries)
    expect numbers(rows, "Peak/s")[index] == seen.timeline.peak()
    expect numbers(rows, "Dropped")[index] == seen.servers.sum(server => server.dropped)
    expect numbers(rows, "Failed")[index] == totals.started - totals.answered
  }
}

// The duration, the charts and the dates.

test "a duration that ends too soon is pointed out" {
  duration = each(730, 731)  // The old address can be retired in second 730.
  settings = "\"duration\": {duration}, \"lifetimes_to_try\": [],"
  printed = report_on(Sample { settings, timetable: [move(100, "192.0.2.2")] })
  expect printed.contains("a surge may be missed") == (duration == 730)
}

// Returns the lines of a section's chart of load, from its title down.
fn load_chart(section: Str) -> List<Str> {
  section.split_text("\n\n").first_where(block => block.starts_with("Queries a second"))?.lines()
    else panic("the load is charted")
}

test "capacity is ruled on the chart only if every server has one, and it's in range" {
  (capacity, shown, is_ruled) =
    each(("3", "3", true), ("null", "any", false), ("5000", "5,000", false))
  servers = """
    \{"name": "a", "update_delay": 0, "capacity": 4},
    \{"name": "b", "update_delay": 0, "capacity": {capacity}}
    """
  printed = report_on(Sample { servers })
  expect column(printed_table(printed, "Server"), "Capacity/s") == ["4", shown]
  expect load_chart(printed)[0].contains("capacity") == is_ruled
  expect load_chart(printed)[1..].any(line => line.contains("╌")) == is_ruled
}

test "both charts have the same scale when it's the proposal that surges" {
  sample = Sample {
    settings: `"duration": 1200, "lifetimes_to_try": [0],`,
    groups: `{"name": "a", "resolvers": 10, "lookups_per_hour": 10800}`,
    timetable: [move(900, "192.0.2.2")],
  }

  peak = Study(sample.scenario()).proposal().results.seen.timeline.peak()
  printed = report_on(sample)
  tops = sections(printed).map(section => number(load_chart(section)[1].cut_text("┤").0.trim()))
  expect tops[0] == tops[1] >= peak > 30
}

// Every lookup is a query, so the load is some 100 a second. The last column has 5 seconds of 10.
test "a short last column is averaged over its own seconds" {
  printed = report_on(Sample {
    settings: `"duration": 605,`,
    records: `{"name": "ns.xx", "address": "192.0.2.1", "lifetime": 0}`,
    groups: `{"name": "a", "resolvers": 50, "lookups_per_hour": 7200}`,
  })

  expect load_chart(printed).has("       80 ┤{"█".repeat(61)}")
}

// The load is steady at some 150 queries a second, of which the server drops most. Two minutes of
// retries are still to come at the end, and the last column has just one second.
test "retries after the end aren't charted as a surge" {
  printed = report_on(Sample {
    settings: `"duration": 601,`,
    records: `{"name": "ns.xx", "address": "192.0.2.1", "lifetime": 0}`,
    servers: `{"name": "a", "update_delay": 0, "capacity": 10}`,
    groups: `{"name": "a", "resolvers": 50, "lookups_per_hour": 3600, "retry_after": 60}`,
  })

  expect numbers(printed_table(printed, "Server"), "Peak/s")[0] < 210
  expect load_chart(printed)[1] == "      240 ┤"
  expect printed.contains("Failed lookups in each 10s\n      800 ┤")
}

test "a proposed step that's after the end isn't marked on the chart" {
  printed = report_on(Sample {
    settings: `"duration": 60, "lifetimes_to_try": [],`,
    timetable: [move(10, "192.0.2.2")],
  })

  expect load_chart(sections(printed)[1]).last_items(2)[0].trim() == "M"
}

test "an update is marked on the chart, and is in the key whenever there's a parent" {
  (updates, marks) = each(([update_parent(12)].list(), "M P"), ([], "M"))
  printed = report_on(Sample {
    settings: `"duration": 60,`,
    parent: parent_zone(60, 5),
    timetable: [move(10, "192.0.2.2")] + updates,
  })

  expect load_chart(printed).last_items(2).map(line => line.trim())
    == [marks, "S shorten, M move, P parent, L lengthen, R retire, * several"]
}

test "a start is refused, or each step is printed at the start plus its own time" {
  date = each("0000-01-01", "1969-12-31", "2028-02-28", "8999-12-31", "9999-12-31")
  start = "{date}T{each("00:00:00", "23:59:59")}{each("Z", "+14:00", "-12:00")}"
  sample = Sample {
    settings: "\"start\": \"{start}\", \"duration\": 60, \"lifetimes_to_try\": [],",
    timetable: [move(10, "192.0.2.2")],
  }

  printed = report_on(sample) catch e {
    expect e.path == "start" and (date == "0000-01-01" or date >= "8999")
    return
  }

  ["10m40s", shown, "retire", _] = printed.lines().last_items(1)[0].words().list()
    else panic("the report ends with the retirement")
  expect time.parse(shown) is some(moment) and time.parse(start) == moment - 640s
}

// The timetables that are compared, the proposed steps and the closing lines.

const minute = 60
const hour = 3600
const day = 86_400

// Record n is nsn.nic.xx, at 192.0.2.n. The slowest server is 10m behind, and there's no traffic.
fn registry(lifetimes: [Str], lifetimes_to_try: Str, timetable: List<Text>) -> Sample {
  records = List.filled_by(lifetimes.size, index => """
    \{"name": "ns{index + 1}.nic.xx", "address": "192.0.2.{index + 1}",
    "lifetime": "{lifetimes[index]}"}
    """)

  Sample {
    settings: "\"lifetimes_to_try\": [{lifetimes_to_try}],",
    records: records.join(", "),
    servers: `{"name": "capital", "update_delay": "5s"}, {"name": "island", "update_delay": "10m"}`,
    groups: `{"name": "ISPs", "resolvers": 100, "lookups_per_hour": 0}`,
    timetable,
  }
}

// Returns each timetable that's compared, with its last retirement, and then all that's printed
// after the proposal's tables.
fn advice(sample: Sample) -> Text {
  printed = report_on(sample)
  compared = printed_table(printed, "Lifetimes")[1..].map(row => "{row[0]}: {row[1]}")
  blocks = sections(printed)[1].trim().split_text("\n\n")
  servers = blocks.find_where(block => block.starts_with("Server  ")) else panic("it's printed")
  "{compared.join("\n")}\n\n{blocks[servers + 1..].join("\n\n")}"
}

test "a lifetime that's raised after the move is restored first, and then raised on time" {
  sample = registry(["3h"], `"15m"`, [
    move(day, "198.51.100.1", "ns1.nic.xx"),
    retire(day + hour, "192.0.2.1"),
    set_lifetime(day + 12 * hour, 2 * day, "ns1.nic.xx"),
  ])

  expect advice(sample) == """
    not shortened: 1d3h10m
    * cut to 15m: 1d25m

    21h15m  shorten the lifetime of ns1.nic.xx A to 15m
    1d      move ns1.nic.xx A to 198.51.100.1
    1d25m   lengthen the lifetime of ns1.nic.xx A to 3h
    1d25m   retire 192.0.2.1
    1d12h   lengthen the lifetime of ns1.nic.xx A to 2d

    192.0.2.1 goes 35m sooner than you timetabled. It's safe to keep it longer.
    """
}

test "a lasting lifetime that's due before the shortening ends takes the place of restoring" {
  sample = registry(["3h", "3h"], `"15m"`, [
    move(day, "198.51.100.1", "ns1.nic.xx"),
    set_lifetime(day + 5 * minute, hour, "ns1.nic.xx"),
    set_lifetime(2 * hour, 2 * day, "ns2.nic.xx"),
    move(day, "198.51.100.2", "ns2.nic.xx"),
  ])

  expect advice(sample) == """
    not shortened: 1d3h10m
    as timetabled: 3d10m
    * cut to 15m: 1d25m

    21h15m  shorten the lifetime of ns1.nic.xx A to 15m
    21h15m  shorten the lifetime of ns2.nic.xx A to 15m
    1d      move ns1.nic.xx A to 198.51.100.1
    1d      move ns2.nic.xx A to 198.51.100.2
    1d25m   lengthen the lifetime of ns1.nic.xx A to 1h
    1d25m   lengthen the lifetime of ns2.nic.xx A to 2d
    1d25m   retire 192.0.2.1
    1d25m   retire 192.0.2.2
    """
}

test "a short lifetime that was only preparation isn't kept, and the report says so" {
  sample = registry(["1d", "1d"], `"15m"`, [
    set_lifetime(20 * hour, 5 * minute, "ns1.nic.xx"),
    move(day, "198.51.100.1", "ns1.nic.xx"),
    set_lifetime(day, hour, "ns2.nic.xx"),
    move(day, "198.51.100.2", "ns2.nic.xx"),
  ])

  expect advice(sample) == """
    not shortened: 2d10m
    as timetabled: 2d10m
    * cut to 15m: 1d25m

    15m    shorten the lifetime of ns1.nic.xx A to 15m
    15m    shorten the lifetime of ns2.nic.xx A to 15m
    1d     move ns1.nic.xx A to 198.51.100.1
    1d     move ns2.nic.xx A to 198.51.100.2
    1d25m  lengthen the lifetime of ns1.nic.xx A to 1d
    1d25m  lengthen the lifetime of ns2.nic.xx A to 1d
    1d25m  retire 192.0.2.1
    1d25m  retire 192.0.2.2

    ns1.nic.xx A ends with a lifetime of 1d, not the 5m that you timetabled.
    ns2.nic.xx A ends with a lifetime of 1d, not the 1h that you timetabled.
    """
}

test "a proposal that keeps a cut which we never restore says so" {
  sample = registry(["2d"], `"1h"`, [
    set_lifetime(day, 30, "ns1.nic.xx"),
    move(3 * day, "198.51.100.1", "ns1.nic.xx"),
    retire(3 * day + 10 * minute + 30, "192.0.2.1"),
  ])

  expect advice(sample) == """
    not shortened: 5d10m
    * as timetabled: 3d10m30s
    cut to 1h: 3d1h10m

    1d        shorten the lifetime of ns1.nic.xx A to 30s
    3d        move ns1.nic.xx A to 198.51.100.1
    3d10m30s  retire 192.0.2.1

    Your timetable leaves ns1.nic.xx A with a lifetime of 30s, and doesn't restore 2d.
    """
}

test "a lifetime is shortened for an address that's a second late or never retired, and no other" {
  sample = registry(["6h", "6h", "6h"], `"1h", "15m"`, [
    move(day, "198.51.100.1", "ns1.nic.xx"),
    move(day, "198.51.100.2", "ns2.nic.xx"),
    move(day, "198.51.100.3", "ns3.nic.xx"),
    retire(day + 6 * hour + 10 * minute, "192.0.2.1"),
    retire(day + 6 * hour + 10 * minute - 1, "192.0.2.2"),
  ])

  expect advice(sample) == """
    not shortened: 1d6h10m
    cut to 1h: 1d6h10m
    * cut to 15m: 1d6h10m

    18h15m   shorten the lifetime of ns2.nic.xx A to 15m
    18h15m   shorten the lifetime of ns3.nic.xx A to 15m
    1d       move ns1.nic.xx A to 198.51.100.1
    1d       move ns2.nic.xx A to 198.51.100.2
    1d       move ns3.nic.xx A to 198.51.100.3
    1d25m    lengthen the lifetime of ns2.nic.xx A to 6h
    1d25m    lengthen the lifetime of ns3.nic.xx A to 6h
    1d25m    retire 192.0.2.2
    1d25m    retire 192.0.2.3
    1d6h10m  retire 192.0.2.1

    192.0.2.2 goes 5h44m59s sooner than you timetabled. It's safe to keep it longer.
    """
}

test "an address is on time if putting off a raise until the move is enough" {
  sample = registry(["3h"], `"1h", "15m"`, [
    set_lifetime(12 * hour, 2 * day, "ns1.nic.xx"),
    move(day, "198.51.100.1", "ns1.nic.xx"),
    retire(2 * day, "192.0.2.1"),
  ])

  expect advice(sample) == """
    * not shortened: 1d3h10m
    as timetabled: 3d10m

    1d       move ns1.nic.xx A to 198.51.100.1
    1d       lengthen the lifetime of ns1.nic.xx A to 2d
    1d3h10m  retire 192.0.2.1

    192.0.2.1 goes 20h50m sooner than you timetabled. It's safe to keep it longer.
    """
}

test "a record that leaves two addresses is shortened just for the late one" {
  sample = registry(["6h"], `"15m"`, [
    move(day, "198.51.100.1", "ns1.nic.xx"),
    retire(day + hour, "192.0.2.1"),
    set_lifetime(day + 12 * hour, day, "ns1.nic.xx"),
    move(2 * day, "198.51.100.2", "ns1.nic.xx"),
    retire(2 * day + 12 * hour, "198.51.100.1"),
  ])

  expect advice(sample) == """
    not shortened: 2d6h10m
    as timetabled: 3d10m
    * cut to 15m: 2d6h10m

    18h15m   shorten the lifetime of ns1.nic.xx A to 15m
    1d       move ns1.nic.xx A to 198.51.100.1
    1d25m    lengthen the lifetime of ns1.nic.xx A to 6h
    1d25m    retire 192.0.2.1
    2d       move ns1.nic.xx A to 198.51.100.2
    2d       lengthen the lifetime of ns1.nic.xx A to 1d
    2d6h10m  retire 198.51.100.1

    192.0.2.1 goes 35m sooner than you timetabled. It's safe to keep it longer.
    198.51.100.1 goes 5h50m sooner than you timetabled. It's safe to keep it longer.
    """
}

// The old address could go at 1d3h10m, or at 1d25m with the cut. Both are nearer the hour before.
test "a proposal doesn't round a retirement down to when copies are still in use" {
  timetable = [move(day, "198.51.100.1", "ns1.nic.xx"), retire(day, "192.0.2.1")]
  expect advice(Sample { ..registry(["3h"], `"15m"`, timetable), round_to: hour }) == """
    not shortened: 1d4h
    * cut to 15m: 1d1h

    21h   shorten the lifetime of ns1.nic.xx A to 15m
    1d    move ns1.nic.xx A to 198.51.100.1
    1d1h  lengthen the lifetime of ns1.nic.xx A to 3h
    1d1h  retire 192.0.2.1

    Keep 192.0.2.1 for 1h longer than you timetabled.
    """
}
