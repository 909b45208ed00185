// Words a study for the terminal.
import time
import unicode
import ./chart { Bar, Chart, Mark }
import ./closing_lines
import ./load { Timeline }
import ./proposal { Lifetimes }
import ./rehearsal { Results }
import ./scenario { Scenario }
import ./span
import ./steps { Step }
import ./study { Study }
import ./verdicts

const load_rows = 8
const failure_rows = 4

// Each of the parts that are joined here ends with a newline, so a blank line comes between them.
pub fn write(scenario: Scenario, study: Study) -> Text uses nothing {
  page = Page { scenario, study }
  (page.introduction() + page.timetabled() + page.comparison() + page.proposed()).join("\n")
}

type Page { scenario: read Scenario, study: read Study }

fn heading(title: Str) -> Text { "{title}\n{"=".repeat(title.size)}\n" }

fn as_lines(lines: [Text]) -> Text { lines.map(line => "{line}\n").join("") }

// The first column is a name, and the others are numbers.
fn number_table(header: List<Text>, rows: List<List<Text>>) -> Text {
  alignments =
    List.filled_by(header.size, column => if column == 0 { unicode.Align.left } else { :right })
  unicode.format_table([header] + rows, alignments)
}

fn Page.introduction(self) -> List<Text> {
  resolvers = @scenario.groups.sum(group => group.resolvers)
  lookups = @study.timetabled.totals.started
  var lines: List<Text> = [
    "Rehearsed {span.format(@study.duration)} with seed {@scenario.seed}: "
      + "{lookups.with_commas()} lookups at {resolvers.with_commas()} resolvers.",
  ]
  if @study.is_cut_short {
    lines.push("The duration ends before every change has settled, so a surge may be missed.")
  }

  [as_lines(lines)]
}

fn Page.timetabled(self) -> List<Text> {
  listed = steps.list(@scenario, @scenario.timetable)
  judged = verdicts.list(@scenario)
  var parts: List<Text> = [heading("Your timetable"), @step_table(listed)]
  if not judged.is_empty() { parts.push(as_lines(judged)) }
  parts + @rehearsal(@study.timetabled, listed)
}

fn describe(lifetimes: Lifetimes) -> Text {
  match lifetimes {
    :unshortened => "not shortened"
    :as_timetabled => "as timetabled"
    :shortened_to(short) => "cut to {span.format(short)}"
  }
}

fn Page.comparison(self) -> List<Text> {
  var rows = List<List<Text>>()
  for index, candidate in @study.candidates {
    (results, timeline) = (candidate.results, candidate.results.seen.timeline)
    last_retirement = candidate.timetable.retired_at.filter_map(each => each).max()
    counts = [timeline.queries(), timeline.peak(), results.dropped(), results.totals.failed()]
    var row: List<Text> = [
      "{if index == @study.chosen { "*" } else { " " }} {describe(candidate.lifetimes)}",
      last_retirement.map(span.format) else "none",
    ]
    rows.push(row + counts.map(count => count.with_commas()))
  }

  [
    heading("Safe timetables compared"),
    number_table(["  Lifetimes", "Last retired", "Queries", "Peak/s", "Dropped", "Failed"], rows),
    "* is the proposal. Failed lookups count first, then delay to the retirements,\n"
      + "  and then queries.\n",
  ]
}

fn Page.proposed(self) -> List<Text> {
  proposal = @study.proposal()
  listed = steps.list(@scenario, proposal.timetable)
  closing = closing_lines.list(@scenario, proposal.timetable)
  var parts: List<Text> = [heading("Proposal")] + @rehearsal(proposal.results, listed)

  // The steps come last, since they're what the reader wants left on the screen.
  parts.push(@step_table(listed))
  if not closing.is_empty() { parts.push(as_lines(closing)) }
  parts
}

fn Page.step_table(self, listed: [Step]) -> Text {
  if listed.is_empty() { return "Nothing changes.\n" }

  rows = listed.map(step => {
    var row: List<Text> = [span.format(step.at)]
    if @scenario.start is some(start) { row.push("{time.Timestamp.of(start + step.at * 1s)}") }
    row + [step.text]
  })

  unicode.format_table(rows, [])
}

fn Page.rehearsal(self, results: Results, listed: [Step]) -> List<Text> {
  timeline = results.seen.timeline
  marks = listed.filter_map(step => Mark {
    column: try timeline.column_at(step.at),
    letter: step.kind.letter,
  })

  var parts: List<Text> = [@outcomes(results), @load_chart(timeline, marks)]
  if results.totals.failed() > 0 { parts.push(@failure_chart(timeline, marks)) }
  parts + [@group_table(results), @server_table(results)]
}

fn Page.outcomes(self, results: Results) -> Text {
  totals = results.totals
  var rows: List<(Str, Int)> = [
    ("Lookups answered", totals.answered),
    ("Failed at a retired address", totals.failed_at_retired),
    ("Failed for want of a reply", totals.failed_without_reply),
    ("Retries", totals.retries),
    ("Visits to retired addresses", results.seen.sent_to_retired),
  ]
  if @scenario.timetable.parent is not none {
    rows.push(("Queries to the parent", results.seen.parent_queries))
  }

  unicode.format_table(rows.map(((name, count)) => ["{name}", count.with_commas()]), [
    :left,
    :right,
  ])
}

// Both timetables are charted on one scale, so that they can be compared by eye.
fn Page.shared_top(self, rows: Size, largest: fn(Timeline) -> Int) -> Int {
  timetabled = largest(@study.timetabled.seen.timeline)
  chart.round_top(max(timetabled, largest(@study.proposal().results.seen.timeline)), rows)
}

fn Page.load_chart(self, timeline: Timeline, marks: List<Mark>) -> Text {
  bars = List.filled_by(timeline.columns.size, column => {
    load = timeline.columns[column].load
    Bar { value: F64(load.queries) / F64(timeline.seconds_in(column)), peak: F64(load.peak) }
  })

  top = @shared_top(load_rows, each => each.charted_peak())
  limit = @total_capacity()
  drawing = Chart {
    bars,
    column_seconds: timeline.column_seconds,
    rows: load_rows,
    top,
    limit,
    marks,
  }

  var text = "Queries a second (█ average, ░ busiest second"
  if limit is some(capacity) and 0 < capacity <= top { text.add(", ╌ all servers' capacity") }
  text.add(")\n{drawing.draw()}")
  if not marks.is_empty() {
    updates = if @scenario.timetable.parent is none { "" } else { "P parent, " }
    text.add("           S shorten, M move, {updates}L lengthen, R retire, * several\n")
  }

  text + uncharted(timeline.after_end.load.queries, "query", "queries")
}

fn uncharted(count: Int, one: Str, several: Str) -> Text {
  if count == 0 { return "" }

  "Not charted: {count.with_noun(one, several)} in retries after the end.\n"
}

// Returns none if any server has no limit.
fn Page.total_capacity(self) -> Int? {
  var total = 0
  for server in @scenario.servers { total += try server.capacity }
  total
}

fn Page.failure_chart(self, timeline: Timeline, marks: List<Mark>) -> Text {
  drawing = Chart {
    bars: timeline.columns.map(column => Bar { value: F64(column.failed) }),
    column_seconds: timeline.column_seconds,
    rows: failure_rows,
    top: @shared_top(failure_rows, each => each.most_failed()),
    marks,
  }

  "Failed lookups in each {span.format(timeline.column_seconds)}\n{drawing.draw()}"
    + uncharted(timeline.after_end.failed, "failed lookup", "failed lookups")
}

fn Page.group_table(self, results: Results) -> Text {
  var rows = List<List<Text>>()
  for index, group in results.seen.groups {
    counts = [group.lookups, group.queries, group.failed].map(count => count.with_commas())
    rows.push([@scenario.groups[index].name] + counts)
  }

  number_table(["Resolver group", "Lookups", "Queries", "Failed"], rows)
}

fn Page.server_table(self, results: Results) -> Text {
  var rows = List<List<Text>>()
  for index, load in results.seen.servers {
    server = @scenario.servers[index]
    rows.push([
      server.name,
      span.format(server.update_delay),
      server.capacity.map(limit => Int(limit).with_commas()) else "any",
      load.meter.peak.with_commas(),
      load.dropped.with_commas(),
    ])
  }

  number_table(["Server", "Update delay", "Capacity/s", "Peak/s", "Dropped"], rows)
}
