test "a server drops what's over its capacity, and starts afresh each second" {
  var server = ServerLoad(), admitted = List<Bool>()
  for now in [5, 5, 5, 5, 6, 9, 9] { admitted.push(server.admit(now, 2)) }
  expect admitted == [true, true, false, false, true, true, true]
  expect server.dropped == 2 and server.meter.queries == 7 and server.meter.peak == 4
}

test "a server with no capacity given drops nothing, and one with 0 drops everything" {
  var server = ServerLoad()
  expect server.admit(0, none)
  expect not server.admit(1, 0)
}

test "columns cover the duration exactly" (extra: u32) {
  duration = Int(extra) + 1
  timeline = Timeline(duration)
  widths = List.filled_by(timeline.columns.size, column => timeline.seconds_in(column))
  expect widths.size <= 68 and widths.all(width => width >= 1) and widths.sum() == duration
}

expect Timeline(100 * 86_400).column_seconds == 2 * 86_400

test "events are counted in their column, and late ones apart" {
  var timeline = Timeline(600)
  for now in [9, 10, 10, 19, 700] { timeline.count_query(now) }
  timeline.count_failure(700)
  expect timeline.column_seconds == 10
  expect timeline.columns[0].load.queries == 1 and timeline.columns[1].load.queries == 3
  expect timeline.after_end.load.queries == 1 and timeline.after_end.failed == 1
  expect timeline.queries() == 5 and timeline.peak() == 2 and timeline.most_failed() == 0

  for now in [700, 700] { timeline.count_query(now) }
  expect timeline.peak() == 3 and timeline.charted_peak() == 2
}
