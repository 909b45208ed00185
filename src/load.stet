// Counts the queries that reach the registry's servers, and decides which of them are dropped.

// A count of queries that come in order of time.
pub type Meter {
  pub readonly queries: Int = 0,
  pub readonly peak: Int = 0,  // the most in any one second
  second: Int = 0,
  in_second: Int = 0,
}

pub fn Meter.new() -> Meter { Meter {} }

// Returns how many queries this second has had, including this one.
pub fn Meter.count(edit self, now: Int) -> ignorable Int {
  require now >= @second

  if now > @second {
    @second = now
    @in_second = 0
  }

  @queries += 1
  @in_second += 1
  @peak = max(@peak, @in_second)
  @in_second
}

pub type ServerLoad { pub readonly meter: Meter, pub readonly dropped: Int }

pub fn ServerLoad.new() -> ServerLoad { ServerLoad { meter: Meter(), dropped: 0 } }

// Returns false if the query is dropped, because this second's capacity is used up.
pub fn ServerLoad.admit(edit self, now: Int, capacity: u32?) -> Bool {
  position = @meter.count(now)
  if capacity is some(limit) and position > limit {
    @dropped += 1
    return false
  }

  true
}

pub data Column { load: Meter, failed: Int = 0 }

pub type Width = Int where it >= 1

// The rehearsal, cut into equal spans of time for its charts.
pub type Timeline {
  pub readonly duration: Int,
  pub readonly column_seconds: Width,
  pub readonly columns: List<Column>,
  pub readonly after_end: Column,  // for the lookups that are still being retried at the end
}

const max_columns = 68  // With labels below 100 million, a chart then fits in 80 characters.

// Widths that make round numbers on a time axis. After these come whole days.
const round_widths = [
  1, 2, 5, 10, 15, 30, 60, 120, 300, 600, 900, 1800, 3600, 7200, 10_800, 14_400, 21_600, 43_200,
]

pub fn Timeline.new(duration: Int) -> Timeline {
  require duration >= 1

  least = duration.ceil_div(max_columns)
  column_seconds = round_widths.first_where(width => width >= least) else least.round_up(86_400)
  empty = Column { load: Meter() }
  columns = List.filled(duration.ceil_div(column_seconds), empty)
  Timeline { duration, column_seconds, columns, after_end: empty }
}

// Returns none after the end.
pub fn Timeline.column_at(self, now: Int) -> Size? {
  require now >= 0

  if now < @duration { now / @column_seconds } else { none }
}

// The last column may be shorter than the others.
pub fn Timeline.seconds_in(self, column: Size) -> Int {
  min(@column_seconds, @duration - column * @column_seconds)
}

// Whether a second is one of those that a column stands for on a chart.
spec fn Timeline.covers(self, column: Int, now: Int) -> Bool {
  column * @column_seconds <= now < min((column + 1) * @column_seconds, @duration)
}

pub fn Timeline.count_query(edit self, now: Int) {
  // A column counts what happens in its own seconds, and nothing else.
  claim every index, column in @columns {
    column.load.queries
      == (old @columns)[index].load.queries + if @covers(index, now) { 1 } else { 0 }
  }

  edit column = if @column_at(now) is some(index) { @columns[index] } else { @after_end }
  column.load.count(now)
}

pub fn Timeline.count_failure(edit self, now: Int) {
  claim every index, column in @columns {
    column.failed == (old @columns)[index].failed + if @covers(index, now) { 1 } else { 0 }
  }

  edit column = if @column_at(now) is some(index) { @columns[index] } else { @after_end }
  column.failed += 1
}

pub fn Timeline.queries(self) -> Int {
  @columns.sum(column => column.load.queries) + @after_end.load.queries
}

pub fn Timeline.peak(self) -> Int { max(@charted_peak(), @after_end.load.peak) }

pub fn Timeline.charted_peak(self) -> Int {
  @columns.map(column => column.load.peak).max() else panic("a timeline has a column")
}

pub fn Timeline.most_failed(self) -> Int {
  @columns.map(column => column.failed).max() else panic("a timeline has a column")
}
