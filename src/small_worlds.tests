// Generated scenarios that are small and crowded, so that changes, expiries and retries coincide.
import ./samples { Sample, move, parent_zone, retire, set_lifetime, update_parent }

pub type Brief = Int where 0 <= it <= 12
pub type Second = Int where 0 <= it <= 29
pub type Few = Int where 0 <= it <= 3
pub type Place = Int where 0 <= it <= 7
pub type Coarse = Int where 2 <= it <= 9
pub type Which = Int where 0 <= it <= 1

pub data SmallServer { delay: Brief, capacity: Few? }

pub data SmallGroup {
  more_resolvers: Few,
  floor: Brief,
  cap_above_floor: Brief,
  stale: Brief,
  retries: Few,
  longer_wait: Few,
  forgets: Bool,
}

pub type SmallEdit = move(Place) | set_lifetime(Brief)
pub data SmallChange { at: Second, record: Which, update: SmallEdit }

// It holds record 0's name, and perhaps record 1's.
pub data SmallParent {
  holds_both: Bool,
  is_asked_by: [Bool; 2],
  lifetime: Brief,
  delay: Brief,
  updates: List<(Second, Which)>,
}

// Records 0 and 1 start at the addresses with their own numbers. They're the A records of r0 and
// r1, or else the A and AAAA records of r0, and then the odd addresses are IPv6.
pub data SmallWorld {
  seed: u8,
  is_one_name: Bool,
  lifetimes: [Brief; 2],
  servers: [SmallServer; 2],
  groups: [SmallGroup; 2],
  edits: List<SmallChange>,
  parent: SmallParent?,
  retirements: [Second?; 2],
  round_to: Coarse?,
}

// Has a test run on the world both with two names and with one. Only two names can share an
// address, and only one can move on both records, so a test that cares needs both.
pub fn SmallWorld.named_each_way(self) -> SmallWorld {
  SmallWorld { ..self, is_one_name: each(false, true) }
}

pub fn SmallWorld.name(self, record: Int) -> Text {
  if @is_one_name { "r0" } else { "r{record}" }
}

pub fn SmallWorld.type(self, record: Int) -> Str {
  if @is_one_name and record == 1 { "AAAA" } else { "A" }
}

pub fn SmallWorld.label(self, record: Int) -> Text { "{@name(record)} {@type(record)}" }

pub fn SmallWorld.address(self, place: Int) -> Text {
  if @is_one_name and place % 2 == 1 { "2001:db8::{place}" } else { "192.0.2.{place}" }
}

// Each record has four addresses to move among. Two names share theirs.
fn SmallWorld.destination(self, record: Which, drawn: Place) -> Place {
  if @is_one_name { drawn - drawn % 2 + record } else { drawn % 4 }
}

pub fn SmallWorld.is_round(self, second: Int) -> Bool { second % (@round_to else 1) == 0 }

// Returns the first round second from this one on.
pub fn SmallWorld.next_round(self, second: Int) -> Int {
  var at = second
  while not @is_round(at) { at += 1 }
  at
}

// Returns the edits as a file can have them. Of those that clash, only the first counts, and a move
// is to an address of its record's own kind.
pub fn SmallWorld.changes(self) -> List<SmallChange> {
  var seen = Set<(Int, Int, Bool)>(), changes = List<SmallChange>()
  for change in @edits {
    key = (Int(change.at), Int(change.record), change.update is :move(_))
    update: SmallEdit = match change.update {
      :move(drawn) => :move(@destination(change.record, drawn))
      :set_lifetime(_) => change.update
    }

    if not seen.has(key) { changes.push(SmallChange { ..change, update }) }
    seen.add(key)
  }

  changes
}

fn SmallWorld.parent_holds(self, record: Int) -> Bool {
  @parent is some(zone) and (record == 0 or zone.holds_both or @is_one_name)
}

pub fn SmallWorld.asks_parent(self, group: Size) -> Bool {
  @parent is some(zone) and zone.is_asked_by[group]
}

// Returns the address that the edits give a record in a second.
pub fn SmallWorld.address_at(self, record: Int, now: Int) -> Int {
  var address = record
  for change in @changes().sorted_by(each => each.at) {
    if change.record == record and change.at <= now and change.update is :move(next) {
      address = next
    }
  }

  address
}

// Returns the seconds in which a record's address really changes.
pub fn SmallWorld.move_times(self, record: Size) -> List<Int> {
  var address = Int(record), times = List<Int>()
  for change in @changes().filter(each => each.record == record).sorted_by(each => each.at) {
    if change.update is :move(next) and next != address {
      times.push(change.at)
      address = next
    }
  }

  times
}

// Returns the seconds in which a record's name moves.
pub fn SmallWorld.name_move_times(self, record: Size) -> List<Int> {
  if @is_one_name { @move_times(0) + @move_times(1) } else { @move_times(record) }
}

// Returns a record's lasting lifetime, and the second that was timetabled for it.
pub fn SmallWorld.lasting(self, record: Size) -> (Int, Int) {
  first = @lifetimes[record]
  var lifetime = first, set_at = 0
  for change in @changes().filter(each => each.record == record).sorted_by(each => each.at) {
    if change.update is :set_lifetime(next) and next != lifetime {
      lifetime = next
      set_at = change.at
    }
  }

  was_preparation = lifetime < first and @name_move_times(record).any(at => set_at <= at)
  if was_preparation { (first, 0) } else { (lifetime, set_at) }
}

// Returns the address that was last sent to the parent, or none if it doesn't hold the record.
pub fn SmallWorld.sent_by(self, record: Int, now: Int) -> Int? {
  parent = try @parent
  if not @parent_holds(record) { return none }

  times = parent.updates.filter(((at, which)) => which == record and at <= now).map(each => each.0)
  if times.max() is some(latest) { @address_at(record, latest) } else { record }
}

pub fn SmallWorld.longest_kept(self, lifetime: Int) -> Int {
  [one, other] = @groups.map(group => {
    lifetime.clamp(group.floor, group.floor + group.cap_above_floor) + group.stale
  }) else panic("there are two groups")

  max(one, other)
}

fn SmallServer.json(self) -> Text {
  capacity = if @capacity is some(limit) { "{limit}" } else { "null" }
  "\{\"name\": \"server\", \"update_delay\": {@delay}, \"capacity\": {capacity}}"
}

fn SmallGroup.json(self, asks_parent: Bool) -> Text {
  """
    \{"name": "group", "resolvers": {1 + @more_resolvers}, "lookups_per_hour": 3600,
    "min_lifetime": {@floor}, "max_lifetime": {@floor + @cap_above_floor}, "serve_stale": {@stale},
    "retries": {@retries}, "retry_after": {1 + @longer_wait}, "forgets_dead_address": {@forgets},
    "asks_parent": {asks_parent}}
    """
}

pub fn SmallWorld.sample(self) -> Sample {
  var timetable = @changes().map(change => {
    (at, name, type) = (change.at, @name(change.record), @type(change.record))
    match change.update {
      :move(place) => move(at, @address(place), name)
      :set_lifetime(lifetime) => set_lifetime(at, lifetime, name, type)
    }
  })

  var records = List<Text>()
  for record, lifetime in @lifetimes {
    (name, address) = (@name(record), @address(record))
    records.push("\{\"name\": \"{name}\", \"address\": \"{address}\", \"lifetime\": {lifetime}}")
    if @retirements[record] is some(at) { timetable.push(retire(at, address)) }
  }

  var parent = ""
  if @parent is some(zone) {
    names = if zone.holds_both { "\"r0\", \"{@name(1)}\"" } else { "\"r0\"" }
    parent = parent_zone(zone.lifetime, zone.delay, names)
    for (at, record) in zone.updates {
      if @parent_holds(record) {
        timetable.push(update_parent(at, @name(record), @type(record)))
      }
    }
  }

  Sample {
    settings: "\"seed\": {@seed},",
    round_to: @round_to,
    parent,
    records: records.join(", "),
    servers: @servers.map(server => server.json()).join(", "),
    groups: [0, 1].map(group => @groups[group].json(@asks_parent(group))).join(", "),
    timetable,
  }
}

// Has a duration and lifetimes to try that suit the world's own few seconds.
pub fn SmallWorld.sample_to_study(self, duration: Int) -> Sample {
  sample = @sample()
  settings = "{sample.settings} \"duration\": {duration}, \"lifetimes_to_try\": [0, 3],"
  Sample { ..sample, settings }
}
