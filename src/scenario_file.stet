// Reads a scenario from JSON. README.md describes the format.
import addr { Addr }
import json { Json }
import printf
import time
import ./cache { AddressId, Answer, Habits }
import ./history { Change, ChangeTime, Edit, History }
import ./parent { Parent, sent_to_parent }
import ./scenario { Count, Group, Rate, Record, RecordType, Retries, Scenario, Server, Timetable }
import ./span { Span }

// `path` says where the mistake is, as in timetable[2].
pub data Invalid { path: Text, reason: Text }

type Name = Text
  where not it.is_blank() and printf.replace_control_chars(it) == it, "must be a printable name"

// Visitors to ::ffff:192.0.2.1 go to 192.0.2.1, but the two would be retired separately.
type Address = Addr where it.unmapped() == it, "must not be an IPv4 address in IPv6 form"

type Wait = Span where it.seconds >= 1, "must be at least a second"

// Only dates in the years 0 to 9999 can be printed, and a step can be centuries after the start.
const year_zero = Moment.from_seconds(-62_167_219_200)
type Date = Moment where it >= year_zero, "must not be before the year 0"
type Start = Date where time.date(it).year < 9000, "must be before the year 9000"

data ScenarioEntry is Json {
  start: Start?,
  duration: Wait?,
  seed: Int = 1,
  records: List<RecordEntry>,
  servers: List<ServerEntry>,
  parent: ParentEntry?,
  resolver_groups: List<GroupEntry>,
  timetable: List<TimetableEntry>,
  lifetimes_to_try: List<Span> = [21_600, 3600, 900, 300, 60].map(seconds => Span { seconds }),
  tolerated_failures: Size = 0,
  round_to: Wait = Span { seconds: 1 },
}

data RecordEntry { name: Name, address: Address, lifetime: Span, share: Count = 1 }
data ServerEntry { name: Name, update_delay: Span, capacity: u32? }
data ParentEntry { names: List<Name>, lifetime: Span, update_delay: Span }

data GroupEntry {
  name: Name,
  resolvers: Count,
  lookups_per_hour: Rate,
  min_lifetime: Span = Span { seconds: 0 },
  max_lifetime: Span = Span { seconds: 2_147_483_647 },
  serve_stale: Span = Span { seconds: 0 },
  retries: u8 = 2,
  retry_after: Wait = Span { seconds: 2 },
  forgets_dead_address: Bool = false,
  asks_parent: Bool = false,
} where min_lifetime.seconds <= max_lifetime.seconds, "has a min_lifetime above its max_lifetime"

type TimetableEntry =
  | set_lifetime(LifetimeEntry)
  | move(MoveEntry)
  | update_parent(UpdateEntry)
  | retire(RetireEntry)

TimetableEntry is Json { tag = :member("action") }

data LifetimeEntry { at: Span, name: Name, type: Text?, lifetime: Span }
data MoveEntry { at: Span, name: Name, address: Address }
data UpdateEntry { at: Span, name: Name, type: Text? }
data RetireEntry { at: Span, address: Address }

fn TimetableEntry.at(self) -> Int {
  match self {
    :set_lifetime(step) => step.at.seconds
    :move(step) => step.at.seconds
    :update_parent(step) => step.at.seconds
    :retire(step) => step.at.seconds
  }
}

pub fn parse(source: [u8]) -> Scenario uses nothing {
  entry = json.decode_strict<ScenarioEntry>(source) catch e {
    fail Invalid { path: e.path, reason: "{e.reason}" }
  }

  require_some("records", entry.records.size)
  require_some("servers", entry.servers.size)
  require_some("resolver_groups", entry.resolver_groups.size)
  if entry.parent is none
      and entry.resolver_groups.find_where(group => group.asks_parent) is some(index) {
    fail Invalid { path: "resolver_groups[{index}]", reason: "there's no parent to ask" }
  }

  var builder = Builder {}
  for index, record in entry.records { builder.add_record(record, "records[{index}]") }
  if entry.parent is some(parent) { builder.add_parent(parent) }

  // Retirements come last, since they may name an address that a later line brings in.
  for index, step in entry.timetable {
    path = "timetable[{index}]"
    if entry.duration is some(duration) and step.at() >= duration.seconds {
      fail Invalid { path, reason: "must come before the end of the duration" }
    }

    match step {
      :set_lifetime(change) => builder.set_lifetime(change, path)
      :move(change) => builder.move(change, path)
      :update_parent(update) => builder.update_parent(update, path)
      :retire(_) => {}
    }
  }

  for index, step in entry.timetable {
    if step is :retire(retirement) { builder.retire(retirement, "timetable[{index}]") }
  }

  Scenario {
    start: entry.start,
    duration: entry.duration?.seconds,
    seed: entry.seed,
    addresses: builder.address_ids.keys(),
    records: builder.records.map(each => each.record),
    servers: entry.servers.map(server => server.server()),
    groups: entry.resolver_groups.map(group => group.group()),
    timetable: builder.timetable(),
    lifetimes_to_try: entry.lifetimes_to_try.map(lifetime => lifetime.seconds),
    tolerated_failures: entry.tolerated_failures,
    round_to: entry.round_to.seconds,
  }
}

fn require_some(path: Str, size: Int) {
  if size == 0 { fail Invalid { path, reason: "must not be empty" } }
}

fn ServerEntry.server(self) -> Server {
  Server { name: @name, update_delay: @update_delay.seconds, capacity: @capacity }
}

fn GroupEntry.group(self) -> Group {
  Group {
    name: @name,
    resolvers: @resolvers,
    lookups_per_hour: @lookups_per_hour,
    habits: Habits {
      min_lifetime: @min_lifetime.seconds,
      max_lifetime: @max_lifetime.seconds,
      serve_stale: @serve_stale.seconds,
    },
    retries: Retries {
      limit: @retries,
      delay: @retry_after.seconds,
      forgets_dead_address: @forgets_dead_address,
    },
    asks_parent: @asks_parent,
  }
}

// The records and the timetable, while names and addresses are being turned into positions.
type Builder {
  records: List<RecordBuilder> = [],
  record_ids: Map<(Text, RecordType), Size> = Map(),
  address_ids: Map<Address, AddressId> = Map(),
  parent: ParentEntry? = none,
  updates: Map<Size, List<ChangeTime>> = Map(),  // for each record that the parent holds
  retirements: Map<AddressId, Int> = Map(),
}
  // Each address that a record ever has is one of the scenario's.
  claim every _, id in @address_ids { id < @address_ids.size }
  claim every record in @records { record.has_addresses_below(@address_ids.size) }

// A change's key is its time and whether it's a move.
type RecordBuilder { record: Record, first: Answer, changes: Map<(Int, Bool), Change> = Map() }

spec fn RecordBuilder.has_addresses_below(self, count: Int) -> Bool {
  @first.address < count and every _, change in @changes {
    if change.update is :move(address) { address < count }
  }
}

// As in DNS, case and a final dot make no difference.
fn record_key(name: Str, type: RecordType) -> (Text, RecordType) {
  (name.trim_suffix(".").lower_ascii(), type)
}

fn type_of(address: Addr) -> RecordType {
  if address is :v4(_) { :a } else { :aaaa }
}

fn Builder.address_id(edit self, address: Address) -> AddressId {
  next_id = @address_ids.size
  @address_ids.get_or_insert(address, next_id)
}

fn Builder.add_record(edit self, entry: RecordEntry, path: Str) {
  type = type_of(entry.address)
  key = record_key(entry.name, type)
  if @record_ids.has(key) {
    fail Invalid { path, reason: "is a second {type.label} record for {entry.name}" }
  }

  id = @records.size
  sibling = @record_ids.get(record_key(entry.name, if type == :a { :aaaa } else { :a }))
  if sibling is some(other) { @records[other].record.sibling = id }

  @record_ids[key] = id
  first = Answer { address: @address_id(entry.address), lifetime: entry.lifetime.seconds }
  @records.push(RecordBuilder {
    record: Record { name: entry.name, type, share: entry.share, sibling },
    first,
  })
}

// Returns a name's records, or just the one of a type. It fails if there's none.
fn Builder.records_of(self, name: Str, only_type: Text?, path: Str) -> List<Size> {
  ids = RecordType.all
    .filter(type => only_type is none or only_type == type.label)
    .filter_map(type => @record_ids.get(record_key(name, type)))
  if ids.is_empty() {
    kind = if only_type is some(label) { "{label} record" } else { "record" }
    fail Invalid { path, reason: "there's no {kind} for {name}" }
  }

  ids
}

fn Builder.add_parent(edit self, entry: ParentEntry) {
  require_some("parent.names", entry.names.size)
  for index, name in entry.names {
    for id in @records_of(name, none, "parent.names[{index}]") { @updates[id] = [] }
  }

  @parent = entry
}

fn Builder.set_lifetime(edit self, step: LifetimeEntry, path: Str) {
  for id in @records_of(step.name, step.type, path) {
    @records[id].add(step.at, :set_lifetime(step.lifetime.seconds), path)
  }
}

fn Builder.move(edit self, step: MoveEntry, path: Str) {
  type = type_of(step.address)
  id = @record_ids.get(record_key(step.name, type))
    else fail Invalid { path, reason: "there's no {type.label} record for {step.name}" }
  address = @address_id(step.address)
  @records[id].add(step.at, :move(address), path)
}

fn RecordBuilder.add(edit self, at: Span, update: Edit, path: Str) {
  key = (at.seconds, update is :move(_))
  if @changes.has(key) {
    fail Invalid { path, reason: "clashes with another change to {@record.name} at {at}" }
  }

  @changes[key] = Change { at: at.seconds, update }
}

fn Builder.update_parent(edit self, step: UpdateEntry, path: Str) {
  if @parent is none {
    fail Invalid { path, reason: "there's no parent to update for {step.name}" }
  }

  for id in @records_of(step.name, step.type, path) {
    edit times = @updates.get(id)
      else fail Invalid { path, reason: "the parent doesn't hold {step.name}" }
    times.push(step.at.seconds)
  }
}

fn Builder.retire(edit self, step: RetireEntry, path: Str) {
  id = @address_ids.get(step.address)
    else fail Invalid { path, reason: "no record ever has the address {step.address}" }
  if @retirements.has(id) {
    fail Invalid { path, reason: "retires {step.address} a second time" }
  }

  @retirements[id] = step.at.seconds
}

fn Builder.timetable(self) -> Timetable {
  claim result.fits(@records.size, @address_ids.size)

  histories = @records.map(each => History(each.first, each.changes.values()))
  parent = @parent.map(entry => Parent {
    update_delay: entry.update_delay.seconds,
    histories: List.filled_by(histories.size, id => {
      sent_to_parent(histories[id], try @updates.get(id), entry.lifetime.seconds)
    }),
  })

  Timetable {
    histories,
    parent,
    retired_at: List.filled_by(@address_ids.size, id => @retirements.get(id)),
  }
}
