// The move that's being rehearsed, once it has been read and checked.
import addr { Addr }
import ./cache { AddressId, Answer, Habits, Seconds }
import ./expiry { Spread, earliest_retirements, follows_last_copy }
import ./history { History }
import ./parent { Parent }

pub type Count = Int where 1 <= it <= 2_147_483_647

pub table RecordType | label: Str {
  a                  | "A"
  aaaa               | "AAAA"
}

pub data Record {
  name: Text,
  type: RecordType,
  share: Count,    // how often it's looked up, relative to the other records
  sibling: Size?,  // the position of its name's other record
}

pub fn Record.label(self) -> Text { "{@name} {@type.label}" }

// `capacity` is in queries a second. A server with none answers every query.
pub data Server { name: Text, update_delay: Seconds, capacity: u32? }

// What a resolver does after an attempt has failed.
pub data Retries { limit: u8, delay: Count, forgets_dead_address: Bool }

pub type Rate = F64 where 0.0 <= it <= 1e9

pub data Group {
  name: Text,
  resolvers: Count,
  lookups_per_hour: Rate,  // for each resolver
  habits: Habits,
  retries: Retries,
  asks_parent: Bool,
}

pub data Timetable {
  histories: List<History>,  // for each record
  parent: Parent?,           // with the updates that this timetable sends it
  retired_at: List<Int?>,    // for each address
}

pub fn Timetable.is_retired(self, address: AddressId, now: Int) -> Bool {
  @retired_at[address] is some(retirement) and now >= retirement
}

// Returns what the parent hands a group for a record, or none if the group asks our servers for it.
pub fn Timetable.parent_answer(self, group: Group, record: Size, now: Int) -> Answer? {
  if not group.asks_parent { return none }

  parent = try @parent
  parent.histories[record]?.served_at(now, parent.update_delay)
}

// Whether it covers just these records and addresses, and hands out no other address.
pub fn Timetable.fits(self, record_count: Size, address_count: Size) -> Bool {
  @histories.size == record_count
    and @retired_at.size == address_count
    and @histories.all(history => history.has_addresses_below(address_count))
    and if @parent is some(parent) { parent.fits(record_count, address_count) } else { true }
}

pub data Scenario {
  start: Moment?,
  duration: Count?,
  seed: Int,
  addresses: List<Addr>,
  records: List<Record>,
  servers: List<Server>,
  groups: List<Group>,
  timetable: Timetable,
  lifetimes_to_try: List<Seconds>,
  tolerated_failures: Size,
  round_to: Count,  // Proposed steps fall on multiples of this many seconds from the start.
}
  where timetable.fits(records.size, addresses.size)
    and not records.is_empty()
    and not records.any(record => record.sibling is some(other) and other >= records.size)
    and not servers.is_empty()
    and not groups.is_empty()

pub fn Scenario.spread(self) -> Spread {
  claim every server in @servers { result.delays.has(server.update_delay) }
  claim every group in @groups { result.habits.has(group.habits) }

  // It has nothing that wasn't declared, which could only put a retirement off.
  claim every delay in result.delays { @servers.any(server => server.update_delay == delay) }
  claim every habits in result.habits { @groups.any(group => group.habits == habits) }

  Spread {
    delays: @servers.map(server => server.update_delay),
    habits: @groups.map(group => group.habits),
  }
}

// Any resolver might ask the parent, so every group counts.
pub fn Scenario.parent_spread(self, parent: Parent) -> Spread {
  claim result.delays == [parent.update_delay] and result.habits == @spread().habits

  Spread { ..@spread(), delays: [parent.update_delay] }
}

// Returns the first second in which the parent's copies of each address have all expired, or none
// if it's left with that address. No address can be retired before then, nor before the start.
pub fn Scenario.released_by(self, parent: Parent?) -> List<Int?> {
  claim result.size == @addresses.size
  claim every address, released in result {
    match parent {
      none => released == 0
      some(zone) => follows_last_copy(zone.held(), @parent_spread(zone), address, 0, released)
    }
  }

  at_once: List<Int?> = List.filled(@addresses.size, 0)
  zone = parent else return at_once
  earliest_retirements(zone.held(), @parent_spread(zone), at_once)
}
