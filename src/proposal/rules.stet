// The rules that every draft keeps, and the harms that they rule out.
part of proposal

// Whether it keeps our moves and updates, and retires each of our addresses in the first round
// second that's safe.
pub spec fn keeps_the_rules(scenario: Scenario, timetable: Timetable) -> Bool {
  opaque

  timetable.fits(scenario.records.size, scenario.addresses.size)
    and is_safe(scenario, timetable)
    and is_prompt(scenario, timetable)
    and is_brought_up_to_date(scenario, timetable.parent)
    and every record, history in scenario.timetable.histories {
      keeps_moves(history, timetable.histories[record])
    }
}

// Whether a record has the same address in both at every second, and the same lifetime too before
// the start, when it's too late to change anything.
pub spec fn keeps_moves(timetabled: History, drafted: History) -> Bool {
  every time: Int {
    drafted.answer_at(time).address == timetabled.answer_at(time).address
      and (time >= 0 or drafted.answer_at(time) == timetabled.answer_at(time))
  }
}

// Under any draft, no resolver that the scenario declares can send a visitor to a retired address,
// whether it has just asked, its copy is fresh, or it falls back on a stale one.
pub proof fn no_visitor_is_sent_to_a_retired_address(
  scenario: Scenario,
  lifetimes: Lifetimes,
  history: History,
  server: Server,
  group: Group,
  asked_at: Int,
  now: Int,
) {
  require scenario.servers.has(server) and scenario.groups.has(group)

  claim if draft(scenario, lifetimes) returns timetable
      and timetable.histories.has(history)
      and history.served_at(asked_at, server.update_delay) returns answer
      and CachedCopy(answer, group.habits, asked_at) returns cached
      and (now == asked_at or cached.is_fresh(now) or cached.is_usable(now)) {
    cached.address < timetable.retired_at.size and not timetable.is_retired(cached.address, now)
  }

  if draft(scenario, lifetimes) returns timetable { prove is_safe(scenario, timetable) }
}

// The same goes for a copy from the parent, whichever group asks it.
pub proof fn the_parent_sends_no_visitor_to_a_retired_address(
  scenario: Scenario,
  lifetimes: Lifetimes,
  sent: History,
  group: Group,
  asked_at: Int,
  now: Int,
) {
  require scenario.groups.has(group)

  claim if draft(scenario, lifetimes) returns timetable
      and timetable.parent is some(parent)
      and parent.histories.has(sent)
      and sent.served_at(asked_at, parent.update_delay) returns answer
      and CachedCopy(answer, group.habits, asked_at) returns cached
      and (now == asked_at or cached.is_fresh(now) or cached.is_usable(now)) {
    cached.address < timetable.retired_at.size and not timetable.is_retired(cached.address, now)
  }

  if draft(scenario, lifetimes) returns timetable { prove is_safe(scenario, timetable) }
}

// A draft only keeps an address for good if a record ends up at it, and never for the parent's
// sake.
pub proof fn only_an_address_in_use_is_kept(
  scenario: Scenario,
  lifetimes: Lifetimes,
  address: AddressId,
) {
  claim if draft(scenario, lifetimes) returns timetable
      and timetable.retired_at.get(address) is some(none) {
    any history in scenario.timetable.histories { history.latest.address == address }
  }

  if draft(scenario, lifetimes) returns timetable {
    prove every record, history in scenario.timetable.histories {
      timetable.histories[record].latest.address == history.latest.address
    } by {
      prove history.answer_at(Int.max_value()) == history.latest
    }

    if timetable.parent is some(parent) {
      prove every sent in parent.held() {
        any history in scenario.timetable.histories {
          history.latest.address == sent.latest.address
        }
      }
    }
  }
}
