// Drafts a safe timetable around the registry's moves: when to shorten each lifetime, when to
// restore it, and when to retire each old address.
part proofs/proposal

import ./cache { CachedCopy, Seconds }
import ./expiry { Spread, earliest_retirements }
import ./history { Change, History }
import ./safety { earliest_retirement_is_exact, is_always_needed, is_earliest, is_prompt, is_safe }
import ./scenario { Group, Scenario, Server, Timetable }

// What to do with the lifetimes of the records that move.
pub type Lifetimes = unshortened | as_timetabled | shortened_to(Seconds)

// Whether a record has the same address in both at every second, and the same lifetime too before
// the start, when it's too late to change anything.
pub spec fn keeps_moves(timetabled: History, drafted: History) -> Bool {
  every time: Int {
    drafted.answer_at(time).address == timetabled.answer_at(time).address
      and (time >= 0 or drafted.answer_at(time) == timetabled.answer_at(time))
  }
}

// Whether it keeps our moves, and retires each of our addresses as soon as that's safe.
pub spec fn keeps_the_rules(scenario: Scenario, timetable: Timetable) -> Bool {
  opaque

  timetable.fits(scenario.records.size, scenario.addresses.size)
    and is_safe(scenario, timetable)
    and is_prompt(scenario, timetable)
    and every record, history in scenario.timetable.histories {
      keeps_moves(history, timetable.histories[record])
    }
}

pub fn draft(scenario: Scenario, lifetimes: Lifetimes) -> Timetable {
  claim keeps_the_rules(scenario, result)
  claim result.retired_at
    == earliest_retirements(result.histories, scenario.spread(), scenario.addresses.size)

  spread = scenario.spread()
  histories = scenario.timetable.histories.map(history => rework(history, lifetimes, spread))
  retired_at = earliest_retirements(histories, spread, scenario.addresses.size)

  prove every address in 0..retired_at.size {
    match retired_at[address] {
      none => is_always_needed(scenario, histories, address)
      some(at) => is_earliest(scenario, histories, address, at)
    }
  } by {
    earliest_retirement_is_exact(scenario, histories, address, retired_at[address])
  }

  Timetable { histories, retired_at }
}

// Under any draft, no resolver that the scenario declares can send a visitor to a retired address,
// whether it has just asked, its copy is fresh, or it falls back on a stale one.
pub proof fn no_visitor_is_sent_to_a_retired_address(
  scenario: Scenario,
  lifetimes: Lifetimes,
  history: History,
  server: Server,
  group: Group,
  asked_at: Int,
  now: Int,
) {
  require scenario.servers.has(server) and scenario.groups.has(group)

  claim if draft(scenario, lifetimes) returns timetable
      and timetable.histories.has(history)
      and history.served_at(asked_at, server.update_delay) returns answer
      and CachedCopy(answer, group.habits, asked_at) returns cached
      and (now == asked_at or cached.is_fresh(now) or cached.is_usable(now)) {
    cached.address < timetable.retired_at.size and not timetable.is_retired(cached.address, now)
  }
}

fn rework(history: History, lifetimes: Lifetimes, spread: Spread) -> History {
  claim keeps_moves(history, result)

  moves = history.changes().filter(change => change.update is :move(_))
  if moves.is_empty() { return history }

  first = history.first()
  match lifetimes {
    :as_timetabled => history
    :unshortened => {
      proof same_moves_give_same_addresses(history, moves)
      History(first, moves)
    }
    :shortened_to(short) => {
      var changes = copy moves
      for window in short_windows(moves, first.lifetime, short, spread) {
        changes.push(Change { at: window.from, update: :set_lifetime(short) })
        changes.push(Change { at: window.until, update: :set_lifetime(first.lifetime) })
      }

      proof same_moves_give_same_addresses(history, changes)
      History(first, changes)
    }
  }
}

data Window { from: Int, until: Int }

// Returns the times when a record's lifetime is short. A window opens at the last second that
// doesn't put off the retirement, which keeps the surge brief. It stays open until the old address
// can go, so that until then the move can be undone quickly.
fn short_windows(moves: [Change], usual: Seconds, short: Seconds, spread: Spread) -> List<Window> {
  notice = notice_needed(usual, short, spread)
  var windows = List<Window>()
  if notice <= 0 { return windows }

  for move in moves {
    from = max(move.at - notice, 0)  // It's too late to shorten anything before the start.
    until = from + spread.slowest_delay() + spread.longest_use(usual)
    if edit windows.last() is some(previous) and from <= previous.until {
      previous.until = until
    } else {
      windows.push(Window { from, until })
    }
  }

  windows
}

// Returns how long before a move a lifetime has to be shortened, for the last long copy to expire
// no later than the last short one. It isn't positive if shortening wouldn't help.
pub fn notice_needed(usual: Seconds, short: Seconds, spread: Spread) -> Int {
  spread.longest_use(usual) - spread.longest_use(short)
}
