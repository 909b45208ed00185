// What it means for a retirement to be safe, and to be no later than it has to be.
//
// The claims about drafts, verdicts and rehearsals are all in these terms. They don't call the code
// that works out expiries, so that a slip there can't change them too. The one function at the end
// does, and is proved to agree with them.
part proofs/safety

import ./cache { AddressId, Answer, Habits, Seconds }
import ./expiry { Spread, earliest_retirements, follows_last_copy }
import ./history { History, Period }
import ./parent { Parent }
import ./scenario { Count, Group, Scenario, Timetable }

// The longest that a resolver with these habits can go on using a copy.
pub spec fn kept_for(lifetime: Seconds, habits: Habits) -> Int {
  max(min(lifetime, habits.max_lifetime), habits.min_lifetime) + habits.serve_stale
}

// What the parent hands out at `now`, if it holds the record and the group is one that asks it.
pub spec fn from_parent(timetable: Timetable, group: Group, record: Size, now: Int) -> Answer? {
  if group.asks_parent
      and timetable.parent is some(parent)
      and parent.histories.get(record) is some(some(sent)) {
    sent.served_at(now, parent.update_delay)
  } else {
    none
  }
}

// Whether every possible copy of the address has expired before the second `at`, whichever declared
// resolver asks whichever declared server or the parent, for whichever record and in whichever
// second.
pub spec fn can_retire(
  scenario: Scenario,
  histories: [History],
  parent: Parent?,
  address: AddressId,
  at: Int,
) -> Bool {
  our_copies_are_gone(scenario, histories, address, at)
    and if parent is some(zone) { parents_copies_are_gone(scenario, zone, address, at) }
}

spec fn our_copies_are_gone(
  scenario: Scenario,
  histories: [History],
  address: AddressId,
  at: Int,
) -> Bool {
  every history in histories {
    every server in scenario.servers {
      every group in scenario.groups {
        every published_at: Int {
          answer = history.answer_at(published_at)
          asked_at = published_at + server.update_delay
          answer.address != address or asked_at + kept_for(answer.lifetime, group.habits) < at
        }
      }
    }
  }
}

spec fn parents_copies_are_gone(
  scenario: Scenario,
  parent: Parent,
  address: AddressId,
  at: Int,
) -> Bool {
  every held in parent.histories {
    if held is some(sent) {
      every group in scenario.groups {
        every sent_at: Int {
          answer = sent.answer_at(sent_at)
          asked_at = sent_at + parent.update_delay
          answer.address != address or asked_at + kept_for(answer.lifetime, group.habits) < at
        }
      }
    }
  }
}

// Whether `at` is the first second, from the start on, in which the address can be retired.
pub spec fn is_earliest(
  scenario: Scenario,
  histories: [History],
  parent: Parent?,
  address: AddressId,
  at: Int,
) -> Bool {
  at >= 0 and every second: Int {
    if second >= 0 {
      can_retire(scenario, histories, parent, address, second) == (second >= at)
    }
  }
}

pub spec fn is_always_needed(
  scenario: Scenario,
  histories: [History],
  parent: Parent?,
  address: AddressId,
) -> Bool {
  every second: Int {
    if second >= 0 { not can_retire(scenario, histories, parent, address, second) }
  }
}

pub spec fn is_safe(scenario: Scenario, timetable: Timetable) -> Bool {
  every address, retired_at in timetable.retired_at {
    if retired_at is some(at) {
      can_retire(scenario, timetable.histories, timetable.parent, address, at)
    }
  }
}

// Whether a second is a multiple of `round_to`, counting from the start.
pub spec fn is_round(second: Int, round_to: Count) -> Bool { second % round_to == 0 }

// Whether each address is retired in a round second, and no later than the first in which it can
// be.
pub spec fn is_prompt(scenario: Scenario, timetable: Timetable) -> Bool {
  every address, retired_at in timetable.retired_at {
    (if retired_at is some(at) { at >= 0 and is_round(at, scenario.round_to) })
      and every second: Int {
        if second >= 0
            and is_round(second, scenario.round_to)
            and can_retire(scenario, timetable.histories, timetable.parent, address, second) {
          retired_at is some(at) and at <= second
        }
      }
  }
}

// Returns the first second in which each address can safely be retired, or none if it never can.
pub fn safe_from(scenario: Scenario, histories: [History], parent: Parent?) -> List<Int?> {
  claim result.size == scenario.addresses.size
  claim every address, earliest in result {
    match earliest {
      none => is_always_needed(scenario, histories, parent, address)
      some(at) => is_earliest(scenario, histories, parent, address, at)
    }
  } by {
    earliest_retirement_is_exact(scenario, histories, parent, address, earliest)
  }

  earliest_retirements(histories, scenario.spread(), scenario.released_by(parent))
}
