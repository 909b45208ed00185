// What it means for a retirement to be safe, and to be no later than it has to be.
//
// The claims about drafts, verdicts and rehearsals are all in these terms. They don't call the code
// that works out expiries, so that a slip there can't change them too.
part proofs/safety

import ./cache { AddressId, Habits, Seconds }
import ./expiry { earliest_retirement }
import ./history { History, Period }
import ./scenario { Scenario, Timetable }

// The longest that a resolver with these habits can go on using a copy.
pub spec fn kept_for(lifetime: Seconds, habits: Habits) -> Int {
  max(min(lifetime, habits.max_lifetime), habits.min_lifetime) + habits.serve_stale
}

// Whether every possible copy of the address has expired before the second `at`, whichever declared
// resolver asks whichever declared server, for whichever record and in whichever second.
pub spec fn can_retire(
  scenario: Scenario,
  histories: [History],
  address: AddressId,
  at: Int,
) -> Bool {
  every history in histories {
    every server in scenario.servers {
      every group in scenario.groups {
        every published_at: Int {
          answer = history.answer_at(published_at)
          asked_at = published_at + server.update_delay
          answer.address != address or asked_at + kept_for(answer.lifetime, group.habits) < at
        }
      }
    }
  }
}

pub spec fn is_safe(scenario: Scenario, timetable: Timetable) -> Bool {
  every address, retired_at in timetable.retired_at {
    if retired_at is some(at) { can_retire(scenario, timetable.histories, address, at) }
  }
}

// Whether each address is retired as soon as it can be.
pub spec fn is_prompt(scenario: Scenario, timetable: Timetable) -> Bool {
  every address, retired_at in timetable.retired_at {
    every second: Int {
      if second >= 0 and can_retire(scenario, timetable.histories, address, second) {
        retired_at is some(at) and at <= second
      }
    }
  }
}

// An address can be retired from the second that's worked out for it, and no sooner.
pub proof fn earliest_retirement_is_exact(
  scenario: Scenario,
  histories: [History],
  address: AddressId,
  at: Int,
) {
  require at >= 0

  claim if earliest_retirement(histories, scenario.spread(), address) returns earliest {
    can_retire(scenario, histories, address, at) == (earliest is some(safe) and safe <= at)
  }

  if can_retire(scenario, histories, address, at) {
    prove every history in histories { history.latest.address != address } by {
      no_record_ends_up_there(scenario, histories, address, at, history)
    }

    spread = scenario.spread()
    prove every history in histories {
      every period in history.past {
        if period.answer.address == address {
          period.until + spread.slowest_delay() + spread.longest_use(period.answer.lifetime) <= at
        }
      }
    } by {
      last_copy_has_expired(scenario, histories, address, at, history, period)
    }
  }
}
