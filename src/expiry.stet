// Works out when the last copy of an address expires. This uses no simulation: it assumes the worst
// of every server and every resolver.
import ./cache { AddressId, CachedCopy, Habits, Seconds }
import ./history { History, Period }

// All that decides how long an answer can outlive its replacement: how long updates take to reach
// each server, and each group's habits.
pub data Spread { delays: List<Seconds>, habits: List<Habits> }
  where not delays.is_empty() and not habits.is_empty()

pub fn Spread.slowest_delay(self) -> Seconds {
  claim @delays.has(result) and every delay in @delays { delay <= result }

  @delays.max() else panic("there's a server")
}

// Returns the longest that any resolver can use a copy with this lifetime.
pub fn Spread.longest_use(self, lifetime: Seconds) -> Int {
  claim any habits in @habits { habits.usable_for(lifetime) == result }
  claim every habits in @habits { habits.usable_for(lifetime) <= result }

  @habits.map(habits => habits.usable_for(lifetime)).max() else panic("there's a group")
}

// The last copy is the one that the slowest server hands out in the second before it's updated.
pub fn Spread.last_expiry(self, period: Period) -> Int {
  period.until - 1 + @slowest_delay() + @longest_use(period.answer.lifetime)
}

// Returns the second after the last copy of this address has expired, or none if a record ends up
// at the address, so that copies never stop being handed out. An address that was never handed out
// can go at once.
pub fn earliest_retirement(histories: [History], spread: Spread, address: AddressId) -> Int? {
  claim (result is none) == histories.any(history => history.latest.address == address)
  claim if result is some(retirement) {
    every history in histories {
      every period in history.past {
        if period.answer.address == address {
          period.until + spread.slowest_delay() + spread.longest_use(period.answer.lifetime)
            <= retirement
        }
      }
    }
  }

  // It's no later than some copy requires.
  claim if result is some(retirement) and retirement != 0 {
    any history in histories {
      any period in history.past {
        period.answer.address == address
          and retirement
            == period.until + spread.slowest_delay() + spread.longest_use(period.answer.lifetime)
      }
    }
  }

  if histories.any(history => history.latest.address == address) { return none }

  var retirement = 0
  for history in histories {
    for period in history.past {
      if period.answer.address == address {
        retirement = max(retirement, spread.last_expiry(period) + 1)
      }
    }
  }

  retirement
}

// Whichever resolver asks whichever server for whichever record, and whenever it does, a copy of
// the address has been handed out and has expired before the address is retired.
pub proof fn no_copy_outlives_its_address(
  histories: [History],
  spread: Spread,
  history: History,
  delay: Seconds,
  habits: Habits,
  asked_at: Int,
) {
  require histories.has(history) and spread.delays.has(delay) and spread.habits.has(habits)

  spec cached = CachedCopy(history.served_at(asked_at, delay), habits, asked_at)
  claim if earliest_retirement(histories, spread, cached.address) is some(retirement) {
    asked_at < retirement and cached.expires_at < retirement and every now: Int {
      if cached.is_fresh(now) or cached.is_usable(now) { now < retirement }
    }
  }
}
