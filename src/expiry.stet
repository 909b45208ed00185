// Works out when the last copy of an address expires. This uses no simulation: it assumes the worst
// of every server and every resolver.
import ./cache { AddressId, Habits, Seconds }
import ./history { History, Period }

// All that decides how long an answer can outlive its replacement: how long updates take to reach
// each server, and each group's habits.
pub data Spread { delays: List<Seconds>, habits: List<Habits> }
  where not delays.is_empty() and not habits.is_empty()

pub fn Spread.slowest_delay(self) -> Seconds {
  claim @delays.has(result) and every delay in @delays { delay <= result }

  @delays.max() else panic("there's a server")
}

// Returns the longest that any resolver can use a copy with this lifetime.
pub fn Spread.longest_use(self, lifetime: Seconds) -> Int {
  claim any habits in @habits { habits.usable_for(lifetime) == result }
  claim every habits in @habits { habits.usable_for(lifetime) <= result }

  @habits.map(habits => habits.usable_for(lifetime)).max() else panic("there's a group")
}

// The last copy is the one that the slowest server hands out in the second before it's updated.
pub fn Spread.last_expiry(self, period: Period) -> Int {
  period.until - 1 + @slowest_delay() + @longest_use(period.answer.lifetime)
}

// Whether `retirement` is the second after the last copy of this address has expired, or
// `not_before` if that's later. It's none if `not_before` is, or if a record ends up at the
// address, so that copies never stop being handed out.
pub spec fn follows_last_copy(
  histories: [History],
  spread: Spread,
  address: AddressId,
  not_before: Int?,
  retirement: Int?,
) -> Bool {
  least = not_before else return retirement is none
  is_in_use = histories.any(history => history.latest.address == address)
  at = retirement else return is_in_use
  not is_in_use
    and least <= at
    and (at == least or is_required(histories, spread, address, at))
    and every history in histories {
      every period in history.past {
        if period.answer.address == address { gone_by(spread, period) <= at }
      }
    }
}

// Whether it's no later than some copy requires.
spec fn is_required(histories: [History], spread: Spread, address: AddressId, at: Int) -> Bool {
  any history in histories {
    any period in history.past {
      period.answer.address == address and gone_by(spread, period) == at
    }
  }
}

// Whether `gone` is the first second from `not_before` on that follows the copies from these
// histories' past periods, and from these other periods.
spec fn has_waited_for(
  histories: [History],
  periods: [Period],
  spread: Spread,
  address: AddressId,
  not_before: Int?,
  gone: Int?,
) -> Bool {
  least = not_before else return gone is none
  at = gone else return false
  least <= at
    and (at == least or is_required(histories, spread, address, at) or any period in periods {
      period.answer.address == address and gone_by(spread, period) == at
    })
    and (every period in periods {
      if period.answer.address == address { gone_by(spread, period) <= at }
    })
    and every history in histories {
      every period in history.past {
        if period.answer.address == address { gone_by(spread, period) <= at }
      }
    }
}

spec fn gone_by(spread: Spread, period: Period) -> Int {
  period.until + spread.slowest_delay() + spread.longest_use(period.answer.lifetime)
}

// Returns the first second in which each address can be retired, or none if it never can.
// `not_before` says the same of whatever else holds each address up.
pub fn earliest_retirements(
  histories: [History],
  spread: Spread,
  not_before: [Int?],
) -> List<Int?> {
  claim result.size == not_before.size
  claim every address, retirement in result {
    follows_last_copy(histories, spread, address, not_before[address], retirement)
  }

  var gone_at = copy not_before
  for done, history in histories {
    for index, period in history.past {
      invariant every address, gone in gone_at {
        has_waited_for(
          histories[..done],
          history.past[..index],
          spread,
          address,
          not_before[address],
          gone,
        )
      }

      if edit gone_at[period.answer.address] is some(at) {
        at = max(at, spread.last_expiry(period) + 1)
      }
    }
  }

  in_use = Set.of(histories.map(history => history.latest.address))
  List.filled_by(not_before.size, address => {
    if in_use.has(address) { none } else { gone_at[address] }
  })
}
