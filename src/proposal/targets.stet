// When a "cut to" draft aims to retire each address. That second is the address's target.
part of proposal

// Returns the first multiple at which a short lifetime and the parent let each address go. It's
// none if there's no call to shorten anything for it, because it stays in service or is on time
// anyway.
fn target_retirements(scenario: Scenario, short: Seconds) -> List<Int?> {
  claim result.size == scenario.addresses.size
  claim every address, target in result {
    if target is some(at) {
      is_target(
        scenario,
        short,
        address,
        scenario.released_by(updated_parent(scenario))[address],
        at,
      )
    }
  }

  claim every address, unshortened_at in rounded(
    earliest_retirements(
      unshortened_histories(scenario),
      scenario.spread(),
      scenario.released_by(updated_parent(scenario)),
    ),
    scenario.round_to,
  ) {
    if unshortened_at is some(at)
        and scenario.timetable.retired_at[address] is some(wanted)
        and at <= wanted {
      result[address] is none
    }
  }

  (spread, released) = (scenario.spread(), scenario.released_by(updated_parent(scenario)))
  cut_from_start = scenario.timetable.histories.map(history => {
    if history.last_move() is none { return history }  // Its address stays in service anyway.

    with_lifetimes(history, [(0, min(short, history.first().lifetime))])
  })

  soonest = earliest_retirements(cut_from_start, spread, released)
  prove every address, target in soonest {
    if target is some(at) {
      is_soonest(scenario.timetable.histories, spread, short, address, released[address], at)
    }
  } by {
    cut_from_start_is_soonest(
      scenario.timetable.histories,
      cut_from_start,
      spread,
      short,
      address,
      released[address],
      target,
    )
  }

  unshortened = earliest_retirements(unshortened_histories(scenario), spread, released)
  var targets = rounded(soonest, scenario.round_to)
  for address, unshortened_at in rounded(unshortened, scenario.round_to) {
    wanted = scenario.timetable.retired_at[address] else continue
    if unshortened_at is some(at) and at <= wanted { targets[address] = none }
  }

  targets
}

// Whether it's the first round second in which the address could go, if every record were cut from
// the start.
spec fn is_target(
  scenario: Scenario,
  short: Seconds,
  address: AddressId,
  not_before: Int?,
  at: Int,
) -> Bool {
  any soonest: Int {
    is_soonest(scenario.timetable.histories, scenario.spread(), short, address, not_before, soonest)
      and is_rounded(soonest, scenario.round_to, at)
  }
}

// Whether that's just when the address could go, if every record were cut from the start.
spec fn is_soonest(
  histories: [History],
  spread: Spread,
  short: Seconds,
  address: AddressId,
  not_before: Int?,
  at: Int,
) -> Bool {
  least = not_before else return false
  least <= at
    and (every history in histories { can_reach(history, spread, short, address, at) })
    and (at == least or any history in histories {
      any time: Int {
        history.answer_at(time).address == address
          and expiry_from(spread, time, least_lifetime(history, short, time)) + 1 == at
      }
    })
}

// Whether the record's copies of the address would have expired before `at`, if it were cut from
// the start.
spec fn can_reach(
  history: History,
  spread: Spread,
  short: Seconds,
  address: AddressId,
  at: Int,
) -> Bool {
  history.latest.address != address and every time: Int {
    history.answer_at(time).address != address
      or expiry_from(spread, time, least_lifetime(history, short, time)) < at
  }
}

spec fn are_within_reach(
  history: History,
  spread: Spread,
  short: Seconds,
  targets: [Int?],
) -> Bool {
  every address, target in targets {
    if target is some(at) { can_reach(history, spread, short, address, at) }
  }
}

// What a record's lifetime would be if it were cut from the start.
spec fn least_lifetime(history: History, short: Seconds, time: Int) -> Seconds {
  if time < 0 { history.first().lifetime } else { min(short, history.first().lifetime) }
}

// When the last copy expires, of an answer that's published in the second `time`.
spec fn expiry_from(spread: Spread, time: Int, lifetime: Seconds) -> Int {
  time + spread.slowest_delay() + spread.longest_use(lifetime)
}

// Whether it has the same moves, and hands out each old address as if it were cut from the start.
spec fn old_addresses_get_least_lifetime(
  history: History,
  short: Seconds,
  drafted: History,
) -> Bool {
  drafted.latest.address == history.latest.address and every time: Int {
    answer = drafted.answer_at(time)
    answer.address == history.answer_at(time).address
      and (answer.address == history.latest.address
        or answer.lifetime == least_lifetime(history, short, time))
  }
}

proof fn cut_from_start_is_soonest(
  histories: [History],
  cut_from_start: [History],
  spread: Spread,
  short: Seconds,
  address: AddressId,
  not_before: Int?,
  target: Int?,
) {
  require cut_from_start.size == histories.size
  require every record, history in histories {
    old_addresses_get_least_lifetime(history, short, cut_from_start[record])
  }

  require follows_last_copy(cut_from_start, spread, address, not_before, target)

  claim if target is some(at) {
    is_soonest(histories, spread, short, address, not_before, at)
  }

  if target is some(at) {
    follows_every_second(cut_from_start, spread, address, not_before, at)
  }
}

// This restates a retirement in terms of seconds and not periods, which differ between drafts.
proof fn follows_every_second(
  histories: [History],
  spread: Spread,
  address: AddressId,
  not_before: Int?,
  at: Int,
) {
  require follows_last_copy(histories, spread, address, not_before, some(at))

  claim not_before is some(least) and least <= at
  claim every history in histories {
    history.latest.address != address and every time: Int {
      answer = history.answer_at(time)
      answer.address != address or expiry_from(spread, time, answer.lifetime) < at
    }
  }

  claim not_before == at or any history in histories {
    any time: Int {
      answer = history.answer_at(time)
      answer.address == address and expiry_from(spread, time, answer.lifetime) + 1 == at
    }
  }

  prove every history in histories {
    every period in history.past { history.answer_at(period.until - 1) == period.answer }
  }
}
