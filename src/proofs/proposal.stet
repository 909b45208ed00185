part of proposal

proof fn periods_have_their_answers(history: History) {
  claim every period in history.past { history.answer_at(period.until - 1) == period.answer }
  claim every index, period in history.past {
    every time: Int {
      if time < period.until and (index == 0 or history.past[index - 1].until <= time) {
        history.answer_at(time) == period.answer
      }
    }
  }

  claim history.answer_at(Int.max_value()) == history.latest
}

// When the last copy expires, of an answer that's published in the second `time`.
spec fn expiry_from(spread: Spread, time: Int, lifetime: Seconds) -> Int {
  time + spread.slowest_delay() + spread.longest_use(lifetime)
}

// This restates a retirement in terms of seconds and not periods, which differ between drafts.
proof fn follows_every_second(
  histories: [History],
  spread: Spread,
  address: AddressId,
  not_before: Int?,
  at: Int,
) {
  require follows_last_copy(histories, spread, address, not_before, some(at))

  claim not_before is some(least) and least <= at
  claim every history in histories {
    history.latest.address != address and every time: Int {
      answer = history.answer_at(time)
      answer.address != address or expiry_from(spread, time, answer.lifetime) < at
    }
  }

  claim not_before == at or any history in histories {
    any time: Int {
      answer = history.answer_at(time)
      answer.address == address and expiry_from(spread, time, answer.lifetime) + 1 == at
    }
  }

  prove every history in histories {
    every period in history.past { history.answer_at(period.until - 1) == period.answer }
  }
}

// What a record's lifetime would be if it were cut from the start.
spec fn least_lifetime(history: History, short: Seconds, time: Int) -> Seconds {
  if time < 0 { history.first().lifetime } else { min(short, history.first().lifetime) }
}

// Whether the record's copies of the address would have expired before `at`, if it were cut from
// the start.
spec fn can_reach(
  history: History,
  spread: Spread,
  short: Seconds,
  address: AddressId,
  at: Int,
) -> Bool {
  history.latest.address != address and every time: Int {
    history.answer_at(time).address != address
      or expiry_from(spread, time, least_lifetime(history, short, time)) < at
  }
}

spec fn are_within_reach(
  history: History,
  spread: Spread,
  short: Seconds,
  targets: [Int?],
) -> Bool {
  every address, target in targets {
    if target is some(at) { can_reach(history, spread, short, address, at) }
  }
}

// Whether that's just when the address could go, if every record were cut from the start.
spec fn is_soonest(
  histories: [History],
  spread: Spread,
  short: Seconds,
  address: AddressId,
  not_before: Int?,
  at: Int,
) -> Bool {
  least = not_before else return false
  least <= at
    and (every history in histories { can_reach(history, spread, short, address, at) })
    and (at == least or any history in histories {
      any time: Int {
        history.answer_at(time).address == address
          and expiry_from(spread, time, least_lifetime(history, short, time)) + 1 == at
      }
    })
}

// Whether it's the first round second in which the address could go, if every record were cut from
// the start.
spec fn is_target(
  scenario: Scenario,
  short: Seconds,
  address: AddressId,
  not_before: Int?,
  at: Int,
) -> Bool {
  any soonest: Int {
    is_soonest(scenario.timetable.histories, scenario.spread(), short, address, not_before, soonest)
      and is_rounded(soonest, scenario.round_to, at)
  }
}

proof fn short_throughout_is_soonest(
  histories: [History],
  short_throughout: [History],
  spread: Spread,
  short: Seconds,
  address: AddressId,
  not_before: Int?,
  target: Int?,
) {
  require short_throughout.size == histories.size
  require every record, history in histories {
    is_short_throughout(history, short, short_throughout[record])
  }

  require follows_last_copy(short_throughout, spread, address, not_before, target)

  claim if target is some(at) {
    is_soonest(histories, spread, short, address, not_before, at)
  }

  if target is some(at) {
    follows_every_second(short_throughout, spread, address, not_before, at)
  }
}

spec fn is_short_throughout(history: History, short: Seconds, drafted: History) -> Bool {
  drafted.latest.address == history.latest.address and every time: Int {
    answer = drafted.answer_at(time)
    answer.address == history.answer_at(time).address
      and (answer.address == history.latest.address
        or answer.lifetime == least_lifetime(history, short, time))
  }
}

// Whether the record has had an address whose target is still to come.
spec fn is_waiting(history: History, targets: [Int?], now: Int) -> Bool {
  any earlier: Int {
    earlier <= now
      and targets.get(history.answer_at(earlier).address) is some(some(at))
      and now < at
  }
}

// Whether they only differ while a target is to come, and no old address has a longer lifetime.
spec fn is_cut(uncut: History, short: Seconds, targets: [Int?], cut: History) -> Bool {
  cut.latest.address == uncut.latest.address and every time: Int {
    (before, after) = (uncut.answer_at(time), cut.answer_at(time))
    after == before
      or (after.address == before.address
        and time >= 0
        and is_waiting(uncut, targets, time)
        and (before.address == uncut.latest.address or after.lifetime == short < before.lifetime))
  }
}

// Whether it lasts only while a target is to come, and a long copy would have outlasted one.
spec fn Window.is_needed(self, history: History, targets: [Int?], spread: Spread) -> Bool {
  @from < @until
    and (every time: Int {
      not @from <= time < @until or is_waiting(history, targets, time)
    })
    and any period in history.past {
      @from < period.until
        and targets.get(period.answer.address) is some(some(at))
        and at <= spread.last_expiry(period)
    }
}

// Whether it opens before the last move, really shortens the lifetime, and lasts only while a
// target is to come.
spec fn Window.is_a_cut(self, history: History, short: Seconds, targets: [Int?]) -> Bool {
  @from < @until
    and short < history.first().lifetime
    and (any time: Int {
      @from <= time and history.answer_at(time).address != history.latest.address
    })
    and every time: Int {
      not @from <= time < @until or is_waiting(history, targets, time)
    }
}

proof fn needed_windows_shorten(
  history: History,
  unshortened: History,
  spread: Spread,
  short: Seconds,
  targets: [Int?],
  windows: [Window],
) {
  require is_uncut(history, unshortened), are_within_reach(history, spread, short, targets)
  require every window in windows { window.is_needed(unshortened, targets, spread) }

  claim every window in windows { window.is_a_cut(history, short, targets) }

  periods_have_their_answers(unshortened)
}

proof fn only_windows_are_cut(
  history: History,
  short: Seconds,
  targets: [Int?],
  windows: [Window],
  lifetimes: [(ChangeTime, Seconds)],
  ending: (ChangeTime, Seconds)?,
  cut: History,
) {
  spec usual = history.first().lifetime

  require lifetimes == windows.flat_map(each => [(each.from, short), (each.until, usual)])
  require every window in windows { window.is_a_cut(history, short, targets) }
  require is_followed_by(history, lifetimes, ending, cut)
  require if ending is some((due, _)) {
    every time: Int {
      time < due or history.answer_at(time).address == history.latest.address
    }
  }

  claim every uncut: History {
    if is_followed_by(history, [], ending, uncut) { is_cut(uncut, short, targets, cut) }
  } by {
    prove every window in windows {
      lifetimes.has((window.from, short)) and lifetimes.has((window.until, usual))
    }

    prove every change in lifetimes {
      any window in windows {
        change == (window.from, short) or change == (window.until, usual)
      }
    }
  }
}

// Whether each opens in a round second or as a period ends, and closes in a round second before the
// next opens.
spec fn are_round_and_apart(windows: [Window], history: History, round_to: Count) -> Bool {
  every index, window in windows {
    window.from < window.until
      and (is_round(window.from, round_to)
        or any period in history.past { period.until == window.from })
      and is_round(window.until, round_to)
      and every earlier in 0..index { windows[earlier].until < window.from }
  }
}

proof fn round_windows_give_round_steps(
  history: History,
  unshortened: History,
  short: Seconds,
  round_to: Count,
  windows: [Window],
  lifetimes: [(ChangeTime, Seconds)],
  ending: (ChangeTime, Seconds)?,
  cut: History,
) {
  spec usual = history.first().lifetime

  require lifetimes == windows.flat_map(each => [(each.from, short), (each.until, usual)])
  require are_round_and_apart(windows, unshortened, round_to)
  require windows.is_empty()
    or every period in unshortened.past { history.has_step_at(period.until) }
  require is_followed_by(history, lifetimes, ending, cut)
  require if ending is some((due, _)) { due == 0 or history.has_step_at(due) }

  claim has_round_steps(history, round_to, cut)

  // No two of them are in one second, so they leave no choice of lifetime.
  prove every one in lifetimes {
    every other in lifetimes { one.0 != other.0 or one == other }
  }

  prove every (at, _) in lifetimes { is_round(at, round_to) or history.has_step_at(at) }
}

// Whether the address goes in the first round second after its last copy.
spec fn is_retired_after_last_copy(
  scenario: Scenario,
  timetable: Timetable,
  address: AddressId,
  not_before: Int?,
) -> Bool {
  retirement = timetable.retired_at.get(address) else return false
  any earliest: Int? {
    follows_last_copy(timetable.histories, scenario.spread(), address, not_before, earliest)
      and is_rounded(earliest, scenario.round_to, retirement)
  }
}

// Whether all of the address's copies have expired before `at`.
spec fn is_gone_by(
  histories: [History],
  spread: Spread,
  address: AddressId,
  not_before: Int?,
  at: Int,
) -> Bool {
  not_before is some(least) and least <= at and every history in histories {
    history.latest.address != address and every time: Int {
      answer = history.answer_at(time)
      answer.address != address or expiry_from(spread, time, answer.lifetime) < at
    }
  }
}

// This restates a rounded retirement in terms of seconds.
proof fn waits_for_every_second(
  scenario: Scenario,
  timetable: Timetable,
  address: AddressId,
  not_before: Int?,
  at: Int,
) {
  require is_retired_after_last_copy(scenario, timetable, address, not_before)
  require timetable.retired_at[address] == at

  spec spread = scenario.spread()
  claim is_round(at, scenario.round_to)
    and is_gone_by(timetable.histories, spread, address, not_before, at)
  claim every second: Int {
    if is_round(second, scenario.round_to)
        and is_gone_by(timetable.histories, spread, address, not_before, second) {
      at <= second
    }
  }

  prove every earliest: Int {
    if follows_last_copy(timetable.histories, spread, address, not_before, earliest) {
      every second: Int {
        is_gone_by(timetable.histories, spread, address, not_before, second) == (earliest <= second)
      }
    }
  } by {
    follows_every_second(timetable.histories, spread, address, not_before, earliest)
  }
}

// Whether these are the two drafts, with the targets that lead from one to the other.
spec fn are_drafts(
  scenario: Scenario,
  short: Seconds,
  released: [Int?],
  targets: [Int?],
  uncut: Timetable,
  cut: Timetable,
) -> Bool {
  histories = scenario.timetable.histories
  uncut.histories.size == cut.histories.size == histories.size
    and uncut.retired_at.size == cut.retired_at.size == targets.size == released.size
    and (every record, history in histories {
      is_uncut(history, uncut.histories[record])
        and is_cut(uncut.histories[record], short, targets, cut.histories[record])
    })
    and every address, target in targets {
      is_retired_after_last_copy(scenario, uncut, address, released[address])
        and is_retired_after_last_copy(scenario, cut, address, released[address])
        and if target is some(at) {
          is_target(scenario, short, address, released[address], at)
            and not is_on_time(scenario, uncut, address)
        }
    }
}

proof fn stays_on_time(
  scenario: Scenario,
  short: Seconds,
  released: [Int?],
  targets: [Int?],
  uncut: Timetable,
  cut: Timetable,
  address: AddressId,
) {
  require are_drafts(scenario, short, released, targets, uncut, cut)

  claim if is_on_time(scenario, uncut, address) { is_on_time(scenario, cut, address) }

  if uncut.retired_at.get(address) is some(some(unhurried)) {
    waits_for_every_second(scenario, uncut, address, released[address], unhurried)
    if cut.retired_at[address] is some(at) {
      waits_for_every_second(scenario, cut, address, released[address], at)
    }
  }
}

// So an address that's waiting for its target hasn't been retired yet.
proof fn no_target_is_beaten(
  scenario: Scenario,
  short: Seconds,
  released: [Int?],
  targets: [Int?],
  uncut: Timetable,
  cut: Timetable,
) {
  require are_drafts(scenario, short, released, targets, uncut, cut)

  claim every address, target in targets {
    if target is some(soonest) { cut.retired_at[address] is some(at) and soonest <= at }
  } by {
    if target is not none {
      if cut.retired_at[address] is some(at) {
        waits_for_every_second(scenario, cut, address, released[address], at)
      }
    }
  }
}
