// When a "cut to" draft has a record's lifetime short. Each such stretch of time is a window.
part of proposal

data Window { from: ChangeTime, until: ChangeTime }

// Shortens a record's lifetime just where it has to be, for each address to go at its target.
fn shortened(
  history: History,
  ending: Lasting?,
  short: Seconds,
  targets: [Int?],
  spread: Spread,
  round_to: Count,
) -> History {
  proved require can_end_with(history, ending)
  proved require are_within_reach(history, spread, short, targets)
  proved require are_round(targets, round_to)

  claim keeps_moves(history, result) and has_round_steps(history, round_to, result)
  claim result.latest.lifetime == (ending?.lifetime else history.latest.lifetime)
  claim if ending is some(lasting) {
    every time: Int {
      lifetime = result.answer_at(time).lifetime
      lifetime == history.first().lifetime
        or (lifetime == short and moves(history))
        or (lifetime == lasting.lifetime and lasting.due <= time)
    }
  }

  claim if with_lasting_lifetime(history, [], ending) returns unshortened {
    is_only_cut_while_waiting(unshortened, short, targets, result)
  }

  usual = history.first().lifetime

  // This has the first lifetime for good, where "not shortened" goes on to the lasting one.
  moves_only = with_lifetimes(history, [])
  windows = short_windows(moves_only, targets, spread, round_to)
  lifetimes = windows.flat_map(each => [(each.from, short), (each.until, usual)])
  cut = with_lasting_lifetime(history, lifetimes, ending)

  proof needed_windows_shorten(history, moves_only, spread, short, targets, windows)
  prove every (_, lifetime) in lifetimes {
    lifetime == usual or (lifetime == short and moves(history))
  }

  proof only_windows_are_cut(history, short, targets, windows, lifetimes, ending, cut)
  proof round_windows_give_round_steps(
    history, moves_only, short, round_to, windows, lifetimes, ending, cut,
  )
  cut
}

// Returns the times when a record's lifetime is short. A window opens at the last multiple of
// `round_to` that doesn't put off a retirement, which keeps the surge brief, but not before the
// record takes that address. It stays open until the old address can go, so that until then the
// move can be undone quickly.
fn short_windows(
  moves_only: History,
  targets: [Int?],
  spread: Spread,
  round_to: Count,
) -> List<Window> {
  proved require every time: Int {
    if targets.get(moves_only.answer_at(time).address) is some(some(at)) { time < at }
  }

  proved require are_round(targets, round_to)

  claim every window in result { window.is_needed(moves_only, targets, spread) }
  claim are_round_and_apart(result, moves_only, round_to)

  proof periods_have_their_answers(moves_only)
  var windows = List<Window>()
  for index, period in moves_only.past {
    // A window that would touch the one before is joined to it, so no second has two lifetimes.
    invariant are_round_and_apart(windows, moves_only, round_to)

    retirement = targets[period.answer.address] else continue
    arrival = if index == 0 { 0 } else { moves_only.past[index - 1].until }

    // Each second that's taken off the period brings its last expiry a second forward.
    overrun = spread.last_expiry(period) + 1 - retirement
    last_chance = period.until - overrun
    if max(last_chance, arrival) >= period.until { continue }

    from = max(last_chance.round_down(round_to), arrival)
    if edit windows.last() is some(previous) and from <= previous.until {
      previous.until = max(previous.until, retirement)
    } else {
      windows.push(Window { from, until: retirement })
    }
  }

  windows
}

// Whether the record has had an address whose target is still to come.
spec fn is_waiting(history: History, targets: [Int?], now: Int) -> Bool {
  any earlier: Int {
    earlier <= now
      and targets.get(history.answer_at(earlier).address) is some(some(at))
      and now < at
  }
}

// Whether they only differ while a target is to come, and no old address has a longer lifetime.
spec fn is_only_cut_while_waiting(
  unshortened: History,
  short: Seconds,
  targets: [Int?],
  cut: History,
) -> Bool {
  cut.latest.address == unshortened.latest.address and every time: Int {
    (before, after) = (unshortened.answer_at(time), cut.answer_at(time))
    after == before
      or (after.address == before.address
        and time >= 0
        and is_waiting(unshortened, targets, time)
        and (before.address == unshortened.latest.address
          or after.lifetime == short < before.lifetime))
  }
}

// Whether it lasts only while a target is to come, and a long copy would have outlasted one.
spec fn Window.is_needed(self, history: History, targets: [Int?], spread: Spread) -> Bool {
  @from < @until
    and (every time: Int {
      not @from <= time < @until or is_waiting(history, targets, time)
    })
    and any period in history.past {
      @from < period.until
        and targets.get(period.answer.address) is some(some(at))
        and at <= spread.last_expiry(period)
    }
}

// Whether it opens before the last move, really shortens the lifetime, and lasts only while a
// target is to come.
spec fn Window.really_shortens(self, history: History, short: Seconds, targets: [Int?]) -> Bool {
  @from < @until
    and short < history.first().lifetime
    and (any time: Int {
      @from <= time and history.answer_at(time).address != history.latest.address
    })
    and every time: Int {
      not @from <= time < @until or is_waiting(history, targets, time)
    }
}

// Whether each opens in a round second or as a period ends, and closes in a round second before the
// next opens.
spec fn are_round_and_apart(windows: [Window], history: History, round_to: Count) -> Bool {
  every index, window in windows {
    window.from < window.until
      and (is_round(window.from, round_to)
        or any period in history.past { period.until == window.from })
      and is_round(window.until, round_to)
      and every earlier in 0..index { windows[earlier].until < window.from }
  }
}

proof fn needed_windows_shorten(
  history: History,
  moves_only: History,
  spread: Spread,
  short: Seconds,
  targets: [Int?],
  windows: [Window],
) {
  require old_addresses_keep_first_lifetime(history, moves_only),
    are_within_reach(history, spread, short, targets)
  require every window in windows { window.is_needed(moves_only, targets, spread) }

  claim every window in windows { window.really_shortens(history, short, targets) }

  periods_have_their_answers(moves_only)
}

proof fn only_windows_are_cut(
  history: History,
  short: Seconds,
  targets: [Int?],
  windows: [Window],
  lifetimes: [(ChangeTime, Seconds)],
  ending: Lasting?,
  cut: History,
) {
  spec usual = history.first().lifetime

  require lifetimes == windows.flat_map(each => [(each.from, short), (each.until, usual)])
  require every window in windows { window.really_shortens(history, short, targets) }
  require can_end_with(history, ending), is_followed_by(history, lifetimes, ending, cut)

  claim every unshortened: History {
    if is_followed_by(history, [], ending, unshortened) {
      is_only_cut_while_waiting(unshortened, short, targets, cut)
    }
  } by {
    prove every window in windows {
      lifetimes.has((window.from, short)) and lifetimes.has((window.until, usual))
    }

    prove every change in lifetimes {
      any window in windows {
        change == (window.from, short) or change == (window.until, usual)
      }
    }
  }
}

proof fn round_windows_give_round_steps(
  history: History,
  moves_only: History,
  short: Seconds,
  round_to: Count,
  windows: [Window],
  lifetimes: [(ChangeTime, Seconds)],
  ending: Lasting?,
  cut: History,
) {
  spec usual = history.first().lifetime

  require lifetimes == windows.flat_map(each => [(each.from, short), (each.until, usual)])
  require are_round_and_apart(windows, moves_only, round_to)
  require windows.is_empty()
    or every period in moves_only.past { history.has_step_at(period.until) }
  require can_end_with(history, ending), is_followed_by(history, lifetimes, ending, cut)

  claim has_round_steps(history, round_to, cut)

  // No two of them are in one second, so they leave no choice of lifetime.
  prove every one in lifetimes {
    every other in lifetimes { one.0 != other.0 or one == other }
  }

  prove every (at, _) in lifetimes { is_round(at, round_to) or history.has_step_at(at) }
}

proof fn periods_have_their_answers(history: History) {
  claim every period in history.past { history.answer_at(period.until - 1) == period.answer }
  claim every index, period in history.past {
    every time: Int {
      if time < period.until and (index == 0 or history.past[index - 1].until <= time) {
        history.answer_at(time) == period.answer
      }
    }
  }

  claim history.answer_at(Int.max_value()) == history.latest
}
