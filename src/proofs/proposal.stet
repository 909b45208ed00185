part of proposal

proof fn same_moves_give_same_addresses(history: History, changes: [Change]) {
  require every change in changes {
    change.update is :set_lifetime(_) or history.changes().has(change)
  }

  require every change in history.changes() {
    change.update is :set_lifetime(_) or changes.has(change)
  }

  claim keeps_moves(history, History(history.first(), changes))
}

spec fn moves(history: History) -> Bool {
  any time: Int { history.answer_at(time).address != history.latest.address }
}

// Whether it's the latest of these lifetimes by `time`, or there's none and it's the record's
// first.
spec fn is_set(
  history: History,
  lifetimes: [(ChangeTime, Seconds)],
  time: Int,
  lifetime: Seconds,
) -> Bool {
  if any (at, _) in lifetimes { at <= time } {
    any (at, set) in lifetimes {
      set == lifetime and at <= time and every (other, _) in lifetimes { not at < other <= time }
    }
  } else {
    lifetime == history.first().lifetime
  }
}

proof fn lifetimes_are_set(
  history: History,
  changes: [Change],
  lifetimes: [(ChangeTime, Seconds)],
) {
  require every change in changes {
    if change.update is :set_lifetime(lifetime) { lifetimes.has((change.at, lifetime)) }
  }

  require every (at, lifetime) in lifetimes {
    changes.has(Change { at, update: :set_lifetime(lifetime) })
  }

  claim every time: Int {
    is_set(history, lifetimes, time, History(history.first(), changes).answer_at(time).lifetime)
  }
}

proof fn no_move_keeps_the_address(history: History) {
  require every change in history.changes() { change.update is :set_lifetime(_) }

  claim not moves(history)

  prove every time: Int { history.answer_at(time).address == history.first().address }
  prove history.answer_at(Int.max_value()) == history.latest
}

proof fn periods_end_with_their_answers(history: History) {
  claim every period in history.past { history.answer_at(period.until - 1) == period.answer }
}
