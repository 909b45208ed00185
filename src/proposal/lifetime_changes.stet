// Gives a record other changes of lifetime than ours, and keeps its moves.
part of proposal

// Puts these changes of lifetime in place of the timetabled ones.
fn with_lifetimes(history: History, lifetimes: [(ChangeTime, Seconds)]) -> History {
  claim keeps_moves(history, result) and result.latest.address == history.latest.address
  claim every time: Int {
    is_set(history, lifetimes, time, result.answer_at(time).lifetime)
  }

  claim if lifetimes.is_empty() {
    every period in result.past { history.has_step_at(period.until) }
  }

  var changes = history.changes().filter(change => change.update is :move(_))
  for (at, lifetime) in lifetimes { changes.push(Change { at, update: :set_lifetime(lifetime) }) }
  proof same_moves_give_same_addresses(history, changes)
  proof lifetimes_are_set(history, changes, lifetimes)
  History(history.first(), changes)
}

// Whether it's the latest of these lifetimes by `time`, or there's none and it's the record's
// first.
spec fn is_set(
  history: History,
  lifetimes: [(ChangeTime, Seconds)],
  time: Int,
  lifetime: Seconds,
) -> Bool {
  if any (at, _) in lifetimes { at <= time } {
    any (at, set) in lifetimes {
      set == lifetime and at <= time and every (other, _) in lifetimes { not at < other <= time }
    }
  } else {
    lifetime == history.first().lifetime
  }
}

proof fn same_moves_give_same_addresses(history: History, changes: [Change]) {
  require every change in changes {
    change.update is :set_lifetime(_) or history.changes().has(change)
  }

  require every change in history.changes() {
    change.update is :set_lifetime(_) or changes.has(change)
  }

  spec drafted = History(history.first(), changes)
  claim keeps_moves(history, drafted) and drafted.latest.address == history.latest.address

  prove history.answer_at(Int.max_value()) == history.latest
  prove drafted.answer_at(Int.max_value()) == drafted.latest
}

proof fn lifetimes_are_set(
  history: History,
  changes: [Change],
  lifetimes: [(ChangeTime, Seconds)],
) {
  require every change in changes {
    if change.update is :set_lifetime(lifetime) { lifetimes.has((change.at, lifetime)) }
  }

  require every (at, lifetime) in lifetimes {
    changes.has(Change { at, update: :set_lifetime(lifetime) })
  }

  claim every time: Int {
    is_set(history, lifetimes, time, History(history.first(), changes).answer_at(time).lifetime)
  }
}
