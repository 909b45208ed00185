// The lifetime that a record is left with. It's the one that our timetable leaves it with, unless
// that was only preparation for a move, and then it's the record's first.
part of proposal

// Returns the lifetime that a record is meant to end with, and the second from which it can have
// it, or none if its name has no move. That's never before its own last move, so it changes no
// retirement.
fn lasting_lifetime(history: History, mover: History) -> (ChangeTime, Seconds)? {
  claim (result is not none) == moves(mover)
  claim if result is some((due, _)) {
    has_settled(history, due) and every time: Int {
      time < due or history.answer_at(time).address == history.latest.address
    }
  }

  claim if result is some((due, lasting)) {
    (due == 0 or history.has_step_at(due)) and lasting == lifetime_to_end_with(history, mover)
  }

  (past, first, latest) = (history.past, history.first(), history.latest)
  moved_at = try mover.last_move()
  set_at = past.last_where(period => period.answer.lifetime != latest.lifetime)?.until else 0
  was_preparation = latest.lifetime < first.lifetime and set_at <= moved_at
  prove set_at == 0 or history.answer_at(set_at - 1).lifetime != latest.lifetime

  due = max(set_at, history.last_move() else 0)
  (due, if was_preparation { first.lifetime } else { latest.lifetime })
}

// A record goes by whichever of its name's records moves last, since a cut for either often reaches
// both.
fn find_mover(scenario: Scenario, record: Size) -> read History {
  require record < scenario.records.size

  claim result == mover_for(scenario, record)

  histories = scenario.timetable.histories
  other = scenario.records[record].sibling else return histories[record]
  other_at = histories[other].last_move() else return histories[record]
  own_at = histories[record].last_move() else return histories[other]
  if other_at > own_at { histories[other] } else { histories[record] }
}

// Whether our own timetable leaves the record with a lifetime that's taken for preparation.
pub fn is_left_unrestored(scenario: Scenario, record: Size) -> Bool {
  require record < scenario.records.size

  spec ours = scenario.timetable.histories[record]
  claim result
    == (ours.latest.lifetime < ours.first().lifetime
      and not is_set_after_every_move(scenario, record))

  history = scenario.timetable.histories[record]
  (_, lasting) = lasting_lifetime(history, find_mover(scenario, record)) else return false
  lasting != history.latest.lifetime
}

// Follows these changes of lifetime with the lasting one. It waits for the last of them, and takes
// its place if they'd be in the same second.
fn with_lasting_lifetime(
  history: History,
  mover: History,
  lifetimes: [(ChangeTime, Seconds)],
) -> History {
  claim keeps_moves(history, result) and result.latest.address == history.latest.address
  claim result.latest.lifetime == lifetime_to_end_with(history, mover)
  claim is_followed_by(history, lifetimes, lasting_lifetime(history, mover), result)

  (due, lasting) = lasting_lifetime(history, mover) else return history
  from = max(due, lifetimes.map(((at, _)) => at).max() else 0)
  drafted = with_lifetimes(history, lifetimes.filter(((at, _)) => at < from) + [(from, lasting)])
  prove drafted.answer_at(Int.max_value()) == drafted.latest
  drafted
}

// Returns the records of "not shortened", which go straight from first lifetime to lasting one.
fn unshortened_histories(scenario: Scenario) -> List<History> {
  claim result.size == scenario.timetable.histories.size
  claim every record, history in scenario.timetable.histories {
    result[record] == with_lasting_lifetime(history, mover_for(scenario, record), [])
      and drops_preparation(history, mover_for(scenario, record), :unshortened, result[record])
      and old_addresses_keep_first_lifetime(history, result[record])
      and has_round_steps(history, scenario.round_to, result[record])
  }

  histories = scenario.timetable.histories
  List.filled_by(histories.size, record => {
    with_lasting_lifetime(histories[record], find_mover(scenario, record), [])
  })
}

spec fn moves(history: History) -> Bool {
  any time: Int { history.answer_at(time).address != history.latest.address }
}

// Whether a record still has a move to come, at a time when the other has none.
spec fn moves_later(history: History, other: History) -> Bool {
  any time: Int {
    history.answer_at(time).address != history.latest.address and every later: Int {
      later < time or other.answer_at(later).address == other.latest.address
    }
  }
}

// Returns the history that has the last move of a record's name.
spec fn mover_for(scenario: Scenario, record: Size) -> History {
  require record < scenario.records.size

  histories = scenario.timetable.histories
  other = scenario.records[record].sibling else return histories[record]
  if moves_later(histories[other], histories[record]) {
    histories[other]
  } else {
    histories[record]
  }
}

// Whether the record has its last lifetime from this second on.
spec fn has_settled(history: History, time: Int) -> Bool {
  every later: Int {
    later < time or history.answer_at(later).lifetime == history.latest.lifetime
  }
}

// Whether a record is left with a lifetime that's shorter than its first, and that it has had ever
// since one of the mover's moves.
spec fn ends_in_preparation(history: History, mover: History) -> Bool {
  history.latest.lifetime < history.first().lifetime and any before_move: Int {
    mover.answer_at(before_move).address != mover.latest.address and every time: Int {
      time <= before_move or history.answer_at(time).lifetime == history.latest.lifetime
    }
  }
}

// Whether our timetable only gives the record its last lifetime after every move of its name.
pub spec fn is_set_after_every_move(scenario: Scenario, record: Size) -> Bool {
  require record < scenario.records.size

  histories = scenario.timetable.histories
  every other, mover in histories {
    if other == record or scenario.records[record].sibling == other {
      every at: ChangeTime {
        mover.answer_at(at - 1).address == mover.answer_at(at).address
          or not has_settled(histories[record], at)
      }
    }
  }
}

spec fn lifetime_to_end_with(history: History, mover: History) -> Seconds {
  if ends_in_preparation(history, mover) {
    history.first().lifetime
  } else {
    history.latest.lifetime
  }
}

// Whether the drafted record only ever has its first lifetime, the draft's own short one if it
// moves, or one that we've set for good by then and that wasn't preparation.
spec fn keeps_no_preparation(
  history: History,
  mover: History,
  lifetimes: Lifetimes,
  drafted: History,
) -> Bool {
  every time: Int {
    lifetime = drafted.answer_at(time).lifetime
    lifetime == history.first().lifetime
      or (moves(history) and lifetimes == :shortened_to(lifetime))
      or (lifetime == history.latest.lifetime
        and has_settled(history, time)
        and not ends_in_preparation(history, mover))
  }
}

// Whether it ends with the lasting lifetime, and keeps none of our preparation for a move.
spec fn drops_preparation(
  history: History,
  mover: History,
  lifetimes: Lifetimes,
  drafted: History,
) -> Bool {
  drafted.latest.lifetime == lifetime_to_end_with(history, mover)
    and if moves(mover) { keeps_no_preparation(history, mover, lifetimes, drafted) }
}

// Whether it has the same moves, these lifetimes, and then the lasting one if its name moves.
spec fn is_followed_by(
  history: History,
  lifetimes: [(ChangeTime, Seconds)],
  ending: (ChangeTime, Seconds)?,
  drafted: History,
) -> Bool {
  (due, lasting) = ending else return drafted == history
  drafted.latest.address == history.latest.address and every time: Int {
    answer = drafted.answer_at(time)
    answer.address == history.answer_at(time).address
      and if due <= time and every (at, _) in lifetimes { at <= time } {
        answer.lifetime == lasting
      } else {
        is_set(history, lifetimes, time, answer.lifetime)
      }
  }
}

// Whether it has the same moves, and hands out each old address with the record's first lifetime.
spec fn old_addresses_keep_first_lifetime(history: History, drafted: History) -> Bool {
  drafted.latest.address == history.latest.address and every time: Int {
    answer = drafted.answer_at(time)
    answer.address == history.answer_at(time).address
      and (answer.address == history.latest.address or answer.lifetime == history.first().lifetime)
  }
}

// Apart from "as timetabled", a draft only leaves a record with a lifetime below its first if we
// set that after every move of its name.
pub proof fn no_cut_is_left_for_good(scenario: Scenario, lifetimes: Lifetimes, record: Size) {
  require record < scenario.records.size, lifetimes != :as_timetabled

  spec history = scenario.timetable.histories[record]
  claim if draft(scenario, lifetimes) returns timetable
      and timetable.histories[record].latest.lifetime < history.first().lifetime {
    timetable.histories[record].latest.lifetime == history.latest.lifetime
      and is_set_after_every_move(scenario, record)
  }
}
