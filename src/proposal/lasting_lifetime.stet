// The lifetime that a record is left with. It's the one that our timetable leaves it with, unless
// that was only preparation for a move, and then it's the record's first.
part of proposal

// `due` is the first second in which the record can have that lifetime.
data Lasting { lifetime: Seconds, due: ChangeTime }

// Returns none if the record's name has no move, since it then keeps our own changes.
fn lasting_lifetime(scenario: Scenario, record: Size) -> Lasting? {
  require record < scenario.records.size

  spec ours = scenario.timetable.histories[record]
  claim (result is not none) == name_moves(scenario, record) and can_end_with(ours, result)
  claim if result is some(lasting) {
    lasting.lifetime == lifetime_to_end_with(scenario, record) and has_settled(ours, lasting.due)
  }

  history = scenario.timetable.histories[record]
  (past, first, latest) = (history.past, history.first(), history.latest)
  moved_at = try last_move_of_name(scenario, record)
  set_at = past.last_where(period => period.answer.lifetime != latest.lifetime)?.until else 0
  was_preparation = latest.lifetime < first.lifetime and set_at <= moved_at
  prove set_at == 0 or history.answer_at(set_at - 1).lifetime != latest.lifetime

  Lasting {
    lifetime: if was_preparation { first.lifetime } else { latest.lifetime },
    due: max(set_at, history.last_move() else 0),
  }
}

// A record goes by whichever of its name's records moves last, since a cut for either often reaches
// both.
fn last_move_of_name(scenario: Scenario, record: Size) -> ChangeTime? {
  require record < scenario.records.size

  histories = scenario.timetable.histories
  own = histories[record].last_move()
  sibling = scenario.records[record].sibling else return own
  other = histories[sibling].last_move() else return own
  max(own else other, other)
}

// Whether our own timetable leaves the record with a lifetime that's taken for preparation.
pub fn is_left_unrestored(scenario: Scenario, record: Size) -> Bool {
  require record < scenario.records.size

  claim result == ends_in_preparation(scenario, record)

  lasting = lasting_lifetime(scenario, record) else return false
  lasting.lifetime != scenario.timetable.histories[record].latest.lifetime
}

// Follows these changes of lifetime with the lasting one. It waits for the last of them, and takes
// its place if they'd be in the same second.
fn with_lasting_lifetime(
  history: History,
  lifetimes: [(ChangeTime, Seconds)],
  ending: Lasting?,
) -> History {
  claim keeps_moves(history, result) and result.latest.address == history.latest.address
  claim result.latest.lifetime == (ending?.lifetime else history.latest.lifetime)
  claim is_followed_by(history, lifetimes, ending, result)

  lasting = ending else return history
  from = max(lasting.due, lifetimes.map(((at, _)) => at).max() else 0)
  earlier = lifetimes.filter(((at, _)) => at < from)
  drafted = with_lifetimes(history, earlier + [(from, lasting.lifetime)])
  prove drafted.answer_at(Int.max_value()) == drafted.latest
  drafted
}

// Returns the records of "not shortened", which have no lifetime between the first and the lasting.
fn unshortened_histories(scenario: Scenario) -> List<History> {
  claim result.size == scenario.timetable.histories.size
  claim every record, history in scenario.timetable.histories {
    result[record] == with_lasting_lifetime(history, [], lasting_lifetime(scenario, record))
      and drops_preparation(scenario, record, :unshortened, result[record])
      and old_addresses_keep_first_lifetime(history, result[record])
      and has_round_steps(history, scenario.round_to, result[record])
  }

  histories = scenario.timetable.histories
  List.filled_by(histories.size, record => {
    with_lasting_lifetime(histories[record], [], lasting_lifetime(scenario, record))
  })
}

spec fn moves(history: History) -> Bool {
  any time: Int { history.answer_at(time).address != history.latest.address }
}

spec fn name_moves(scenario: Scenario, record: Size) -> Bool {
  require record < scenario.records.size

  histories = scenario.timetable.histories
  moves(histories[record])
    or (scenario.records[record].sibling is some(other) and moves(histories[other]))
}

// Whether the record has its last lifetime from this second on.
spec fn has_settled(history: History, time: Int) -> Bool {
  every later: Int {
    later < time or history.answer_at(later).lifetime == history.latest.lifetime
  }
}

// Whether our timetable only gives the record its last lifetime after every move of its name.
spec fn is_set_after_every_move(scenario: Scenario, record: Size) -> Bool {
  require record < scenario.records.size

  histories = scenario.timetable.histories
  every other, history in histories {
    if other == record or scenario.records[record].sibling == other {
      every at: ChangeTime {
        history.answer_at(at - 1).address == history.answer_at(at).address
          or not has_settled(histories[record], at)
      }
    }
  }
}

// This is the claims' only definition of preparation. It looks at every move of the name, where the
// code picks the last, so that the two can't share a slip.
pub spec fn ends_in_preparation(scenario: Scenario, record: Size) -> Bool {
  require record < scenario.records.size

  history = scenario.timetable.histories[record]
  history.latest.lifetime < history.first().lifetime
    and not is_set_after_every_move(scenario, record)
}

spec fn lifetime_to_end_with(scenario: Scenario, record: Size) -> Seconds {
  require record < scenario.records.size

  history = scenario.timetable.histories[record]
  if ends_in_preparation(scenario, record) {
    history.first().lifetime
  } else {
    history.latest.lifetime
  }
}

// Whether the drafted record ends with its lasting lifetime. If its name moves, it must also only
// ever have its first lifetime, the draft's own short one if it moves itself, or one that we've set
// for good by then and that wasn't preparation.
spec fn drops_preparation(
  scenario: Scenario,
  record: Size,
  lifetimes: Lifetimes,
  drafted: History,
) -> Bool {
  require record < scenario.records.size

  history = scenario.timetable.histories[record]
  drafted.latest.lifetime == lifetime_to_end_with(scenario, record)
    and if name_moves(scenario, record) {
      every time: Int {
        lifetime = drafted.answer_at(time).lifetime
        lifetime == history.first().lifetime
          or (moves(history) and lifetimes == :shortened_to(lifetime))
          or (lifetime == history.latest.lifetime
            and has_settled(history, time)
            and not ends_in_preparation(scenario, record))
      }
    }
}

// Whether a record that moves has a lasting lifetime, and that's due at the start or at one of our
// steps. It can't be due before the record's own last move, so it changes no retirement.
spec fn can_end_with(history: History, ending: Lasting?) -> Bool {
  lasting = ending else return not moves(history)
  (lasting.due == 0 or history.has_step_at(lasting.due)) and every time: Int {
    time < lasting.due or history.answer_at(time).address == history.latest.address
  }
}

// Whether it has the same moves, these lifetimes, and then the lasting one if its name moves.
spec fn is_followed_by(
  history: History,
  lifetimes: [(ChangeTime, Seconds)],
  ending: Lasting?,
  drafted: History,
) -> Bool {
  lasting = ending else return drafted == history
  drafted.latest.address == history.latest.address and every time: Int {
    answer = drafted.answer_at(time)
    answer.address == history.answer_at(time).address
      and if lasting.due <= time and every (at, _) in lifetimes { at <= time } {
        answer.lifetime == lasting.lifetime
      } else {
        is_set(history, lifetimes, time, answer.lifetime)
      }
  }
}

// Whether it has the same moves, and hands out each old address with the record's first lifetime.
spec fn old_addresses_keep_first_lifetime(history: History, drafted: History) -> Bool {
  drafted.latest.address == history.latest.address and every time: Int {
    answer = drafted.answer_at(time)
    answer.address == history.answer_at(time).address
      and (answer.address == history.latest.address or answer.lifetime == history.first().lifetime)
  }
}

// Apart from "as timetabled", a draft only leaves a record with a lifetime below its first if we
// set that after every move of its name.
pub proof fn no_cut_is_left_for_good(scenario: Scenario, lifetimes: Lifetimes, record: Size) {
  require record < scenario.records.size, lifetimes != :as_timetabled

  spec history = scenario.timetable.histories[record]
  claim if draft(scenario, lifetimes) returns timetable
      and timetable.histories[record].latest.lifetime < history.first().lifetime {
    timetable.histories[record].latest.lifetime == history.latest.lifetime
      and is_set_after_every_move(scenario, record)
  }
}
