// What the registry publishes for one record over time.
part proofs/history

import ./cache { AddressId, Answer, Seconds }

// Nothing can be changed before the rehearsal starts.
pub type ChangeTime = Int where it >= 0

// An answer that was replaced at the second `until`.
pub data Period { answer: Answer, until: ChangeTime }

// The first answer has stood since long before the rehearsal, and `latest` stands for good.
pub type History { pub readonly past: List<Period>, pub readonly latest: Answer }
  claim every i in 0..@past.size {
    every j in 0..i { @past[j].until < @past[i].until }
  }

pub type Edit = move(AddressId) | set_lifetime(Seconds)
pub data Change { at: ChangeTime, update: Edit }

pub spec fn is_same_kind(one: Edit, other: Edit) -> Bool {
  (one is :move(_)) == (other is :move(_))
}

// Whether `update` is the latest of its kind by `time`, or there's none and it matches `first`.
pub spec fn is_in_force(first: Answer, changes: [Change], time: Int, update: Edit) -> Bool {
  if any change in changes { is_same_kind(change.update, update) and change.at <= time } {
    any change in changes {
      change.update == update and change.at <= time and every other in changes {
        if is_same_kind(other.update, update) { not change.at < other.at <= time }
      }
    }
  } else {
    update == :move(first.address) or update == :set_lifetime(first.lifetime)
  }
}

// Whether it's the answer that these changes call for at `time`.
pub spec fn is_called_for(first: Answer, changes: [Change], time: Int, answer: Answer) -> Bool {
  is_in_force(first, changes, time, :move(answer.address))
    and is_in_force(first, changes, time, :set_lifetime(answer.lifetime))
}

// A scenario file is refused if it has two moves, or two lifetimes, for a record in one second.
pub spec fn has_no_clash(changes: [Change]) -> Bool {
  every one in changes {
    every other in changes {
      if one.at == other.at and is_same_kind(one.update, other.update) { one == other }
    }
  }
}

pub spec fn agree_up_to(changes: [Change], revised: [Change], time: Int) -> Bool {
  (every change in changes { change.at > time or revised.has(change) })
    and every change in revised { change.at > time or changes.has(change) }
}

// The changes may be in any order. Those in the same second take effect together.
pub fn History.new(first: Answer, changes: [Change]) -> History {
  // Each change holds from its own second until the next of its kind, and at no other time.
  claim every time: Int { is_called_for(first, changes, time, result.answer_at(time)) }
  claim every period in result.past {
    any change in changes { change.at == period.until }
  }

  var history = History { past: [], latest: first }
  in_order = changes.sorted_by(each => each.at)
  for done, change in in_order {
    invariant every period in history.past { done > 0 and period.until <= in_order[done - 1].at }
    invariant every period in history.past {
      any each in changes { each.at == period.until }
    }

    invariant every time: Int {
      is_called_for(first, in_order[..done], time, history.answer_at(time))
    }

    answer = match change.update {
      :move(address) => Answer { ..history.latest, address }
      :set_lifetime(lifetime) => Answer { ..history.latest, lifetime }
    }

    history.publish(change.at, answer)
  }

  prove every time: Int { is_called_for(first, changes, time, history.answer_at(time)) } by {
    only_earlier_changes_count(first, in_order, changes, time, history.answer_at(time))
  }

  history
}

// Whatever is added to a timetable after a second, or taken out of it, that second's answer stays.
pub proof fn later_changes_leave_an_answer_alone(
  first: Answer,
  changes: [Change],
  revised: [Change],
  time: Int,
) {
  require has_no_clash(changes), agree_up_to(changes, revised, time)

  claim History(first, revised).answer_at(time) == History(first, changes).answer_at(time)

  // Both answers are called for by `changes`, which can only call for one.
  revised_answer = History(first, revised).answer_at(time)
  only_earlier_changes_count(first, revised, changes, time, revised_answer)
}

pub fn History.publish(edit self, at: ChangeTime, answer: Answer) {
  require @past.is_empty() or @past[@past.size - 1].until <= at

  // A change holds from its own second on, and leaves what was handed out before as it was.
  claim every time: Int {
    @answer_at(time) == if time < at { (old self).answer_at(time) } else { answer }
  }

  // Otherwise two timetables with the same steps wouldn't be equal.
  if answer == @latest { return }

  if @past.is_empty() or @past[@past.size - 1].until < at {
    @past.push(Period { answer: @latest, until: at })
  }

  @latest = answer
}

pub fn History.answer_at(self, time: Int) -> Answer {
  if @past.first_where(period => time < period.until) is some(period) {
    period.answer
  } else {
    @latest
  }
}

// This searches by halves, since a long history may be asked about as many seconds as it has
// changes.
pub fn History.address_at(self, time: Int) -> AddressId {
  claim result == @answer_at(time).address

  @past.get(@past.partition_point(period => period.until <= time))?.answer.address
    else @latest.address
}

// Returns what a server hands out if updates take `delay` to reach it.
pub fn History.served_at(self, now: Int, delay: Seconds) -> Answer { @answer_at(now - delay) }

pub fn History.first(self) -> Answer { @past.first()?.answer else @latest }

pub spec fn History.has_step_at(self, at: ChangeTime) -> Bool {
  @answer_at(at - 1) != @answer_at(at)
}

pub spec fn History.is_last_move(self, at: ChangeTime) -> Bool {
  @answer_at(at - 1).address != @latest.address
    and every time: Int { time < at or @answer_at(time).address == @latest.address }
}

// Returns the second of the last move, or none if the record never moves.
pub fn History.last_move(self) -> ChangeTime? {
  claim match result {
    none => every time: Int { @answer_at(time).address == @latest.address }
    some(at) => @is_last_move(at)
  }

  @past.last_where(period => period.answer.address != @latest.address)?.until
}

pub fn History.has_addresses_below(self, count: Size) -> Bool {
  claim result == every time: Int { @answer_at(time).address < count }

  prove every period in @past { @answer_at(period.until - 1) == period.answer }
  prove @answer_at(Int.max_value()) == @latest
  @latest.address < count and @past.all(period => period.answer.address < count)
}

// Returns the changes that made a difference, in order of time.
pub fn History.changes(self) -> List<Change> {
  // They tell the whole history.
  claim has_no_clash(result)
  claim every time: Int { is_called_for(@first(), result, time, @answer_at(time)) }
  claim every change in result { @has_step_at(change.at) }

  var changes = List<Change>()
  for index, period in @past {
    invariant every change in changes { index > 0 and change.at <= @past[index - 1].until }
    invariant every time: Int {
      reached = if index == 0 { -1 } else { @past[index - 1].until }
      is_called_for(@first(), changes, time, @answer_at(min(time, reached)))
    }

    next = @past.get(index + 1)?.answer else @latest
    if next.address != period.answer.address {
      changes.push(Change { at: period.until, update: :move(next.address) })
    }

    if next.lifetime != period.answer.lifetime {
      changes.push(Change { at: period.until, update: :set_lifetime(next.lifetime) })
    }
  }

  changes
}
