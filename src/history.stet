// What the registry publishes for one record over time.
import ./cache { AddressId, Answer, Seconds }

// An answer that was replaced at the second `until`.
pub data Period { answer: Answer, until: Int }

// The first answer has stood since long before the rehearsal, and `latest` stands for good.
pub type History { pub readonly past: List<Period>, pub readonly latest: Answer }
  claim every i in 0..@past.size {
    every j in 0..i { @past[j].until < @past[i].until }
  }

pub type Edit = move(AddressId) | set_lifetime(Seconds)
pub data Change { at: Int, update: Edit }

// The changes may be in any order. Those in the same second take effect together.
pub fn History.new(first: Answer, changes: [Change]) -> History {
  var history = History { past: [], latest: first }
  for change in changes.sorted_by(each => each.at) {
    answer = match change.update {
      :move(address) => Answer { ..history.latest, address }
      :set_lifetime(lifetime) => Answer { ..history.latest, lifetime }
    }

    history.publish(change.at, answer)
  }

  history
}

fn History.publish(edit self, at: Int, answer: Answer) {
  require @past.is_empty() or @past[@past.size - 1].until <= at

  // A change holds from its own second on, and leaves what was handed out before as it was.
  claim every time: Int {
    @answer_at(time) == if time < at { (old self).answer_at(time) } else { answer }
  }

  // Otherwise two timetables with the same steps wouldn't be equal.
  if answer == @latest { return }

  if @past.is_empty() or @past[@past.size - 1].until < at {
    @past.push(Period { answer: @latest, until: at })
  }

  @latest = answer
}

pub fn History.answer_at(self, time: Int) -> Answer {
  if @past.first_where(period => time < period.until) is some(period) {
    period.answer
  } else {
    @latest
  }
}

// Returns what a server hands out if updates take `delay` to reach it.
pub fn History.served_at(self, now: Int, delay: Seconds) -> Answer { @answer_at(now - delay) }

pub fn History.first(self) -> Answer { @past.first()?.answer else @latest }

// Returns the changes that made a difference, in order of time.
pub fn History.changes(self) -> List<Change> {
  var changes = List<Change>()
  for index, period in @past {
    next = @past.get(index + 1)?.answer else @latest
    if next.address != period.answer.address {
      changes.push(Change { at: period.until, update: :move(next.address) })
    }

    if next.lifetime != period.answer.lifetime {
      changes.push(Change { at: period.until, update: :set_lifetime(next.lifetime) })
    }
  }

  changes
}
