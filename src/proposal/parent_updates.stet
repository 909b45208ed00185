// Adds the updates that our timetable fails to send the parent.
part of proposal

// Keeps our updates, and adds those that leave the parent with each record's last address.
fn updated_parent(scenario: Scenario) -> Parent? {
  claim is_brought_up_to_date(scenario, result)
  claim if result is some(updated) { updated.fits(scenario.records.size, scenario.addresses.size) }

  parent = try scenario.timetable.parent
  histories = List.filled_by(parent.histories.size, record => {
    sent = parent.histories[record] else return none
    with_last_address(sent, scenario.timetable.histories[record])
  })

  Parent { update_delay: parent.update_delay, histories }
}

// An update from the last move on would have sent the last address, so one that's added here comes
// after all of ours.
fn with_last_address(take sent: History, history: History) -> History {
  claim keeps_updates(history, old sent, result)

  if sent.latest.address != history.latest.address {
    moved_at = history.last_move() else panic("the parent only has addresses that the record had")
    sent.publish(moved_at, Answer { ..sent.latest, address: history.latest.address })
  }

  sent
}

// Whether it's the scenario's parent, with our updates, and ends up with each of its records' last
// addresses.
pub spec fn is_brought_up_to_date(scenario: Scenario, drafted: Parent?) -> Bool {
  ours = scenario.timetable.parent else return drafted is none
  parent = drafted else return false
  parent.update_delay == ours.update_delay
    and parent.histories.size == ours.histories.size
    and every record, history in scenario.timetable.histories {
      match (ours.histories[record], parent.histories[record]) {
        (none, none) => true
        (some(timetabled), some(sent)) => keeps_updates(history, timetabled, sent)
        else => false
      }
    }
}

// Whether the parent is sent the same in both, except that the drafted one is sent the record's
// last address in the second of its last move if it would be left with another.
spec fn keeps_updates(history: History, timetabled: History, drafted: History) -> Bool {
  last = Answer { ..timetabled.latest, address: history.latest.address }
  drafted.latest == last
    and if timetabled.latest == last {
      drafted == timetabled
    } else {
      any moved_at: ChangeTime {
        history.is_last_move(moved_at) and every time: Int {
          drafted.answer_at(time) == if time < moved_at { timetabled.answer_at(time) } else { last }
        }
      }
    }
}

// A draft only updates the parent in the seconds of our own updates and moves.
pub proof fn the_parent_is_only_updated_at_our_steps(
  scenario: Scenario,
  lifetimes: Lifetimes,
  record: Size,
  time: ChangeTime,
) {
  claim if draft(scenario, lifetimes) returns timetable
      and timetable.parent is some(parent)
      and parent.histories.get(record) is some(some(sent))
      and sent.has_step_at(time) {
    scenario.timetable.histories[record].has_step_at(time)
      or (scenario.timetable.parent is some(ours)
        and ours.histories[record] is some(timetabled)
        and timetabled.has_step_at(time))
  }
}
