// Lists a timetable as the steps that the registry takes, in order.
import ./scenario { Scenario, Timetable }
import ./span

// Steps in the same second are listed in this order.
pub table Kind | letter: Str {
  shorten      | "S"
  move         | "M"
  update       | "P"
  lengthen     | "L"
  retire       | "R"
}

pub data Step { at: Int, kind: Kind, text: Text }

pub fn list(scenario: Scenario, timetable: Timetable) -> List<Step> {
  var steps = List<Step>()
  for record, history in timetable.histories {
    name = scenario.records[record].label()
    var lifetime_so_far = history.first().lifetime
    for change in history.changes() {
      (kind, text) = match change.update {
        :move(address) => (Kind.move, "move {name} to {scenario.addresses[address]}")
        :set_lifetime(lifetime) => {
          way: Kind = if lifetime < lifetime_so_far { :shorten } else { :lengthen }
          lifetime_so_far = lifetime
          (way, "{way.name} the lifetime of {name} to {span.format(lifetime)}")
        }
      }

      steps.push(Step { at: change.at, kind, text })
    }
  }

  if timetable.parent is some(parent) {
    for record, held in parent.histories {
      sent = held else continue
      name = scenario.records[record].label()
      for change in sent.changes() {
        :move(address) = change.update else panic("the parent's lifetime never changes")
        text = "update the parent's {name} to {scenario.addresses[address]}"
        steps.push(Step { at: change.at, kind: :update, text })
      }
    }
  }

  for address, retired_at in timetable.retired_at {
    at = retired_at else continue
    steps.push(Step { at, kind: :retire, text: "retire {scenario.addresses[address]}" })
  }

  steps.sorted_by(step => (step.at, Int(step.kind)))
}
