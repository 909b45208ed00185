// Lists a timetable as the steps that the registry takes, in order.
import ./cache { AddressId }
import ./expiry { earliest_retirement }
import ./scenario { Scenario, Timetable }
import ./span

// Steps in the same second are listed in this order.
pub table Kind | letter: Str {
  shorten      | "S"
  move         | "M"
  lengthen     | "L"
  retire       | "R"
}

pub data Step { at: Int, kind: Kind, text: Text }

pub fn list(scenario: Scenario, timetable: Timetable) -> List<Step> {
  var steps = List<Step>()
  for record, history in timetable.histories {
    name = scenario.records[record].label()
    for change in history.changes() {
      before = history.answer_at(change.at - 1)
      (kind, text) = match change.update {
        :move(address) => (Kind.move, "move {name} to {scenario.addresses[address]}")
        :set_lifetime(lifetime) => {
          way: Kind = if lifetime < before.lifetime { :shorten } else { :lengthen }
          (way, "{way.name} the lifetime of {name} to {span.format(lifetime)}")
        }
      }

      steps.push(Step { at: change.at, kind, text })
    }
  }

  for address, retired_at in timetable.retired_at {
    at = retired_at else continue
    steps.push(Step { at, kind: :retire, text: "retire {scenario.addresses[address]}" })
  }

  steps.sorted_by(step => (step.at, Int(step.kind)))
}

// Judges each of the registry's own retirements by the worst case, whatever the seed turned up.
pub fn verdicts(scenario: Scenario) -> List<Text> {
  List
    .filled_by(scenario.addresses.size, address => verdict(scenario, address))
    .filter_map(each => each)
}

// Returns none for an address that's rightly left in service.
fn verdict(scenario: Scenario, address: AddressId) -> Text? {
  name = scenario.addresses[address]
  earliest = earliest_retirement(scenario.timetable.histories, scenario.spread(), address)
  at = scenario.timetable.retired_at[address]
    else return "{name} is never retired. It could go at {span.format(try earliest)}."

  safe = earliest else return "UNSAFE: {name} is retired, but a record ends up at it."
  if at < safe {
    "UNSAFE: {name} is retired {span.format(safe - at)} too early. It's safe from {span.format(safe)}."
  } else {
    "{name} is retired safely, with {span.format(at - safe)} to spare."
  }
}

// Points out each timetabled retirement that a proposal can't keep to.
pub fn cautions(scenario: Scenario, proposal: Timetable) -> List<Text> {
  var lines = List<Text>()
  for address, retired_at in scenario.timetable.retired_at {
    wanted = retired_at else continue
    name = scenario.addresses[address]
    match proposal.retired_at[address] {
      none => lines.push("Don't retire {name}, since a record ends up at it.")
      some(at) => if at > wanted {
        lines.push("Keep {name} for {span.format(at - wanted)} longer than you timetabled.")
      }
    }
  }

  lines
}
