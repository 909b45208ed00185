// Lists a timetable as the steps that the registry takes, in order.
import addr { Addr }
import ./cache { AddressId, Seconds }
import ./proposal { ends_in_preparation, is_left_unrestored }
import ./scenario { Record, Scenario, Timetable }
import ./span

// Steps in the same second are listed in this order.
pub table Kind | letter: Str {
  shorten      | "S"
  move         | "M"
  update       | "P"
  lengthen     | "L"
  retire       | "R"
}

pub data Step { at: Int, kind: Kind, text: Text }

pub fn list(scenario: Scenario, timetable: Timetable) -> List<Step> {
  var steps = List<Step>()
  for record, history in timetable.histories {
    name = scenario.records[record].label()
    var lifetime_so_far = history.first().lifetime
    for change in history.changes() {
      (kind, text) = match change.update {
        :move(address) => (Kind.move, "move {name} to {scenario.addresses[address]}")
        :set_lifetime(lifetime) => {
          way: Kind = if lifetime < lifetime_so_far { :shorten } else { :lengthen }
          lifetime_so_far = lifetime
          (way, "{way.name} the lifetime of {name} to {span.format(lifetime)}")
        }
      }

      steps.push(Step { at: change.at, kind, text })
    }
  }

  if timetable.parent is some(parent) {
    for record, held in parent.histories {
      sent = held else continue
      name = scenario.records[record].label()
      for change in sent.changes() {
        :move(address) = change.update else panic("the parent's lifetime never changes")
        text = "update the parent's {name} to {scenario.addresses[address]}"
        steps.push(Step { at: change.at, kind: :update, text })
      }
    }
  }

  for address, retired_at in timetable.retired_at {
    at = retired_at else continue
    steps.push(Step { at, kind: :retire, text: "retire {scenario.addresses[address]}" })
  }

  steps.sorted_by(step => (step.at, Int(step.kind)))
}

// Points out each timetabled retirement that a proposal doesn't keep to, each record that it leaves
// with another lifetime or with our preparation, and then what it does for the parent's sake.
pub fn cautions(scenario: Scenario, proposal: Timetable) -> List<Text> {
  require proposal.retired_at.size == scenario.addresses.size

  claim every address, name in scenario.addresses {
    if scenario.timetable.retired_at[address] is some(wanted)
        and proposal.retired_at[address] != wanted {
      retirement_caution(name, proposal.retired_at[address], wanted) is some(line)
        and result.has(line)
    }
  }

  claim every record, history in scenario.timetable.histories {
    (proposed, wanted) = (proposal.histories[record].latest.lifetime, history.latest.lifetime)
    proposed == wanted or result.has(lifetime_caution(scenario.records[record], proposed, wanted))
  }

  claim every record, history in scenario.timetable.histories {
    (first, last) = (history.first().lifetime, proposal.histories[record].latest.lifetime)
    if last == history.latest.lifetime and ends_in_preparation(scenario, record) {
      result.has(unrestored_caution(scenario.records[record], last, first))
    }
  }

  changed_retirements(scenario, proposal)
    + last_lifetimes(scenario, proposal)
    + added_updates(scenario)
    + parent_holds(scenario, proposal)
}

fn changed_retirements(scenario: Scenario, proposal: Timetable) -> List<Text> {
  lines = List.filled_by(scenario.addresses.size, address => {
    wanted = try scenario.timetable.retired_at[address]
    retirement_caution(scenario.addresses[address], proposal.retired_at[address], wanted)
  })

  lines.filter_map(line => line)
}

fn last_lifetimes(scenario: Scenario, proposal: Timetable) -> List<Text> {
  lines: List<Text?> = List.filled_by(scenario.records.size, record => {
    history = scenario.timetable.histories[record]
    (proposed, wanted) = (proposal.histories[record].latest.lifetime, history.latest.lifetime)
    if proposed != wanted {
      lifetime_caution(scenario.records[record], proposed, wanted)
    } else if is_left_unrestored(scenario, record) {
      unrestored_caution(scenario.records[record], proposed, history.first().lifetime)
    } else {
      none
    }
  })

  lines.filter_map(line => line)
}

fn added_updates(scenario: Scenario) -> List<Text> {
  parent = scenario.timetable.parent else return []
  var lines = List<Text>()
  for record, held in parent.histories {
    left_with = held?.latest.address else continue
    if left_with != scenario.timetable.histories[record].latest.address {
      (address, name) = (scenario.addresses[left_with], scenario.records[record].label())
      lines.push("Your timetable leaves the parent with {address} for {name}.")
    }
  }

  lines
}

// Points out each address that's retired at the first multiple of `round_to` after a parent's copy
// can last expire.
fn parent_holds(scenario: Scenario, proposal: Timetable) -> List<Text> {
  parent = proposal.parent else return []
  spread = scenario.parent_spread(parent)
  var held_until = Map<AddressId, Int>()
  for sent in parent.held() {
    for period in sent.past {
      (address, gone_at) = (period.answer.address, spread.last_expiry(period) + 1)
      edit latest = held_until.get_or_insert(address, gone_at)
      latest = max(latest, gone_at)
    }
  }

  var lines = List<Text>()
  for address, name in scenario.addresses {
    at = held_until.get(address) else continue
    if proposal.retired_at[address] == at.round_up(scenario.round_to) {
      lines.push("The parent's copy holds {name} until {span.format(at)}.")
    }
  }

  lines
}

fn retirement_caution(name: Addr, proposed: Int?, wanted: Int) -> Text? {
  claim (result is none) == (proposed == wanted)

  at = proposed else return "Don't retire {name}, since a record ends up at it."
  if at > wanted {
    "Keep {name} for {span.format(at - wanted)} longer than you timetabled."
  } else if at < wanted {
    "{name} goes {span.format(wanted - at)} sooner than you timetabled. It's safe to keep it longer."
  } else {
    none
  }
}

fn lifetime_caution(record: Record, proposed: Seconds, wanted: Seconds) -> Text {
  "{record.label()} ends with a lifetime of {span.format(proposed)}, "
    + "not the {span.format(wanted)} that you timetabled."
}

fn unrestored_caution(record: Record, last: Seconds, first: Seconds) -> Text {
  "Your timetable leaves {record.label()} with a lifetime of {span.format(last)}, "
    + "and doesn't restore {span.format(first)}."
}
