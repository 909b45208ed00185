// The lines that close the report, which say how the proposal differs from our own timetable.
import addr { Addr }
import ./cache { Seconds }
import ./proposal { ends_in_preparation, is_left_unrestored }
import ./scenario { Record, Scenario, Timetable }
import ./span

// Points out each timetabled retirement that a proposal doesn't keep to, each record that it leaves
// with another lifetime or with our preparation, and then what it does for the parent's sake.
pub fn list(scenario: Scenario, proposal: Timetable) -> List<Text> {
  require proposal.retired_at.size == scenario.addresses.size

  claim every address, name in scenario.addresses {
    if scenario.timetable.retired_at[address] is some(wanted)
        and proposal.retired_at[address] != wanted {
      retirement_line(name, proposal.retired_at[address], wanted) is some(line) and result.has(line)
    }
  }

  claim every record, history in scenario.timetable.histories {
    (proposed, wanted) = (proposal.histories[record].latest.lifetime, history.latest.lifetime)
    proposed == wanted
      or result.has(other_lifetime_line(scenario.records[record], proposed, wanted))
  }

  claim every record, history in scenario.timetable.histories {
    (first, last) = (history.first().lifetime, proposal.histories[record].latest.lifetime)
    if last == history.latest.lifetime and ends_in_preparation(scenario, record) {
      result.has(unrestored_line(scenario.records[record], last, first))
    }
  }

  retirement_lines(scenario, proposal)
    + lifetime_lines(scenario, proposal)
    + added_update_lines(scenario)
    + parent_hold_lines(scenario, proposal)
}

fn retirement_lines(scenario: Scenario, proposal: Timetable) -> List<Text> {
  lines = List.filled_by(scenario.addresses.size, address => {
    wanted = try scenario.timetable.retired_at[address]
    retirement_line(scenario.addresses[address], proposal.retired_at[address], wanted)
  })

  lines.filter_map(line => line)
}

fn retirement_line(name: Addr, proposed: Int?, wanted: Int) -> Text? {
  claim (result is none) == (proposed == wanted)

  at = proposed else return "Don't retire {name}, since a record ends up at it."
  if at > wanted {
    "Keep {name} for {span.format(at - wanted)} longer than you timetabled."
  } else if at < wanted {
    "{name} goes {span.format(wanted - at)} sooner than you timetabled. It's safe to keep it longer."
  } else {
    none
  }
}

fn lifetime_lines(scenario: Scenario, proposal: Timetable) -> List<Text> {
  lines: List<Text?> = List.filled_by(scenario.records.size, record => {
    history = scenario.timetable.histories[record]
    (proposed, wanted) = (proposal.histories[record].latest.lifetime, history.latest.lifetime)
    if proposed != wanted {
      other_lifetime_line(scenario.records[record], proposed, wanted)
    } else if is_left_unrestored(scenario, record) {
      unrestored_line(scenario.records[record], proposed, history.first().lifetime)
    } else {
      none
    }
  })

  lines.filter_map(line => line)
}

fn other_lifetime_line(record: Record, proposed: Seconds, wanted: Seconds) -> Text {
  "{record.label()} ends with a lifetime of {span.format(proposed)}, "
    + "not the {span.format(wanted)} that you timetabled."
}

fn unrestored_line(record: Record, last: Seconds, first: Seconds) -> Text {
  "Your timetable leaves {record.label()} with a lifetime of {span.format(last)}, "
    + "and doesn't restore {span.format(first)}."
}

fn added_update_lines(scenario: Scenario) -> List<Text> {
  parent = scenario.timetable.parent else return []
  var lines = List<Text>()
  for record, held in parent.histories {
    left_with = held?.latest.address else continue
    if left_with != scenario.timetable.histories[record].latest.address {
      (address, name) = (scenario.addresses[left_with], scenario.records[record].label())
      lines.push("Your timetable leaves the parent with {address} for {name}.")
    }
  }

  lines
}

// Points out each address that's retired at the first multiple of `round_to` after a parent's copy
// can last expire.
fn parent_hold_lines(scenario: Scenario, proposal: Timetable) -> List<Text> {
  parent = proposal.parent else return []

  // An address that the parent never had is released at the start, but so is one whose last copy
  // expires just before it, and only that one gets a line.
  var was_handed_out = List.filled(scenario.addresses.size, false)
  for held in parent.histories {
    sent = held else continue
    for period in sent.past { was_handed_out[period.answer.address] = true }
  }

  var lines = List<Text>()
  for address, released in scenario.released_by(proposal.parent) {
    at = released else continue
    if was_handed_out[address] and proposal.retired_at[address] == at.round_up(scenario.round_to) {
      lines.push("The parent's copy holds {scenario.addresses[address]} until {span.format(at)}.")
    }
  }

  lines
}
