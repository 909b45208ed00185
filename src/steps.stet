// Lists a timetable as the steps that the registry takes, in order.
import addr { Addr }
import ./cache { AddressId, Seconds }
import ./expiry { earliest_retirements }
import ./proposal { ends_in_preparation, is_left_unrestored }
import ./safety { can_retire, earliest_retirement_is_exact, is_always_needed, is_earliest }
import ./scenario { Record, Scenario, Timetable }
import ./span

// Steps in the same second are listed in this order.
pub table Kind | letter: Str {
  shorten      | "S"
  move         | "M"
  update       | "P"
  lengthen     | "L"
  retire       | "R"
}

pub data Step { at: Int, kind: Kind, text: Text }

pub fn list(scenario: Scenario, timetable: Timetable) -> List<Step> {
  var steps = List<Step>()
  for record, history in timetable.histories {
    name = scenario.records[record].label()
    var lifetime_so_far = history.first().lifetime
    for change in history.changes() {
      (kind, text) = match change.update {
        :move(address) => (Kind.move, "move {name} to {scenario.addresses[address]}")
        :set_lifetime(lifetime) => {
          way: Kind = if lifetime < lifetime_so_far { :shorten } else { :lengthen }
          lifetime_so_far = lifetime
          (way, "{way.name} the lifetime of {name} to {span.format(lifetime)}")
        }
      }

      steps.push(Step { at: change.at, kind, text })
    }
  }

  if timetable.parent is some(parent) {
    for record, held in parent.histories {
      sent = held else continue
      name = scenario.records[record].label()
      for change in sent.changes() {
        :move(address) = change.update else panic("the parent's lifetime never changes")
        text = "update the parent's {name} to {scenario.addresses[address]}"
        steps.push(Step { at: change.at, kind: :update, text })
      }
    }
  }

  for address, retired_at in timetable.retired_at {
    at = retired_at else continue
    steps.push(Step { at, kind: :retire, text: "retire {scenario.addresses[address]}" })
  }

  steps.sorted_by(step => (step.at, Int(step.kind)))
}

// `earliest` is the first second in which the address can be retired.
type Verdict =
  | rightly_kept
  | never_retired(earliest: Int)
  | still_needed
  | left_with_parent
  | retired_but_left_with_parent
  | too_early(earliest: Int, early_by: Int)
  | safe(spare: Int)

// Whether it's right to the second.
spec fn Verdict.is_right(self, scenario: Scenario, address: AddressId) -> Bool {
  (histories, parent) = (scenario.timetable.histories, scenario.timetable.parent)
  planned = scenario.timetable.retired_at.get(address) else return false
  is_needed = is_always_needed(scenario, histories, parent, address)
  is_ours = any history in histories { history.latest.address == address }
  is_the_parents = parent is some(zone)
    and any held in zone.histories { held is some(sent) and sent.latest.address == address }
  match self {
    :rightly_kept => planned is none and is_needed and is_ours
    :still_needed => planned is not none and is_needed and is_ours
    :left_with_parent => planned is none and is_needed and is_the_parents and not is_ours
    :retired_but_left_with_parent =>
      planned is not none and is_needed and is_the_parents and not is_ours
    :never_retired(earliest) =>
      planned is none and is_earliest(scenario, histories, parent, address, earliest)
    :too_early(earliest, early_by) => planned is some(at)
      and early_by == earliest - at > 0
      and is_earliest(scenario, histories, parent, address, earliest)
    :safe(spare) => planned is some(at)
      and spare >= 0
      and is_earliest(scenario, histories, parent, address, at - spare)
  }
}

// `is_in_use` says whether a record ends up at the address.
fn Verdict.new(planned: Int?, earliest: Int?, is_in_use: Bool) -> Verdict {
  match (planned, earliest) {
    (none, none) => if is_in_use { :rightly_kept } else { :left_with_parent }
    (none, some(safe)) => :never_retired(safe)
    (some(_), none) => if is_in_use { :still_needed } else { :retired_but_left_with_parent }
    (some(at), some(safe)) => if at < safe { :too_early(safe, safe - at) } else { :safe(at - safe) }
  }
}

// Judges the registry's own plan for each address by the worst case, whatever the seed turned up.
fn judge(scenario: Scenario) -> List<Verdict> {
  spec histories = scenario.timetable.histories
  spec parent = scenario.timetable.parent
  claim result.size == scenario.addresses.size
  claim every address, verdict in result { verdict.is_right(scenario, address) }
  claim every address, verdict in result {
    if verdict is :safe(_) {
      scenario.timetable.retired_at[address] is some(at)
        and can_retire(scenario, histories, parent, address, at)
    }
  }

  timetable = scenario.timetable
  released = scenario.released_by(timetable.parent)
  earliest = earliest_retirements(timetable.histories, scenario.spread(), released)
  prove every address in 0..earliest.size {
    match earliest[address] {
      none => is_always_needed(scenario, histories, parent, address)
      some(at) => is_earliest(scenario, histories, parent, address, at)
    }
  } by {
    earliest_retirement_is_exact(scenario, histories, parent, address, earliest[address])
  }

  in_use = Set.of(timetable.histories.map(history => history.latest.address))
  List.filled_by(earliest.size, address => {
    Verdict(timetable.retired_at[address], earliest[address], in_use.has(address))
  })
}

// Returns none for an address that's rightly left in service.
fn Verdict.line(self, name: Addr) -> Text? {
  claim (result is some(line) and line.ends_with(" to spare.")) == (self is :safe(_))
  claim if self is :still_needed | :retired_but_left_with_parent | :too_early(_, _) {
    result is some(line) and line.starts_with("UNSAFE: ")
  }

  match self {
    :rightly_kept => none
    :never_retired(earliest) => "{name} is never retired. It could go at {span.format(earliest)}."
    :still_needed => "UNSAFE: {name} is retired, but a record ends up at it."
    :left_with_parent => "{name} is never retired, and the parent is left with it."
    :retired_but_left_with_parent => "UNSAFE: {name} is retired, but the parent is left with it."
    :too_early(earliest, early_by) =>
      "UNSAFE: {name} is retired {span.format(early_by)} too early. "
        + "It's safe from {span.format(earliest)}."
    :safe(spare) => "{name} is retired safely, with {span.format(spare)} to spare."
  }
}

pub fn verdicts(scenario: Scenario) -> List<Text> {
  // Each address's verdict is there under its own name, and there's nothing else.
  claim every address, name in scenario.addresses {
    if judge(scenario)[address].line(name) is some(line) { result.has(line) }
  }

  claim every line in result {
    any address, name in scenario.addresses { judge(scenario)[address].line(name) == line }
  }

  var lines = List<Text>()
  for address, verdict in judge(scenario) {
    if verdict.line(scenario.addresses[address]) is some(line) { lines.push(line) }
  }

  lines
}

// Points out each timetabled retirement that a proposal doesn't keep to, each record that it leaves
// with another lifetime or with our preparation, and then what it does for the parent's sake.
pub fn cautions(scenario: Scenario, proposal: Timetable) -> List<Text> {
  require proposal.retired_at.size == scenario.addresses.size

  claim every address, name in scenario.addresses {
    if scenario.timetable.retired_at[address] is some(wanted)
        and proposal.retired_at[address] != wanted {
      retirement_caution(name, proposal.retired_at[address], wanted) is some(line)
        and result.has(line)
    }
  }

  claim every record, history in scenario.timetable.histories {
    (proposed, wanted) = (proposal.histories[record].latest.lifetime, history.latest.lifetime)
    proposed == wanted or result.has(lifetime_caution(scenario.records[record], proposed, wanted))
  }

  claim every record, history in scenario.timetable.histories {
    (first, last) = (history.first().lifetime, proposal.histories[record].latest.lifetime)
    if last == history.latest.lifetime and ends_in_preparation(scenario, record) {
      result.has(unrestored_caution(scenario.records[record], last, first))
    }
  }

  changed_retirements(scenario, proposal)
    + last_lifetimes(scenario, proposal)
    + added_updates(scenario)
    + parent_holds(scenario, proposal)
}

fn changed_retirements(scenario: Scenario, proposal: Timetable) -> List<Text> {
  lines = List.filled_by(scenario.addresses.size, address => {
    wanted = try scenario.timetable.retired_at[address]
    retirement_caution(scenario.addresses[address], proposal.retired_at[address], wanted)
  })

  lines.filter_map(line => line)
}

fn last_lifetimes(scenario: Scenario, proposal: Timetable) -> List<Text> {
  lines: List<Text?> = List.filled_by(scenario.records.size, record => {
    history = scenario.timetable.histories[record]
    (proposed, wanted) = (proposal.histories[record].latest.lifetime, history.latest.lifetime)
    if proposed != wanted {
      lifetime_caution(scenario.records[record], proposed, wanted)
    } else if is_left_unrestored(scenario, record) {
      unrestored_caution(scenario.records[record], proposed, history.first().lifetime)
    } else {
      none
    }
  })

  lines.filter_map(line => line)
}

fn added_updates(scenario: Scenario) -> List<Text> {
  parent = scenario.timetable.parent else return []
  var lines = List<Text>()
  for record, held in parent.histories {
    left_with = held?.latest.address else continue
    if left_with != scenario.timetable.histories[record].latest.address {
      (address, name) = (scenario.addresses[left_with], scenario.records[record].label())
      lines.push("Your timetable leaves the parent with {address} for {name}.")
    }
  }

  lines
}

// Points out each address that's retired at the first multiple of `round_to` after a parent's copy
// can last expire.
fn parent_holds(scenario: Scenario, proposal: Timetable) -> List<Text> {
  parent = proposal.parent else return []
  spread = scenario.parent_spread(parent)
  var held_until = Map<AddressId, Int>()
  for sent in parent.held() {
    for period in sent.past {
      (address, gone_at) = (period.answer.address, spread.last_expiry(period) + 1)
      edit latest = held_until.get_or_insert(address, gone_at)
      latest = max(latest, gone_at)
    }
  }

  var lines = List<Text>()
  for address, name in scenario.addresses {
    at = held_until.get(address) else continue
    if proposal.retired_at[address] == at.round_up(scenario.round_to) {
      lines.push("The parent's copy holds {name} until {span.format(at)}.")
    }
  }

  lines
}

fn retirement_caution(name: Addr, proposed: Int?, wanted: Int) -> Text? {
  claim (result is none) == (proposed == wanted)

  at = proposed else return "Don't retire {name}, since a record ends up at it."
  if at > wanted {
    "Keep {name} for {span.format(at - wanted)} longer than you timetabled."
  } else if at < wanted {
    "{name} goes {span.format(wanted - at)} sooner than you timetabled. It's safe to keep it longer."
  } else {
    none
  }
}

fn lifetime_caution(record: Record, proposed: Seconds, wanted: Seconds) -> Text {
  "{record.label()} ends with a lifetime of {span.format(proposed)}, "
    + "not the {span.format(wanted)} that you timetabled."
}

fn unrestored_caution(record: Record, last: Seconds, first: Seconds) -> Text {
  "Your timetable leaves {record.label()} with a lifetime of {span.format(last)}, "
    + "and doesn't restore {span.format(first)}."
}
