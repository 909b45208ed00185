// Judges each of the registry's own retirements, and words the verdict.
import addr { Addr }
import ./cache { AddressId }
import ./safety { can_retire, is_always_needed, is_earliest, safe_from }
import ./scenario { Scenario }
import ./span

// `earliest` is the first second in which the address can be retired.
type Verdict =
  | rightly_kept
  | never_retired(earliest: Int)
  | still_needed
  | left_with_parent
  | retired_but_left_with_parent
  | too_early(earliest: Int, early_by: Int)
  | safe(spare: Int)

pub fn list(scenario: Scenario) -> List<Text> {
  // Each address's verdict is there under its own name, and there's nothing else.
  claim every address, name in scenario.addresses {
    if judge(scenario)[address].line(name) is some(line) { result.has(line) }
  }

  claim every line in result {
    any address, name in scenario.addresses { judge(scenario)[address].line(name) == line }
  }

  var lines = List<Text>()
  for address, verdict in judge(scenario) {
    if verdict.line(scenario.addresses[address]) is some(line) { lines.push(line) }
  }

  lines
}

// Judges the registry's own plan for each address by the worst case, whatever the seed turned up.
fn judge(scenario: Scenario) -> List<Verdict> {
  spec histories = scenario.timetable.histories
  spec parent = scenario.timetable.parent
  claim result.size == scenario.addresses.size
  claim every address, verdict in result { verdict.is_right(scenario, address) }
  claim every address, verdict in result {
    if verdict is :safe(_) {
      scenario.timetable.retired_at[address] is some(at)
        and can_retire(scenario, histories, parent, address, at)
    }
  }

  timetable = scenario.timetable
  earliest = safe_from(scenario, timetable.histories, timetable.parent)
  in_use = Set.of(timetable.histories.map(history => history.latest.address))
  List.filled_by(earliest.size, address => {
    Verdict(timetable.retired_at[address], earliest[address], in_use.has(address))
  })
}

// `is_in_use` says whether a record ends up at the address.
fn Verdict.new(planned: Int?, earliest: Int?, is_in_use: Bool) -> Verdict {
  match (planned, earliest) {
    (none, none) => if is_in_use { :rightly_kept } else { :left_with_parent }
    (none, some(safe)) => :never_retired(safe)
    (some(_), none) => if is_in_use { :still_needed } else { :retired_but_left_with_parent }
    (some(at), some(safe)) => if at < safe { :too_early(safe, safe - at) } else { :safe(at - safe) }
  }
}

// Whether it's right to the second.
spec fn Verdict.is_right(self, scenario: Scenario, address: AddressId) -> Bool {
  (histories, parent) = (scenario.timetable.histories, scenario.timetable.parent)
  planned = scenario.timetable.retired_at.get(address) else return false
  is_needed = is_always_needed(scenario, histories, parent, address)
  is_ours = any history in histories { history.latest.address == address }
  is_the_parents = parent is some(zone)
    and any held in zone.histories { held is some(sent) and sent.latest.address == address }
  match self {
    :rightly_kept => planned is none and is_needed and is_ours
    :still_needed => planned is not none and is_needed and is_ours
    :left_with_parent => planned is none and is_needed and is_the_parents and not is_ours
    :retired_but_left_with_parent =>
      planned is not none and is_needed and is_the_parents and not is_ours
    :never_retired(earliest) =>
      planned is none and is_earliest(scenario, histories, parent, address, earliest)
    :too_early(earliest, early_by) => planned is some(at)
      and early_by == earliest - at > 0
      and is_earliest(scenario, histories, parent, address, earliest)
    :safe(spare) => planned is some(at)
      and spare >= 0
      and is_earliest(scenario, histories, parent, address, at - spare)
  }
}

// Returns none for an address that's rightly left in service.
fn Verdict.line(self, name: Addr) -> Text? {
  claim (result is some(line) and line.ends_with(" to spare.")) == (self is :safe(_))
  claim if self is :still_needed | :retired_but_left_with_parent | :too_early(_, _) {
    result is some(line) and line.starts_with("UNSAFE: ")
  }

  match self {
    :rightly_kept => none
    :never_retired(earliest) => "{name} is never retired. It could go at {span.format(earliest)}."
    :still_needed => "UNSAFE: {name} is retired, but a record ends up at it."
    :left_with_parent => "{name} is never retired, and the parent is left with it."
    :retired_but_left_with_parent => "UNSAFE: {name} is retired, but the parent is left with it."
    :too_early(earliest, early_by) =>
      "UNSAFE: {name} is retired {span.format(early_by)} too early. "
        + "It's safe from {span.format(earliest)}."
    :safe(spare) => "{name} is retired safely, with {span.format(spare)} to spare."
  }
}
