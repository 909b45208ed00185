// Reads the proposal back from the report, and gives it to the program as a timetable.
import ./report
import ./samples { Sample, move, retire, set_lifetime, update_parent }
import ./scenario { Scenario }
import ./small_worlds { SmallWorld }
import ./span { Span }
import ./study { Study }
import ./verdicts

// Turns the proposal, as it's printed, back into the lines of a timetable.
fn printed_proposal(printed: Str) -> List<Text> {
  (_, some(section)) = printed.cut_text("\nProposal\n") else panic("there's a proposal")
  var timetable = List<Text>()
  for line in section.lines() {
    words = line.words().list()
    at = Span.read(words.first() else continue)?.seconds else continue
    match words[1..] {
      ["move", name, _, "to", address] => timetable.push(move(at, address, name))
      ["update", "the", "parent's", name, type, "to", _] =>
        timetable.push(update_parent(at, name, type))
      ["retire", address] => timetable.push(retire(at, address))
      [_, "the", "lifetime", "of", name, type, "to", lifetime] => {
        seconds = Span.read(lifetime)?.seconds else panic("that's a lifetime")
        timetable.push(set_lifetime(at, seconds, name, type))
      }
      else => {}  // It's part of a chart.
    }
  }

  timetable
}

// Returns the world's scenario, its report, and the scenario that has the proposal as its
// timetable. Every proposed step comes before the end of this duration, as a file's must.
fn print_and_follow(world: SmallWorld) -> (Scenario, Text, Scenario) {
  sample = world.sample_to_study(duration: 100)
  scenario = sample.scenario()
  printed = report.write(scenario, Study(scenario))
  (scenario, printed, Sample { ..sample, timetable: printed_proposal(printed) }.scenario())
}

test "the printed proposal is safe to the second when it's given back" (drawn: SmallWorld) {
  world = drawn.named_each_way()
  (scenario, _, followed) = print_and_follow(world)
  study = Study(followed)
  expect study.timetabled == Study(scenario).proposal().results
  expect study.timetabled.seen.sent_to_retired == 0

  // There's nothing to spare but the wait for a round second.
  spares = List.filled_by(world.round_to else 1, seconds => seconds)
  expect verdicts.list(followed).all(line => {
    spares.any(spare => line.ends_with("is retired safely, with {spare}s to spare."))
  })
}

fn is_about_a_retirement(line: Str) -> Bool {
  line.starts_with("Keep ") or line.starts_with("Don't retire ") or line.contains(" sooner ")
}

test "the printed proposal retires each address when we do, or says that it doesn't" (
  drawn: SmallWorld,
) {
  world = drawn.named_each_way()
  (_, printed, followed) = print_and_follow(world)

  var warnings = List<Text>()
  for address, retirement in world.retirements {
    ours = retirement else continue
    name = world.address(address)
    match followed.timetable.retired_at[address] {
      none => warnings.push("Don't retire {name}, since a record ends up at it.")
      some(at) if at > ours =>
        warnings.push("Keep {name} for {span.format(at - ours)} longer than you timetabled.")
      some(at) if at < ours => warnings.push(
        "{name} goes {span.format(ours - at)} sooner than you timetabled. It's safe to keep it longer."
      )
      else => {}
    }
  }

  // They begin the last paragraph, and appear nowhere else.
  last_paragraph = printed.split_text("\n\n").last_items(1)[0].lines()
  expect printed.lines().count(is_about_a_retirement) == warnings.size
  expect last_paragraph.first_items(warnings.size).join("\n") == warnings.join("\n")
}

test "the printed proposal leaves each record with our lifetime, or says that it doesn't" (
  drawn: SmallWorld,
) {
  world = drawn.named_each_way()
  (scenario, printed, followed) = print_and_follow(world)

  var warnings = List<Text>()
  for record, history in scenario.timetable.histories {
    ours = span.format(history.latest.lifetime)
    proposed = span.format(followed.timetable.histories[record].latest.lifetime)
    if proposed == ours { continue }

    warnings.push(
      "{world.label(record)} ends with a lifetime of {proposed}, not the {ours} that you timetabled."
    )
  }

  // They're in the last paragraph, after any lines about retirements and before any about the
  // parent, and appear nowhere else.
  last_paragraph = printed.split_text("\n\n").last_items(1)[0].lines()
  about_retirements = printed.lines().count(is_about_a_retirement)
  about_parent = printed.lines().count(line => {
    line.starts_with("Your timetable leaves the parent ") or line.starts_with("The parent's copy ")
  })

  expect printed.lines().count(line => line.contains(" ends with ")) == warnings.size
  if not warnings.is_empty() {
    expect last_paragraph[about_retirements..last_paragraph.size - about_parent].join("\n")
      == warnings.join("\n")
  }
}
