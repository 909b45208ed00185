// Compares whole reports with those in golden/, which has a folder for each subject. A scenario
// there is NAME.json, and its report is NAME.txt.
//
// The registry supplied these reports, so they aren't to be saved again from the program's own. The
// one exception is traffic/two_moves.txt. After a deliberate change, save that from the built
// program, and read the diff.
import ./report
import ./scenario_file
import ./study { Study }

const golden = embed "golden/"

fn contents(file: Str) -> Text {
  golden.first_where(((name, _)) => name == file)?.1.utf8_lossy() else panic("it's embedded")
}

// Returns the path of each scenario in a folder, without its extension.
fn cases_in(folder: Str) -> List<Str> {
  cases = golden
    .filter_map(((name, _)) => name.strip_suffix(".json"))
    .filter(name => name.starts_with("{folder}/"))
  expect not cases.is_empty()
  cases
}

fn check_report(case: Str) {
  scenario = scenario_file.parse(contents("{case}.json"))
  (printed, expected) = (report.write(scenario, Study(scenario)), contents("{case}.txt"))
  expect printed.split('\n').list() == expected.split('\n').list()
}

test "a whole report has the seed's own counts, and charts them" {
  check_report(each(cases_in("traffic")))
}

test "a whole report judges our retirements, and says how the proposal's differ" {
  check_report(each(cases_in("retirements")))
}

test "a whole report drops our preparation from both of a name's records" {
  check_report(each(cases_in("preparation_dropped")))
}

test "a whole report says when the proposal keeps preparation that we never restore" {
  check_report(each(cases_in("preparation_kept")))
}

test "a whole report keeps a lifetime that isn't preparation" {
  check_report(each(cases_in("lasting_lifetime")))
}

test "a whole report waits for the parent's copies, and adds the updates that it lacks" {
  check_report(each(cases_in("parent")))
}

test "a whole report proposes round times" { check_report(each(cases_in("round_times"))) }
