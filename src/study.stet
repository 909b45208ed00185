// Rehearses the registry's timetable beside several safe drafts, and chooses the one to propose.
import parallel
import ./load { Timeline }
import ./proposal { Lifetimes }
import ./rehearsal { Results, rehearse }
import ./scenario { Scenario, Timetable }

pub data Candidate { lifetimes: Lifetimes, timetable: Timetable, results: Results }

pub data Study {
  duration: Int,
  is_cut_short: Bool,  // The scenario's own duration ends before everything has settled.
  timetabled: Results,
  candidates: List<Candidate>,
  chosen: Size,
}

pub fn Study.new(scenario: Scenario) -> Study {
  drafts = distinct_drafts(scenario)
  timetables = [scenario.timetable] + drafts.map(((_, timetable)) => timetable)
  settled = settled_at(scenario, timetables)
  duration = scenario.duration else default_duration(settled)
  results = parallel.map(timetables, timetable => rehearse(scenario, timetable, duration))

  var candidates = List<Candidate>()
  for index, (lifetimes, timetable) in drafts {
    candidate = Candidate { lifetimes, timetable, results: results[index + 1] }
    if candidate.results.seen.sent_to_retired > 0 { panic("a draft's retirements are safe") }
    candidates.push(candidate)
  }

  Study {
    duration,
    is_cut_short: duration < settled,
    timetabled: results[0],
    chosen: choose(candidates.map(each => each.score(scenario)), scenario.tolerated_failures),
    candidates,
  }
}

pub fn Study.proposal(self) -> read Candidate { @candidates[@chosen] }

// Leaves out any draft that comes to the same as an earlier, gentler one.
fn distinct_drafts(scenario: Scenario) -> List<(Lifetimes, Timetable)> {
  var choices: List<Lifetimes> = [:unshortened, :as_timetabled]
  for short in reverse scenario.lifetimes_to_try.sorted() { choices.push(:shortened_to(short)) }

  var drafts = List<(Lifetimes, Timetable)>()
  for lifetimes in choices {
    timetable = proposal.draft(scenario, lifetimes)
    if not drafts.any(((_, earlier)) => earlier == timetable) {
      drafts.push((lifetimes, timetable))
    }
  }

  drafts
}

// Returns the first second by which, in all of these timetables, every retirement has happened and
// every copy of a replaced answer has expired.
fn settled_at(scenario: Scenario, timetables: [Timetable]) -> Int {
  spread = scenario.spread()
  var last_event = -1
  for timetable in timetables {
    for at in timetable.retired_at.filter_map(each => each) { last_event = max(last_event, at) }
    for history in timetable.histories {
      for period in history.past { last_event = max(last_event, spread.last_expiry(period)) }
    }
  }

  last_event + 1
}

// Runs on for a while, to show the load once things have settled, and fills the charts' last
// column.
fn default_duration(settled: Int) -> Int {
  least = max(settled + settled / 10, 3600)
  least.round_up(Timeline(least).column_seconds)
}

// `delay` adds up how long each address outstays the retirement that's timetabled for it. One that
// has none is wanted gone as soon as possible, so all of its time counts.
data Score { failed: Int, delay: Int, queries: Int }

spec fn total_delay(proposed: [Int?], wanted: [Int?]) -> Int {
  range_list(0, proposed.size).sum(address => {
    due = if wanted.get(address) is some(some(at)) { at } else { 0 }
    if proposed[address] is some(at) and at > due { at - due } else { 0 }
  })
}

fn Candidate.score(self, scenario: Scenario) -> Score {
  claim result.failed == @results.totals.failed_at_retired + @results.totals.failed_without_reply
  claim result.delay == total_delay(@timetable.retired_at, scenario.timetable.retired_at)
  claim result.queries == @results.seen.timeline.columns.sum(column => column.load.queries)

  var delay = 0
  for address, retired_at in @timetable.retired_at {
    proposed = retired_at else continue
    wanted = scenario.timetable.retired_at[address] else 0
    delay += max(proposed - wanted, 0)
  }

  Score { failed: @results.totals.failed(), delay, queries: @results.seen.timeline.queries() }
}

fn choose(scores: [Score], tolerated_failures: Size) -> Size {
  require not scores.is_empty()

  // Visitors are never given up for a quicker move, beyond what the registry tolerates.
  claim result < scores.size
  claim every other in scores {
    scores[result].failed <= max(other.failed, tolerated_failures)
  }

  // Of those that do as well by visitors, it's the most punctual, and then the lightest.
  claim every other in scores {
    if other.failed <= max(scores[result].failed, tolerated_failures) {
      (scores[result].delay, scores[result].queries) <= (other.delay, other.queries)
    }
  }

  scores.find_min_by(score => (max(score.failed, tolerated_failures), score.delay, score.queries))
    else panic("there's a score")
}
