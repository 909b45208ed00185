// Rehearses the registry's timetable beside several safe drafts, and chooses the one to propose.
import parallel
import ./load { Timeline }
import ./proposal { Lifetimes, keeps_the_rules }
import ./rehearsal { Results, rehearse }
import ./scenario { Scenario, Timetable }

pub data Candidate { lifetimes: Lifetimes, timetable: Timetable, results: Results }

pub data Study {
  duration: Int,
  is_cut_short: Bool,  // The scenario's own duration ends before everything has settled.
  timetabled: Results,
  candidates: List<Candidate>,
  chosen: Size,
}

// It reads no clock and draws only on the seed, so the same scenario gives the same study.
pub fn Study.new(scenario: Scenario) -> Study uses nothing {
  claim result.timetabled == rehearse(scenario, scenario.timetable, result.duration)

  // Each candidate is the draft that it's named for, with that draft's own results.
  claim every candidate in result.candidates {
    candidate.timetable == proposal.draft(scenario, candidate.lifetimes)
      and candidate.results == rehearse(scenario, candidate.timetable, result.duration)
  }

  // No draft is left out.
  claim every lifetimes: Lifetimes {
    if is_on_offer(scenario, lifetimes) {
      any candidate in result.candidates {
        candidate.timetable == proposal.draft(scenario, lifetimes)
      }
    }
  }

  // The proposal is the best of them.
  spec proposed = result.proposal()
  claim every other in result.candidates {
    is_as_good(proposed.score(scenario), other.score(scenario), scenario.tolerated_failures)
  }

  claim keeps_the_rules(scenario, proposed.timetable)
  claim every candidate in result.candidates { keeps_the_rules(scenario, candidate.timetable) }

  drafts = distinct_drafts(scenario)
  timetables = [scenario.timetable] + drafts.map(((_, timetable)) => timetable)
  settled = settled_at(scenario, timetables)
  duration = scenario.duration else default_duration(settled)
  results = parallel.map(timetables, timetable => rehearse(scenario, timetable, duration))

  var candidates = List<Candidate>()
  for index, (lifetimes, timetable) in drafts {
    candidate = Candidate { lifetimes, timetable, results: results[index + 1] }
    if candidate.results.seen.sent_to_retired > 0 { panic("a draft's retirements are safe") }
    candidates.push(candidate)
  }

  Study {
    duration,
    is_cut_short: duration < settled,
    timetabled: results[0],
    chosen: choose(candidates.map(each => each.score(scenario)), scenario.tolerated_failures),
    candidates,
  }
}

pub fn Study.proposal(self) -> read Candidate {
  claim @candidates.get(@chosen) == result  // That's the row which the comparison stars.

  @candidates[@chosen]
}

// This holds for any seed and duration, and doesn't rest on the check in `Study.new`.
pub proof fn no_rehearsed_draft_reaches_a_retired_address(
  scenario: Scenario,
  lifetimes: Lifetimes,
  duration: Int,
) {
  claim if proposal.draft(scenario, lifetimes) returns timetable
      and rehearse(scenario, timetable, duration) returns results {
    results.seen.sent_to_retired == 0 and results.totals.failed_at_retired == 0
  }
}

spec fn is_on_offer(scenario: Scenario, lifetimes: Lifetimes) -> Bool {
  if lifetimes is :shortened_to(short) { scenario.lifetimes_to_try.has(short) } else { true }
}

// Leaves out any draft that comes to the same as an earlier, gentler one.
fn distinct_drafts(scenario: Scenario) -> List<(Lifetimes, Timetable)> {
  claim every (_, timetable) in result { keeps_the_rules(scenario, timetable) }
  claim every (lifetimes, timetable) in result { timetable == proposal.draft(scenario, lifetimes) }
  claim every lifetimes: Lifetimes {
    if is_on_offer(scenario, lifetimes) {
      any (_, timetable) in result { timetable == proposal.draft(scenario, lifetimes) }
    }
  }

  var choices: List<Lifetimes> = [:unshortened, :as_timetabled]
  choices += scenario.lifetimes_to_try.sorted().reversed().map(short => :shortened_to(short))

  prove every lifetimes: Lifetimes {
    if is_on_offer(scenario, lifetimes) { choices.has(lifetimes) }
  }

  var drafts = List<(Lifetimes, Timetable)>()
  for done, lifetimes in choices {
    invariant every choice in choices[..done] {
      any (_, timetable) in drafts { timetable == proposal.draft(scenario, choice) }
    }

    timetable = proposal.draft(scenario, lifetimes)
    if not drafts.any(((_, earlier)) => earlier == timetable) {
      drafts.push((lifetimes, timetable))
    }
  }

  drafts
}

// Returns the first second by which, in all of these timetables, every retirement has happened and
// every copy of a replaced answer has expired, the parent's included.
fn settled_at(scenario: Scenario, timetables: [Timetable]) -> Int {
  spread = scenario.spread()
  var last_event = -1
  for timetable in timetables {
    for at in timetable.retired_at.filter_map(each => each) { last_event = max(last_event, at) }
    for history in timetable.histories {
      for period in history.past { last_event = max(last_event, spread.last_expiry(period)) }
    }

    parent = timetable.parent else continue
    parent_spread = scenario.parent_spread(parent)
    for sent in parent.held() {
      for period in sent.past {
        last_event = max(last_event, parent_spread.last_expiry(period))
      }
    }
  }

  last_event + 1
}

// Runs on for a while, to show the load once things have settled, and fills the charts' last
// column.
fn default_duration(settled: Int) -> Int {
  least = max(settled + settled / 10, 3600)
  least.round_up(Timeline(least).column_seconds)
}

// `delay` adds up how long each address outstays the retirement that's timetabled for it. One that
// has none is wanted gone as soon as possible, so all of its time counts.
data Score { failed: Int, delay: Int, queries: Int }

spec fn total_delay(proposed: [Int?], wanted: [Int?]) -> Int {
  range_list(0, proposed.size).sum(address => {
    due = if wanted.get(address) is some(some(at)) { at } else { 0 }
    if proposed[address] is some(at) and at > due { at - due } else { 0 }
  })
}

fn Candidate.score(self, scenario: Scenario) -> Score {
  claim result.failed == @results.totals.failed_at_retired + @results.totals.failed_without_reply
  claim result.delay == total_delay(@timetable.retired_at, scenario.timetable.retired_at)
  spec timeline = @results.seen.timeline
  claim result.queries
    == timeline.columns.sum(column => column.load.queries) + timeline.after_end.load.queries

  var delay = 0
  for address, retired_at in @timetable.retired_at {
    proposed = retired_at else continue
    wanted = scenario.timetable.retired_at[address] else 0
    delay += max(proposed - wanted, 0)
  }

  Score { failed: @results.totals.failed(), delay, queries: @results.seen.timeline.queries() }
}

// Failures beyond what's tolerated count first, then delay, and then queries.
spec fn is_as_good(score: Score, other: Score, tolerated_failures: Int) -> Bool {
  worst_allowed = max(score.failed, tolerated_failures)
  score.failed <= max(other.failed, tolerated_failures)
    and (other.failed > worst_allowed
      or (score.delay, score.queries) <= (other.delay, other.queries))
}

fn choose(scores: [Score], tolerated_failures: Size) -> Size {
  require not scores.is_empty()

  // Visitors are never given up for a quicker move, beyond what the registry tolerates.
  claim result < scores.size
  claim every other in scores {
    scores[result].failed <= max(other.failed, tolerated_failures)
  }

  // Of those that do as well by visitors, it's the most punctual, and then the lightest.
  claim every other in scores {
    if other.failed <= max(scores[result].failed, tolerated_failures) {
      (scores[result].delay, scores[result].queries) <= (other.delay, other.queries)
    }
  }

  scores.find_min_by(score => (max(score.failed, tolerated_failures), score.delay, score.queries))
    else panic("there's a score")
}
