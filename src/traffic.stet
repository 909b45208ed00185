// The seeded lookups. They depend on the scenario's traffic and not on its timetable, so timetables
// are compared on the very same lookups.
import random
import ./ledger { Due, Question }
import ./scenario { Count, Group, Scenario }

// Each use of the seed has its own stream, so that drawing more from one doesn't shift the others.
pub type Stream = lookups | first_copies | server_choices | retry_times

pub fn Stream.rng(self, seed: Int) -> random.Rng { random.stream(seed, Int(self)) }

// Returns the wait for the next of some events that occur at random, in units of their mean gap.
pub fn random_gap(edit rng: random.Rng) -> F64 { -(1.0 - rng.float()).ln() }

pub fn lookups_per_second(group: Group) -> F64 {
  F64(group.resolvers) * group.lookups_per_hour / 3600.0
}

// A weighted choice among positions.
type Weights { running_totals: List<F64>, total: F64 }

fn Weights.new(weights: [F64]) -> Weights {
  var running_totals = List<F64>(), total = 0.0
  for weight in weights {
    total += weight
    running_totals.push(total)
  }

  Weights { running_totals, total }
}

fn Weights.pick(self, edit rng: random.Rng) -> Size {
  point = rng.float() * @total
  @running_totals.partition_point(total => total <= point)
}

// All the groups' lookups are one stream, so that none is always first to a busy server.
pub type Traffic {
  rng: random.Rng,
  groups: Weights,
  records: Weights,
  group_sizes: List<Count>,
  end: Int,

  // The time of the next lookup. It has two parts so that small gaps aren't lost in a long run.
  second: Int = 0,
  fraction: F64 = 0.0,
}

pub fn Traffic.new(scenario: Scenario, end: Int) -> Traffic {
  var traffic = Traffic {
    rng: Stream.lookups.rng(scenario.seed),
    groups: Weights(scenario.groups.map(lookups_per_second)),
    records: Weights(scenario.records.map(record => F64(record.share))),
    group_sizes: scenario.groups.map(group => group.resolvers),
    end,
  }

  traffic.advance()
  traffic
}

// Returns when the next lookup starts, or none if there are no more.
pub fn Traffic.next_due(self) -> Due? {
  if @second < @end { Due { second: @second, fraction: @fraction } } else { none }
}

pub fn Traffic.next_question(edit self) -> Question {
  require @next_due() is not none

  group = @groups.pick(edit @rng)
  resolver = @rng.below(@group_sizes[group])
  record = @records.pick(edit @rng)
  @advance()
  Question { group, resolver, record }
}

// Returns the next lookup and the traffic after it, for claims, which can't call a method that
// edits.
fn Traffic.split_first(self) -> (Question, Traffic)? {
  if @next_due() is none { return none }

  var rest = copy self
  question = rest.next_question()
  (question, rest)
}

pub spec data Progress { asked: List<Question>, rest: Traffic }

// Returns the first `count` lookups and the traffic after them, or none if there aren't that many.
pub spec fn Traffic.after(self, count: Int) -> Progress? {
  if count <= 0 { return Progress { asked: [], rest: self } }

  before = try @after(count - 1)
  (question, rest) = try before.rest.split_first()
  Progress { asked: before.asked + [question], rest }
}

pub spec fn Traffic.has_exactly(self, count: Int) -> Bool {
  count >= 0 and @after(count) is some(progress) and progress.rest.next_due() is none
}

pub proof fn has_one_size(traffic: Traffic) {
  claim every one: Int {
    every other: Int {
      if traffic.has_exactly(one) and traffic.has_exactly(other) { one == other }
    }
  } by {
    if one < other and traffic.has_exactly(one) {
      nothing_follows_the_last_lookup(traffic, one, other)
    }
  }
}

proof fn nothing_follows_the_last_lookup(traffic: Traffic, count: Int, more: Int) {
  require traffic.has_exactly(count), more > count
  decreases more - count

  claim traffic.after(more) is none

  if more > count + 1 { nothing_follows_the_last_lookup(traffic, count, more - 1) }
}

fn Traffic.advance(edit self) {
  ahead = @fraction + random_gap(edit @rng) / @groups.total
  if ahead < F64(@end - @second) {
    @second += ahead.floor().to_int() else panic("it's before the end")
    @fraction = ahead - ahead.floor()
  } else {
    @second = @end  // With no traffic at all, the gap isn't finite, and so it ends up here.
  }
}
