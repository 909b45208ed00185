// Steps a timetable through its lookups, expiries and retries.
import random
import ./cache { AddressId, CachedCopy }
import ./caches { Caches }
import ./ledger { Due, Ledger, Lookup, Outcome, Question, Totals }
import ./load { ServerLoad, Timeline }
import ./safety { from_parent, is_safe }
import ./scenario { Scenario, Timetable }
import ./traffic { Stream, Traffic, has_one_size }

pub data GroupResults { lookups: Int = 0, queries: Int = 0, failed: Int = 0 }

// What was seen along the way. `sent_to_retired` counts attempts, even if a retry then succeeded.
pub data Observations {
  timeline: Timeline,
  servers: List<ServerLoad>,
  groups: List<GroupResults>,
  sent_to_retired: Int = 0,
  parent_queries: Int = 0,  // These aren't our load, so they're counted nowhere else.
}

pub data Results { totals: Totals, seen: Observations }

pub fn Results.dropped(self) -> Int { @seen.servers.sum(server => server.dropped) }

// Lookups start during `duration`, and those that are being retried then are followed to their end.
pub fn rehearse(scenario: Scenario, timetable: Timetable, duration: Int) -> Results {
  // Each lookup ends exactly once.
  claim result.totals.started
    == result.totals.answered + result.totals.failed_at_retired + result.totals.failed_without_reply

  // Those are all of the traffic's lookups and no others, whatever the timetable.
  claim Traffic(scenario, duration).has_exactly(result.totals.started)

  // If the retirements are safe, no visitor is sent to a retired address, even for one attempt.
  claim if can_do_no_harm(scenario, timetable) {
    result.seen.sent_to_retired == 0 and result.totals.failed_at_retired == 0
  }

  var world = World(scenario, timetable, duration)
  var traffic = Traffic(scenario, duration), ledger = Ledger()
  loop {
    invariant ledger.in_hand() == 0
    invariant every question: Question { ledger.in_hand_for(question) == 0 }
    invariant Traffic(scenario, duration).after(ledger.totals.started) is some(progress)
      and identical(progress.rest, traffic)
      and progress.asked == ledger.started
    invariant if can_do_no_harm(scenario, timetable) {
      world.is_unharmed() and ledger.totals.failed_at_retired == 0
    }

    spec before = world.caches
    arrival = traffic.next_due()
    (lookup, now) = if ledger.next_due() is some(due)
        and not (arrival is some(next) and next.is_before(due)) {
      (ledger.resume(), due.second)
    } else if arrival is some(due) {
      question = traffic.next_question()
      world.seen.groups[question.group].lookups += 1
      (ledger.start(question), due.second)
    } else {
      // This is the rule for each resolver and record, and not just a proof step: none of the
      // traffic's lookups was lost, ended twice, or came back from a retry as someone else's.
      prove Traffic(scenario, duration).after(ledger.totals.started) is some(progress)
        and every question: Question {
          ledger.ended.count_of(question) == progress.asked.count_of(question)
        }

      return Results { totals: ledger.totals, seen: world.seen }
    }

    spec asked = lookup.question
    world.carry_on(lookup, now, edit ledger)

    // This is the rule that nothing affects a copy once it's handed out, and not just a proof step.
    prove world.keeps_copies(before, asked, now)
  }
}

pub proof fn all_timetables_face_as_many_lookups(
  scenario: Scenario,
  one: Timetable,
  other: Timetable,
  duration: Int,
) {
  claim if rehearse(scenario, one, duration) returns first
      and rehearse(scenario, other, duration) returns second {
    first.totals.started == second.totals.started
  }

  has_one_size(Traffic(scenario, duration))
}

// The caches are filled from the scenario's own timetable, so this one has to start the same way.
pub spec fn can_do_no_harm(scenario: Scenario, timetable: Timetable) -> Bool {
  opaque

  is_safe(scenario, timetable) and every record, history in scenario.timetable.histories {
    timetable.histories.get(record) is some(rehearsed)
      and rehearsed.answer_at(-1) == history.answer_at(-1)
      and every group in scenario.groups {
        from_parent(timetable, group, record, -1)
          == from_parent(scenario.timetable, group, record, -1)
      }
  }
}

// The resolvers and the servers.
type World {
  scenario: read Scenario,
  timetable: read Timetable,
  caches: Caches,
  server_choices: random.Rng,
  retry_times: random.Rng,
  seen: Observations,
}

fn World.new(scenario: Scenario, timetable: Timetable, duration: Int) -> World {
  claim identical(result.scenario, scenario) and identical(result.timetable, timetable)
  claim if can_do_no_harm(scenario, timetable) { result.is_unharmed() }

  World {
    scenario,
    timetable,
    caches: Caches(scenario),
    server_choices: Stream.server_choices.rng(scenario.seed),
    retry_times: Stream.retry_times.rng(scenario.seed),
    seen: Observations {
      timeline: Timeline(duration),
      servers: List.filled(scenario.servers.size, ServerLoad()),
      groups: List.filled(scenario.groups.size, GroupResults {}),
    },
  }
}

// Whether `cached` is what the parent, or else one of the servers, gives in answer to this question
// at `now`.
spec fn World.hands_out(self, question: Question, now: Int, cached: CachedCopy) -> Bool {
  @scenario.groups.get(question.group) is some(group)
    and if from_parent(@timetable, group, question.record, now) is some(answer) {
      cached == CachedCopy(answer, group.habits, now)
    } else {
      @timetable.histories.get(question.record) is some(history)
        and any server in @scenario.servers {
          cached == CachedCopy(history.served_at(now, server.update_delay), group.habits, now)
        }
    }
}

// Whether an attempt at `now` has left the copies as they were handed out. The resolver that was
// asked may renew its copy once that's stale. It may only give up a fresh one if it has the habit
// of forgetting a dead address, and the address is retired.
spec fn World.keeps_copies(self, before: Caches, asked: Question, now: Int) -> Bool {
  every question: Question {
    (was, held) = (before.held(question), @caches.held(question))
    is_stale = not (was is some(cached) and now < cached.stale_at)
    is_dead = was is some(cached)
      and @timetable.retired_at.get(cached.address) is some(some(at))
      and at <= now
    forgets =
      @scenario.groups.get(question.group) is some(group) and group.retries.forgets_dead_address
    held == was
      or (question == asked and match held {
        some(renewed) => is_stale and @hands_out(question, now, renewed)
        none => forgets and (is_stale or is_dead)
      })
  }
}

// The address of the resolver's copy, if that's still fresh.
spec fn World.fresh_address(self, question: Question, now: Int) -> AddressId? {
  cached = try @caches.held(question)
  if now < cached.stale_at { cached.address } else { none }
}

spec fn is_in_service(timetable: Timetable, address: AddressId, now: Int) -> Bool {
  not (timetable.retired_at.get(address) is some(some(at)) and at <= now)
}

spec fn expires_in_time(timetable: Timetable, cached: CachedCopy) -> Bool {
  if timetable.retired_at.get(cached.address) is some(some(at)) {
    cached.stale_at < at and cached.expires_at < at
  } else {
    true
  }
}

// Whether nobody has been sent to a retired address, and no copy that's held could send them.
spec fn World.is_unharmed(self) -> Bool {
  @seen.sent_to_retired == 0 and every question: Question {
    if @caches.held(question) is some(cached) { expires_in_time(@timetable, cached) }
  }
}

spec fn World.is_safe(self) -> Bool { can_do_no_harm(@scenario, @timetable) and @is_unharmed() }

// Makes one attempt, and then either ends the lookup or puts it off for a retry.
fn World.carry_on(edit self, take lookup: Lookup, now: Int, edit ledger: Ledger) {
  claim ledger.has_in_hand(old ledger, (old lookup).question, -1)
  claim @keeps_copies(old @caches, (old lookup).question, now)
  claim if (old self).is_safe() {
    @is_safe() and ledger.totals.failed_at_retired == old ledger.totals.failed_at_retired
  }

  // With a fresh copy, no server is asked, and that copy's address decides how the attempt goes.
  claim if (old self).fresh_address((old lookup).question, now) is some(address) {
    identical(@seen.servers, old @seen.servers)
      and (ledger.totals.answered > old ledger.totals.answered)
        == is_in_service(@timetable, address, now)
  }

  outcome = @attempt(lookup.question, now)
  if outcome is :failed(_) {
    retries = @scenario.groups[lookup.question.group].retries
    if lookup.retries < retries.limit {
      // Any fixed place in its second would make a retry always or never beat a server's limit.
      due = Due { second: now + retries.delay, fraction: @retry_times.float() }
      return ledger.put_off(lookup, due)
    }

    @seen.timeline.count_failure(now)
    @seen.groups[lookup.question.group].failed += 1
  }

  ledger.end(lookup, outcome)
}

fn World.attempt(edit self, question: Question, now: Int) -> Outcome {
  claim @keeps_copies(old @caches, question, now)
  claim if (old self).is_safe() { @is_safe() and result != :failed(:retired_address) }
  claim if (old self).fresh_address(question, now) is some(address) {
    identical(@seen.servers, old @seen.servers)
      and result
        == if is_in_service(@timetable, address, now) {
          :answered
        } else {
          :failed(:retired_address)
        }
  }

  address = @resolve(question, now) else return :failed(:no_reply)
  if not @timetable.is_retired(address, now) { return :answered }

  @seen.sent_to_retired += 1
  if @scenario.groups[question.group].retries.forgets_dead_address { @caches.put(question, none) }
  :failed(:retired_address)
}

// Returns the address that the resolver gives its visitor, or none if it has nothing to give.
fn World.resolve(edit self, question: Question, now: Int) -> AddressId? {
  claim @keeps_copies(old @caches, question, now)
  claim if (old self).is_safe() { @is_safe() }
  claim if (old self).is_safe()
      and result is some(address)
      and @timetable.retired_at.get(address) is some(some(at)) {
    now < at
  }

  // A fresh copy is used without asking again, whatever has been published since.
  claim if (old self).fresh_address(question, now) is some(address) {
    result == address and identical(self, old self)
  }

  held = @caches.get(question)
  if held is some(cached) and cached.is_fresh(now) { return cached.address }

  if @query(question, now) is some(fetched) {
    @caches.put(question, fetched)
    return fetched.address
  }

  if held is some(cached) and cached.is_usable(now) { cached.address } else { none }
}

// Asks the parent, or else a server that's chosen at random. Returns none if that drops the query.
fn World.query(edit self, question: Question, now: Int) -> CachedCopy? {
  claim if result is some(cached) { @hands_out(question, now, cached) }
  claim if result is some(cached) and can_do_no_harm(@scenario, @timetable) {
    now <= cached.stale_at and expires_in_time(@timetable, cached)
  }

  // The parent answers every query, and none of them counts as our load.
  claim if from_parent(@timetable, @scenario.groups[question.group], question.record, now)
      is not none {
    result is not none
      and identical(@seen, Observations { ..old @seen, parent_queries: @seen.parent_queries })
  }

  group = @scenario.groups[question.group]
  if @timetable.parent_answer(group, question.record, now) is some(answer) {
    @seen.parent_queries += 1
    return CachedCopy(answer, group.habits, now)
  }

  @seen.timeline.count_query(now)
  @seen.groups[question.group].queries += 1

  chosen = @server_choices.below(@scenario.servers.size)
  server = @scenario.servers[chosen]
  if not @seen.servers[chosen].admit(now, server.capacity) { return none }

  answer = @timetable.histories[question.record].served_at(now, server.update_delay)
  CachedCopy(answer, group.habits, now)
}
