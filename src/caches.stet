// Every resolver's copies of the records.
import random
import ./cache { Answer, CachedCopy, Habits }
import ./ledger { Question }
import ./safety { from_parent, kept_for }
import ./scenario { Group, Scenario, Timetable }
import ./traffic { Stream, random_gap }

// Each group's list has a row for each resolver, with a slot for each record.
pub type Caches { record_count: Size, groups: List<List<CachedCopy?>> }

// Fills the caches as if the traffic had been running for a long time. Empty ones would begin the
// rehearsal with a surge that has nothing to do with the move.
pub fn Caches.new(scenario: Scenario) -> Caches {
  claim every question: Question {
    if result.held(question) is some(cached) {
      scenario.timetable.histories.get(question.record) is some(history)
        and scenario.groups.get(question.group) is some(group)
        and is_from_before_the_start(
          cached,
          from_parent(scenario.timetable, group, question.record, -1) else history.answer_at(-1),
          group.habits,
        )
    }
  }

  var rng = Stream.first_copies.rng(scenario.seed), groups = List<List<CachedCopy?>>()
  all_shares = F64(scenario.records.sum(record => record.share))
  ours = scenario.timetable.histories.map(history => history.answer_at(-1))
  for done, group in scenario.groups {
    invariant groups.size == done

    answers: [Answer] = if group.asks_parent {
      with_parent_answers(ours, scenario.timetable, group)
    } else {
      ours
    }

    var slots = List<CachedCopy?>()
    slots.reserve(group.resolvers * scenario.records.size)
    for resolver in 0..group.resolvers {
      invariant slots.size == resolver * answers.size
      invariant is_first_filling(slots, answers, group.habits)

      for index, record in scenario.records {
        per_second = group.lookups_per_hour / 3600.0 * F64(record.share) / all_shares
        slots.push(first_copy(answers[index], group.habits, per_second, edit rng))
      }
    }

    groups.push(slots)
  }

  Caches { record_count: scenario.records.size, groups }
}

// Returns what a group was told of each record before the start, given what our servers said.
fn with_parent_answers(ours: [Answer], timetable: Timetable, group: Group) -> List<Answer> {
  List.filled_by(ours.size, record => timetable.parent_answer(group, record, -1) else ours[record])
}

// Whether it's a copy of this answer that was handed out in some second before the start.
pub spec fn is_from_before_the_start(cached: CachedCopy, answer: Answer, habits: Habits) -> Bool {
  cached.address == answer.address
    and cached.expires_at == cached.stale_at + habits.serve_stale
    and cached.expires_at < kept_for(answer.lifetime, habits)
}

spec fn is_first_filling(slots: [CachedCopy?], answers: [Answer], habits: Habits) -> Bool {
  answers.size > 0 and every index, slot in slots {
    if slot is some(cached) {
      is_from_before_the_start(cached, answers[index % answers.size], habits)
    }
  }
}

// A slot goes round a cycle: its copy is fresh for a fixed time, and then it waits for the next
// lookup. This picks a random moment in that cycle.
fn first_copy(
  answer: Answer,
  habits: Habits,
  per_second: F64,
  edit rng: random.Rng,
) -> CachedCopy? {
  claim if result is some(cached) { is_from_before_the_start(cached, answer, habits) }

  if per_second == 0.0 { return none }

  fresh_for = habits.fresh_for(answer.lifetime)
  hits_per_query = F64(fresh_for) * per_second
  if rng.float() < hits_per_query / (hits_per_query + 1.0) {
    return CachedCopy(answer, habits, -rng.between(1, fresh_for))
  }

  waited = random_gap(edit rng) / per_second
  if waited >= F64(habits.serve_stale) { return none }
  lapsed_for = waited.floor().to_int(0, habits.serve_stale) else panic("it's within serve_stale")
  CachedCopy(answer, habits, -(fresh_for + 1 + lapsed_for))
}

// The copy that a resolver has of a record, if there's such a resolver and record.
pub spec fn Caches.held(self, question: Question) -> CachedCopy? {
  slots = try @groups.get(question.group)
  if question.record >= @record_count { return none }
  try slots.get(question.resolver * @record_count + question.record)
}

fn Caches.slot(self, question: Question) -> Size {
  require question.record < @record_count

  question.resolver * @record_count + question.record
}

pub fn Caches.get(self, question: Question) -> CachedCopy? {
  claim result == @held(question)

  @groups[question.group][@slot(question)]
}

pub fn Caches.put(edit self, question: Question, cached: CachedCopy?) {
  // No two resolvers or records share a slot.
  claim every other: Question {
    @held(other) == if other == question { cached } else { (old self).held(other) }
  }

  @groups[question.group][@slot(question)] = cached
}
