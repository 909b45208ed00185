// Accounts for every lookup from its start to its end.

pub type Failure = retired_address | no_reply
pub type Outcome = answered | failed(Failure)

// A visitor asks one resolver of a group for one record.
pub data Question { group: Size, resolver: Size, record: Size }

// A lookup that hasn't ended. It can't be copied or dropped, so the only way to be rid of one is to
// hand it to the ledger, which ends it or keeps it for a retry.
pub unique type Lookup { pub readonly question: Question, pub readonly retries: Size } must finish

// When an attempt is made. The fraction only orders the attempts within their second, which decides
// whose queries a busy server drops.
pub data Due { second: Int, fraction: F64 }

pub fn Due.is_before(self, other: Due) -> Bool {
  @second < other.second or (@second == other.second and @fraction < other.fraction)
}

data Retry { due: Due, question: Question, retries: Size }

fn is_sooner(a: Retry, b: Retry) -> Bool { a.due.is_before(b.due) }

pub data Totals {
  started: Int = 0,
  answered: Int = 0,
  failed_at_retired: Int = 0,
  failed_without_reply: Int = 0,
  retries: Int = 0,
}

pub fn Totals.failed(self) -> Int { @failed_at_retired + @failed_without_reply }

pub type Ledger {
  pub readonly totals: Totals = Totals {},
  waiting: Heap<Retry> = Heap(),
  pub readonly started: ProofOnly<List<Question>> = proof_only([]),
  pub readonly ended: ProofOnly<List<Question>> = proof_only([]),
}
  claim @started.size == @totals.started
  claim @ended.size == @totals.answered + @totals.failed_at_retired + @totals.failed_without_reply

pub fn Ledger.new() -> Ledger { Ledger {} }

// The lookups that have started, and have neither ended nor been put off.
pub spec fn Ledger.in_hand(self) -> Int {
  @totals.started
    - @totals.answered
    - @totals.failed_at_retired
    - @totals.failed_without_reply
    - @waiting.size
}

// The same, for one question.
pub spec fn Ledger.in_hand_for(self, question: Question) -> Int {
  @started.count_of(question)
    - @ended.count_of(question)
    - @waiting.items().count(retry => retry.question == question)
}

// Whether the only difference in what's in hand is `change` more lookups with this question.
pub spec fn Ledger.has_in_hand(self, before: Ledger, question: Question, change: Int) -> Bool {
  @in_hand() == before.in_hand() + change and every other: Question {
    @in_hand_for(other) == before.in_hand_for(other) + if other == question { change } else { 0 }
  }
}

pub fn Ledger.start(edit self, question: Question) -> Lookup {
  claim @has_in_hand(old self, question, 1) and result.question == question
  claim @started == old @started + [question]

  @started = proof_only(@started + [question])
  @totals.started += 1
  Lookup { question, retries: 0 }
}

pub fn Ledger.end(edit self, take lookup: Lookup, outcome: Outcome) {
  claim @has_in_hand(old self, (old lookup).question, -1)

  Lookup { question, retries: _ } = take lookup
  @ended = proof_only(@ended + [question])
  match outcome {
    :answered => @totals.answered += 1
    :failed(:retired_address) => @totals.failed_at_retired += 1
    :failed(:no_reply) => @totals.failed_without_reply += 1
  }
}

pub fn Ledger.put_off(edit self, take lookup: Lookup, due: Due) {
  claim @has_in_hand(old self, (old lookup).question, -1)

  Lookup { question, retries } = take lookup
  @waiting.push(Retry { due, question, retries: retries + 1 }, is_sooner)
  @totals.retries += 1
}

// Returns when the next retry is due, or none if no lookup is waiting.
pub fn Ledger.next_due(self) -> Due? { @waiting.peek()?.due }

pub fn Ledger.resume(edit self) -> Lookup {
  claim @has_in_hand(old self, result.question, 1)

  retry = @waiting.pop(is_sooner) else panic("a retry is due")
  Lookup { question: retry.question, retries: retry.retries }
}
