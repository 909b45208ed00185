fn question(resolver: Size) -> Question { Question { group: 0, resolver, record: 0 } }

test "each outcome is counted under its own heading" {
  var ledger = Ledger()
  outcomes: List<Outcome> = [:answered, :failed(:no_reply), :answered, :failed(:retired_address)]
  for outcome in outcomes {
    lookup = ledger.start(question(0))
    ledger.end(lookup, outcome)
  }

  expect ledger.totals
    == Totals { started: 4, answered: 2, failed_at_retired: 1, failed_without_reply: 1 }
}

test "retries come back once each, in order of their second and then their fraction" (
  dues: List<u8>,
) {
  var ledger = Ledger()
  for resolver, due in dues {
    lookup = ledger.start(question(resolver))
    ledger.put_off(lookup, Due { second: due % 4, fraction: F64(resolver) / F64(dues.size) })
  }

  var resumed = List<(Int, Int, Int)>()
  while ledger.next_due() is some(due) {
    lookup = ledger.resume()
    resumed.push((due.second, lookup.question.resolver, lookup.retries))
    ledger.end(lookup, :answered)
  }

  expect resumed == List.filled_by(dues.size, index => (Int(dues[index] % 4), index, 1)).sorted()
  expect ledger.totals == Totals { started: dues.size, answered: dues.size, retries: dues.size }
}
