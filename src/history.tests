const first = Answer { address: 0, lifetime: 100 }

test "a change reaches a server after that server's delay" {
  history = History(first, [Change { at: 50, update: :move(1) }])
  expect history.served_at(-1000, 0) == first
  expect history.served_at(49, 0).address == 0 and history.served_at(50, 0).address == 1
  expect history.served_at(56, 7).address == 0 and history.served_at(57, 7).address == 1
}

test "changes in the same second take effect together" {
  history = History(first, [
    Change { at: 50, update: :move(1) },
    Change { at: 50, update: :set_lifetime(5) },
  ])
  expect history.past == [Period { answer: first, until: 50 }]
  expect history.latest == Answer { address: 1, lifetime: 5 }
}

type Second = Int where 0 <= it <= 6

test "a history agrees with replaying its changes a second at a time" (edits: [(Second, Edit)]) {
  history = History(first, edits.map(((at, update)) => Change { at, update }))
  var expected = first
  for now in -1..=7 {
    for (at, update) in edits {
      if at != now { continue }
      match update {
        :move(address) => expected.address = address
        :set_lifetime(lifetime) => expected.lifetime = lifetime
      }
    }

    expect history.answer_at(now) == expected
    expect History(history.first(), history.changes()).answer_at(now) == expected
  }
}
