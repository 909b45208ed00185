import ./cache { Answer }
import ./history { Change }

const two_days = Answer { address: 0, lifetime: 172_800 }
const obedient = Spread { delays: [0, 30], habits: [Habits {}] }

fn move_at(at: Int, address: AddressId) -> Change { Change { at, update: :move(address) } }

fn shorten_at(at: Int) -> Change { Change { at, update: :set_lifetime(60) } }

// These tests have three addresses.
fn earliest_retirement(histories: [History], spread: Spread, address: AddressId) -> Int? {
  earliest_retirements(histories, spread, [0, 0, 0])[address]
}

test "an address is kept for the slowest server's delay and one lifetime" {
  histories = [History(two_days, [move_at(1000, 1)])]
  expect earliest_retirement(histories, obedient, 0) == 1000 + 30 + 172_800
  expect earliest_retirement(histories, obedient, 1) is none
}

test "shortening late doesn't recall the long copies" {
  late = [History(two_days, [shorten_at(900), move_at(1000, 1)])]
  expect earliest_retirement(late, obedient, 0) == 900 + 30 + 172_800

  early = [History(two_days, [shorten_at(900), move_at(200_000, 1)])]
  expect earliest_retirement(early, obedient, 0) == 200_000 + 30 + 60
}

test "an address that two records share waits for both" {
  first = History(two_days, [move_at(1000, 1)])
  expect earliest_retirement([first, History(two_days, [])], obedient, 0) is none
  expect earliest_retirement([first, History(two_days, [move_at(5000, 1)])], obedient, 0)
    == 5000 + 30 + 172_800
}

test "an address also waits for whatever else holds it up" {
  histories = [History(two_days, [move_at(1000, 1)])]
  ours = 1000 + 30 + 172_800
  expect earliest_retirements(histories, obedient, [ours - 1, 5, 5]) == [ours, none, 5]
  expect earliest_retirements(histories, obedient, [ours + 1, 0, 0]) == [ours + 1, none, 0]
  expect earliest_retirements(histories, obedient, [none, none, none]) == [none, none, none]
}

test "a move that's undone retires the new address, and not the old one" {
  histories = [History(two_days, [move_at(1000, 1), move_at(2000, 0)])]
  expect earliest_retirement(histories, obedient, 0) is none
  expect earliest_retirement(histories, obedient, 1) == 2000 + 30 + 172_800
}

type Few = Int where 0 <= it <= 6
type Place = Int where 0 <= it <= 2
type SmallEdit = move(Place) | set_lifetime(Few)
data SmallRecord { lifetime: Few, edits: List<(Few, SmallEdit)> }
data SmallHabits { floor: Few, extra: Few, stale: Few }

// Replays the edits that have reached a server, without using History.
fn SmallRecord.answer_at(self, time: Int) -> Answer {
  var answer = Answer { address: 0, lifetime: @lifetime }
  for second in 0..=time {
    for (at, update) in @edits {
      if at != second { continue }
      match update {
        :move(address) => answer.address = address
        :set_lifetime(lifetime) => answer.lifetime = lifetime
      }
    }
  }

  answer
}

fn SmallRecord.history(self) -> History {
  History(Answer { address: 0, lifetime: @lifetime }, @edits.map(((at, update)) => match update {
    :move(address) => move_at(at, address)
    :set_lifetime(lifetime) => Change { at, update: :set_lifetime(lifetime) }
  }))
}

test "the retirement is exactly one second after the last copy that anyone could get" (
  records: [SmallRecord; 2],
  delays: [Few; 2],
  groups: [SmallHabits; 2],
  address: Place,
) {
  horizon = 20  // By then every edit has reached every server.
  var expected: Int? = 0
  for record in records {
    for delay in delays {
      for group in groups {
        for asked_at in -30..=horizon {
          answer = record.answer_at(asked_at - delay)
          if answer.address != address { continue }
          kept = answer.lifetime.clamp(group.floor, group.floor + group.extra) + group.stale
          expected = if asked_at == horizon {
            none
          } else {
            expected.map(latest => max(latest, asked_at + kept + 1))
          }
        }
      }
    }
  }

  spread = Spread {
    delays: delays.map(delay => delay),
    habits: groups.map(group => Habits {
      min_lifetime: group.floor,
      max_lifetime: group.floor + group.extra,
      serve_stale: group.stale,
    }),
  }

  expect earliest_retirement(records.map(record => record.history()), spread, address) == expected
}
