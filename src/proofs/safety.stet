part of safety

// Our servers and the parent are two sources of copies, each with its own histories and spread. The
// lemmas below are about any source, and so they serve for both.
spec fn copies_are_gone(histories: [History], spread: Spread, address: AddressId, at: Int) -> Bool {
  every history in histories {
    every delay in spread.delays {
      every habits in spread.habits {
        every published_at: Int {
          answer = history.answer_at(published_at)
          answer.address != address or published_at + delay + kept_for(answer.lifetime, habits) < at
        }
      }
    }
  }
}

// An address can be retired from the second that's worked out for it, and no sooner.
proof fn earliest_retirement_is_exact(
  scenario: Scenario,
  histories: [History],
  parent: Parent?,
  address: AddressId,
  earliest: Int?,
) {
  require scenario.released_by(parent).get(address) is some(released)
    and follows_last_copy(histories, scenario.spread(), address, released, earliest)

  claim match earliest {
    none => is_always_needed(scenario, histories, parent, address)
    some(at) => is_earliest(scenario, histories, parent, address, at)
  }

  released = scenario.released_by(parent)[address]
  source_is_exact(histories, scenario.spread(), address, released, earliest)
  if parent is some(zone) {
    source_is_exact(zone.held(), scenario.parent_spread(zone), address, 0, released)
  }

  prove every at: Int {
    if at >= 0 {
      can_retire(scenario, histories, parent, address, at)
        == (earliest is some(safe) and safe <= at)
    }
  }
}

proof fn source_is_exact(
  histories: [History],
  spread: Spread,
  address: AddressId,
  not_before: Int?,
  earliest: Int?,
) {
  require follows_last_copy(histories, spread, address, not_before, earliest)

  claim every at: Int {
    (copies_are_gone(histories, spread, address, at) and not_before is some(least) and least <= at)
      == (earliest is some(safe) and safe <= at)
  } by {
    if copies_are_gone(histories, spread, address, at) {
      prove every history in histories { history.latest.address != address } by {
        // Otherwise it would still be handed out at the end of time.
        prove history.answer_at(Int.max_value()) == history.latest
      }

      prove every history in histories {
        every period in history.past {
          if period.answer.address == address {
            period.until + spread.slowest_delay() + spread.longest_use(period.answer.lifetime) <= at
          }
        }
      } by {
        last_copy_has_expired(histories, spread, address, at, history, period)
      }
    }
  }
}

// That's the copy which the most stubborn group gets from the slowest server in its last second.
proof fn last_copy_has_expired(
  histories: [History],
  spread: Spread,
  address: AddressId,
  at: Int,
  history: History,
  period: Period,
) {
  require copies_are_gone(histories, spread, address, at), histories.has(history)
  require history.past.has(period), period.answer.address == address

  claim period.until + spread.slowest_delay() + spread.longest_use(period.answer.lifetime) <= at

  prove history.answer_at(period.until - 1) == period.answer

  // There really is such a group.
  prove any habits in spread.habits {
    kept_for(period.answer.lifetime, habits) == spread.longest_use(period.answer.lifetime)
  }
}
