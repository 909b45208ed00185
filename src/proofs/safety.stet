part of safety

proof fn is_exact_at(
  scenario: Scenario,
  histories: [History],
  address: AddressId,
  not_before: Int?,
  earliest: Int?,
  at: Int,
) {
  require follows_last_copy(histories, scenario.spread(), address, not_before, earliest)

  claim (our_copies_are_gone(scenario, histories, address, at)
      and not_before is some(least)
      and least <= at)
    == (earliest is some(safe) and safe <= at)

  if our_copies_are_gone(scenario, histories, address, at) {
    prove every history in histories { history.latest.address != address } by {
      no_record_ends_up_there(scenario, histories, address, at, history)
    }

    spread = scenario.spread()
    prove every history in histories {
      every period in history.past {
        if period.answer.address == address {
          period.until + spread.slowest_delay() + spread.longest_use(period.answer.lifetime) <= at
        }
      }
    } by {
      last_copy_has_expired(scenario, histories, address, at, history, period)
    }
  }
}

proof fn no_record_ends_up_there(
  scenario: Scenario,
  histories: [History],
  address: AddressId,
  at: Int,
  history: History,
) {
  require our_copies_are_gone(scenario, histories, address, at), histories.has(history)

  claim history.latest.address != address

  // Otherwise it would still be handed out at the end of time.
  prove history.answer_at(Int.max_value()) == history.latest
}

// That's the copy which the most stubborn group gets from the slowest server in its last second.
proof fn last_copy_has_expired(
  scenario: Scenario,
  histories: [History],
  address: AddressId,
  at: Int,
  history: History,
  period: Period,
) {
  require our_copies_are_gone(scenario, histories, address, at), histories.has(history)
  require history.past.has(period), period.answer.address == address

  spec spread = scenario.spread()
  claim period.until + spread.slowest_delay() + spread.longest_use(period.answer.lifetime) <= at

  prove history.answer_at(period.until - 1) == period.answer

  // The scenario really has such a server.
  prove any server in scenario.servers { server.update_delay == spread.slowest_delay() }

  // And it really has such a group.
  prove any group in scenario.groups {
    kept_for(period.answer.lifetime, group.habits) == spread.longest_use(period.answer.lifetime)
  }
}

proof fn parent_is_exact_at(
  scenario: Scenario,
  parent: Parent,
  address: AddressId,
  released: Int?,
  at: Int,
) {
  spec spread = scenario.parent_spread(parent)

  require follows_last_copy(parent.held(), spread, address, 0, released), at >= 0

  claim parents_copies_are_gone(scenario, parent, address, at)
    == (released is some(gone) and gone <= at)

  if parents_copies_are_gone(scenario, parent, address, at) {
    prove every sent in parent.held() { sent.latest.address != address } by {
      prove sent.answer_at(Int.max_value()) == sent.latest
    }

    prove every sent in parent.held() {
      every period in sent.past {
        if period.answer.address == address {
          period.until + parent.update_delay + spread.longest_use(period.answer.lifetime) <= at
        }
      }
    } by {
      parents_last_copy_has_expired(scenario, parent, address, at, sent, period)
    }
  }
}

proof fn parents_last_copy_has_expired(
  scenario: Scenario,
  parent: Parent,
  address: AddressId,
  at: Int,
  sent: History,
  period: Period,
) {
  require parents_copies_are_gone(scenario, parent, address, at), parent.histories.has(sent)
  require sent.past.has(period), period.answer.address == address

  spec spread = scenario.parent_spread(parent)
  claim period.until + parent.update_delay + spread.longest_use(period.answer.lifetime) <= at

  prove sent.answer_at(period.until - 1) == period.answer

  // The scenario really has a group that keeps it so long.
  prove any group in scenario.groups {
    kept_for(period.answer.lifetime, group.habits) == spread.longest_use(period.answer.lifetime)
  }
}
