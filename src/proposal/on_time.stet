// Proves that nothing is cut for an address that's on time, and that no cut makes one late.
part of proposal

// Whether we retire the address, and this timetable retires it in that second or sooner.
spec fn is_on_time(scenario: Scenario, timetable: Timetable, address: AddressId) -> Bool {
  scenario.timetable.retired_at.get(address) is some(some(wanted))
    and timetable.retired_at.get(address) is some(some(at))
    and at <= wanted
}

pub proof fn no_cut_makes_an_address_late(scenario: Scenario, short: Seconds, address: AddressId) {
  claim if draft(scenario, :unshortened) returns unshortened
      and draft(scenario, :shortened_to(short)) returns cut
      and is_on_time(scenario, unshortened, address) {
    is_on_time(scenario, cut, address)
  }

  if draft(scenario, :unshortened) returns unshortened
      and draft(scenario, :shortened_to(short)) returns cut {
    stays_on_time(
      scenario,
      short,
      scenario.released_by(cut.parent),
      target_retirements(scenario, short),
      unshortened,
      cut,
      address,
    )
  }
}

// A cut only changes a record's lifetime while an address that it has had is waiting to be retired,
// and wouldn't be on time without one.
pub proof fn nothing_is_cut_for_an_address_that_is_on_time(
  scenario: Scenario,
  short: Seconds,
  record: Size,
  now: Int,
) {
  require record < scenario.records.size

  claim if draft(scenario, :unshortened) returns unshortened
      and draft(scenario, :shortened_to(short)) returns cut
      and cut.histories[record].answer_at(now) != unshortened.histories[record].answer_at(now) {
    any earlier: Int {
      address = scenario.timetable.histories[record].answer_at(earlier).address
      earlier <= now
        and not is_on_time(scenario, unshortened, address)
        and cut.retired_at.get(address) is some(some(at))
        and now < at
    }
  }

  if draft(scenario, :unshortened) returns unshortened
      and draft(scenario, :shortened_to(short)) returns cut {
    no_target_is_beaten(
      scenario,
      short,
      scenario.released_by(cut.parent),
      target_retirements(scenario, short),
      unshortened,
      cut,
    )
  }
}

// Whether these are the two drafts, with the targets that lead from one to the other.
spec fn are_drafts(
  scenario: Scenario,
  short: Seconds,
  released: [Int?],
  targets: [Int?],
  unshortened: Timetable,
  cut: Timetable,
) -> Bool {
  histories = scenario.timetable.histories
  unshortened.histories.size == cut.histories.size == histories.size
    and unshortened.retired_at.size == cut.retired_at.size == targets.size == released.size
    and (every record, history in histories {
      old_addresses_keep_first_lifetime(history, unshortened.histories[record])
        and is_only_cut_while_waiting(
          unshortened.histories[record],
          short,
          targets,
          cut.histories[record],
        )
    })
    and every address, target in targets {
      is_retired_after_last_copy(scenario, unshortened, address, released[address])
        and is_retired_after_last_copy(scenario, cut, address, released[address])
        and if target is some(at) {
          is_target(scenario, short, address, released[address], at)
            and not is_on_time(scenario, unshortened, address)
        }
    }
}

// Whether the address goes in the first round second after its last copy.
spec fn is_retired_after_last_copy(
  scenario: Scenario,
  timetable: Timetable,
  address: AddressId,
  not_before: Int?,
) -> Bool {
  retirement = timetable.retired_at.get(address) else return false
  any earliest: Int? {
    follows_last_copy(timetable.histories, scenario.spread(), address, not_before, earliest)
      and is_rounded(earliest, scenario.round_to, retirement)
  }
}

// Whether all of the address's copies have expired before `at`.
spec fn is_gone_by(
  histories: [History],
  spread: Spread,
  address: AddressId,
  not_before: Int?,
  at: Int,
) -> Bool {
  not_before is some(least) and least <= at and every history in histories {
    history.latest.address != address and every time: Int {
      answer = history.answer_at(time)
      answer.address != address or expiry_from(spread, time, answer.lifetime) < at
    }
  }
}

proof fn stays_on_time(
  scenario: Scenario,
  short: Seconds,
  released: [Int?],
  targets: [Int?],
  unshortened: Timetable,
  cut: Timetable,
  address: AddressId,
) {
  require are_drafts(scenario, short, released, targets, unshortened, cut)

  claim if is_on_time(scenario, unshortened, address) { is_on_time(scenario, cut, address) }

  if unshortened.retired_at.get(address) is some(some(unshortened_at)) {
    waits_for_every_second(scenario, unshortened, address, released[address], unshortened_at)
    if cut.retired_at[address] is some(at) {
      waits_for_every_second(scenario, cut, address, released[address], at)
    }
  }
}

// So an address that's waiting for its target hasn't been retired yet.
proof fn no_target_is_beaten(
  scenario: Scenario,
  short: Seconds,
  released: [Int?],
  targets: [Int?],
  unshortened: Timetable,
  cut: Timetable,
) {
  require are_drafts(scenario, short, released, targets, unshortened, cut)

  claim every address, target in targets {
    if target is some(soonest) { cut.retired_at[address] is some(at) and soonest <= at }
  } by {
    if target is not none {
      if cut.retired_at[address] is some(at) {
        waits_for_every_second(scenario, cut, address, released[address], at)
      }
    }
  }
}

// This restates a rounded retirement in terms of seconds.
proof fn waits_for_every_second(
  scenario: Scenario,
  timetable: Timetable,
  address: AddressId,
  not_before: Int?,
  at: Int,
) {
  require is_retired_after_last_copy(scenario, timetable, address, not_before)
  require timetable.retired_at[address] == at

  spec spread = scenario.spread()
  claim is_round(at, scenario.round_to)
    and is_gone_by(timetable.histories, spread, address, not_before, at)
  claim every second: Int {
    if is_round(second, scenario.round_to)
        and is_gone_by(timetable.histories, spread, address, not_before, second) {
      at <= second
    }
  }

  prove every earliest: Int {
    if follows_last_copy(timetable.histories, spread, address, not_before, earliest) {
      every second: Int {
        is_gone_by(timetable.histories, spread, address, not_before, second) == (earliest <= second)
      }
    }
  } by {
    follows_every_second(timetable.histories, spread, address, not_before, earliest)
  }
}
