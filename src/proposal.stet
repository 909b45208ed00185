// Drafts a safe timetable around the registry's moves: when to shorten each lifetime, when to
// restore it, which updates the parent lacks, and when to retire each old address.
part proposal/rules
part proposal/rounding
part proposal/parent_updates
part proposal/lifetime_changes
part proposal/lasting_lifetime
part proofs/proposal

import ./cache { AddressId, Answer, CachedCopy, Seconds }
import ./expiry { Spread, earliest_retirements, follows_last_copy }
import ./history { Change, ChangeTime, History }
import ./parent { Parent }
import ./safety {
  earliest_retirement_is_exact, is_always_needed, is_earliest, is_prompt, is_round, is_safe,
}
import ./scenario { Count, Group, Scenario, Server, Timetable }

// What to do with the lifetimes of the names that move.
pub type Lifetimes = unshortened | as_timetabled | shortened_to(Seconds)

pub fn draft(scenario: Scenario, lifetimes: Lifetimes) -> Timetable {
  claim keeps_the_rules(scenario, result)
  claim every record, history in scenario.timetable.histories {
    has_round_steps(history, scenario.round_to, result.histories[record])
  }

  claim every record, history in scenario.timetable.histories {
    lifetimes == :as_timetabled
      or result.histories[record].latest.lifetime
        == lifetime_to_end_with(history, mover_for(scenario, record))
  }

  claim every record, history in scenario.timetable.histories {
    mover = mover_for(scenario, record)
    if lifetimes != :as_timetabled and moves(mover) {
      keeps_no_preparation(history, mover, lifetimes, result.histories[record])
    }
  }

  claim result.parent == updated_parent(scenario)
  claim result.retired_at == rounded(
    earliest_retirements(result.histories, scenario.spread(), scenario.released_by(result.parent)),
    scenario.round_to,
  )

  (histories, parent) = (rework(scenario, lifetimes), updated_parent(scenario))
  earliest = earliest_retirements(histories, scenario.spread(), scenario.released_by(parent))

  prove every address in 0..earliest.size {
    match earliest[address] {
      none => is_always_needed(scenario, histories, parent, address)
      some(at) => is_earliest(scenario, histories, parent, address, at)
    }
  } by {
    earliest_retirement_is_exact(scenario, histories, parent, address, earliest[address])
  }

  Timetable { histories, parent, retired_at: rounded(earliest, scenario.round_to) }
}

// Whether we retire the address, and this timetable retires it in that second or sooner.
spec fn is_on_time(scenario: Scenario, timetable: Timetable, address: AddressId) -> Bool {
  scenario.timetable.retired_at.get(address) is some(some(wanted))
    and timetable.retired_at.get(address) is some(some(at))
    and at <= wanted
}

pub proof fn no_cut_makes_an_address_late(scenario: Scenario, short: Seconds, address: AddressId) {
  claim if draft(scenario, :unshortened) returns uncut
      and draft(scenario, :shortened_to(short)) returns cut
      and is_on_time(scenario, uncut, address) {
    is_on_time(scenario, cut, address)
  }

  if draft(scenario, :unshortened) returns uncut
      and draft(scenario, :shortened_to(short)) returns cut {
    stays_on_time(
      scenario,
      short,
      scenario.released_by(cut.parent),
      target_retirements(scenario, short),
      uncut,
      cut,
      address,
    )
  }
}

// A cut only changes a record's lifetime while an address that it has had is waiting to be retired,
// and wouldn't be on time without one.
pub proof fn nothing_is_cut_for_an_address_that_is_on_time(
  scenario: Scenario,
  short: Seconds,
  record: Size,
  now: Int,
) {
  require record < scenario.records.size

  claim if draft(scenario, :unshortened) returns uncut
      and draft(scenario, :shortened_to(short)) returns cut
      and cut.histories[record].answer_at(now) != uncut.histories[record].answer_at(now) {
    any earlier: Int {
      address = scenario.timetable.histories[record].answer_at(earlier).address
      earlier <= now
        and not is_on_time(scenario, uncut, address)
        and cut.retired_at.get(address) is some(some(at))
        and now < at
    }
  }

  if draft(scenario, :unshortened) returns uncut
      and draft(scenario, :shortened_to(short)) returns cut {
    no_target_is_beaten(
      scenario,
      short,
      scenario.released_by(cut.parent),
      target_retirements(scenario, short),
      uncut,
      cut,
    )
  }
}

fn rework(scenario: Scenario, lifetimes: Lifetimes) -> List<History> {
  claim result.size == scenario.timetable.histories.size
  claim every record, history in scenario.timetable.histories {
    keeps_moves(history, result[record])
      and has_round_steps(history, scenario.round_to, result[record])
      and (lifetimes == :as_timetabled
        or drops_preparation(history, mover_for(scenario, record), lifetimes, result[record]))
  }

  claim if lifetimes == :unshortened { result == none_shortened(scenario) }
  claim if lifetimes is :shortened_to(short) {
    every record, uncut in none_shortened(scenario) {
      is_cut(uncut, short, target_retirements(scenario, short), result[record])
    }
  }

  histories = scenario.timetable.histories
  match lifetimes {
    :as_timetabled => histories
    :unshortened => none_shortened(scenario)
    :shortened_to(short) => {
      spread = scenario.spread()
      targets = target_retirements(scenario, short)
      List.filled_by(histories.size, record => {
        shortened(
          histories[record],
          find_mover(scenario, record),
          short,
          targets,
          spread,
          scenario.round_to,
        )
      })
    }
  }
}

// Returns the first multiple at which a short lifetime and the parent let each address go. It's
// none if there's no call to shorten anything for it, because it stays in service or is on time
// anyway.
fn target_retirements(scenario: Scenario, short: Seconds) -> List<Int?> {
  claim result.size == scenario.addresses.size
  claim every address, target in result {
    if target is some(at) {
      is_target(
        scenario,
        short,
        address,
        scenario.released_by(updated_parent(scenario))[address],
        at,
      )
    }
  }

  claim every address, unhurried in rounded(
    earliest_retirements(
      none_shortened(scenario),
      scenario.spread(),
      scenario.released_by(updated_parent(scenario)),
    ),
    scenario.round_to,
  ) {
    if unhurried is some(at)
        and scenario.timetable.retired_at[address] is some(wanted)
        and at <= wanted {
      result[address] is none
    }
  }

  (spread, released) = (scenario.spread(), scenario.released_by(updated_parent(scenario)))
  short_throughout = scenario.timetable.histories.map(history => {
    if history.last_move() is none { return history }  // Its address stays in service anyway.

    with_lifetimes(history, [(0, min(short, history.first().lifetime))])
  })

  soonest = earliest_retirements(short_throughout, spread, released)
  prove every address, target in soonest {
    if target is some(at) {
      is_soonest(scenario.timetable.histories, spread, short, address, released[address], at)
    }
  } by {
    short_throughout_is_soonest(
      scenario.timetable.histories,
      short_throughout,
      spread,
      short,
      address,
      released[address],
      target,
    )
  }

  uncut = earliest_retirements(none_shortened(scenario), spread, released)
  var targets = rounded(soonest, scenario.round_to)
  for address, unhurried in rounded(uncut, scenario.round_to) {
    wanted = scenario.timetable.retired_at[address] else continue
    if unhurried is some(at) and at <= wanted { targets[address] = none }
  }

  targets
}

// Shortens a record's lifetime just where it has to be, for each address to go at its target.
fn shortened(
  history: History,
  mover: History,
  short: Seconds,
  targets: [Int?],
  spread: Spread,
  round_to: Count,
) -> History {
  proved require are_within_reach(history, spread, short, targets)
  proved require are_round(targets, round_to)

  claim keeps_moves(history, result) and has_round_steps(history, round_to, result)
  claim drops_preparation(history, mover, :shortened_to(short), result)
  claim if with_lasting_lifetime(history, mover, []) returns uncut {
    is_cut(uncut, short, targets, result)
  }

  usual = history.first().lifetime
  unshortened = with_lifetimes(history, [])
  windows = short_windows(unshortened, targets, spread, round_to)
  lifetimes = windows.flat_map(each => [(each.from, short), (each.until, usual)])
  proof needed_windows_shorten(history, unshortened, spread, short, targets, windows)
  cut = with_lasting_lifetime(history, mover, lifetimes)
  proof only_windows_are_cut(
    history,
    short,
    targets,
    windows,
    lifetimes,
    lasting_lifetime(history, mover),
    cut,
  )
  proof round_windows_give_round_steps(
    history,
    unshortened,
    short,
    round_to,
    windows,
    lifetimes,
    lasting_lifetime(history, mover),
    cut,
  )
  cut
}

data Window { from: ChangeTime, until: ChangeTime }

// Returns the times when a record's lifetime is short. A window opens at the last multiple of
// `round_to` that doesn't put off a retirement, which keeps the surge brief, but not before the
// record takes that address. It stays open until the old address can go, so that until then the
// move can be undone quickly.
fn short_windows(
  unshortened: History,
  targets: [Int?],
  spread: Spread,
  round_to: Count,
) -> List<Window> {
  proved require every time: Int {
    if targets.get(unshortened.answer_at(time).address) is some(some(at)) { time < at }
  }

  proved require are_round(targets, round_to)

  claim every window in result { window.is_needed(unshortened, targets, spread) }
  claim are_round_and_apart(result, unshortened, round_to)

  proof periods_have_their_answers(unshortened)
  var windows = List<Window>()
  for index, period in unshortened.past {
    // A window that would touch the one before is joined to it, so no second has two lifetimes.
    invariant are_round_and_apart(windows, unshortened, round_to)

    retirement = targets[period.answer.address] else continue
    arrival = if index == 0 { 0 } else { unshortened.past[index - 1].until }

    // Each second that's taken off the period brings its last expiry a second forward.
    overrun = spread.last_expiry(period) + 1 - retirement
    last_chance = period.until - overrun
    if max(last_chance, arrival) >= period.until { continue }

    from = max(last_chance.round_down(round_to), arrival)
    if edit windows.last() is some(previous) and from <= previous.until {
      previous.until = max(previous.until, retirement)
    } else {
      windows.push(Window { from, until: retirement })
    }
  }

  windows
}
