// Drafts a safe timetable around the registry's moves: when to shorten each lifetime, when to
// restore it, which updates the parent lacks, and when to retire each old address.
part proposal/rules
part proposal/rounding
part proposal/parent_updates
part proofs/proposal

import ./cache { AddressId, Answer, CachedCopy, Seconds }
import ./expiry { Spread, earliest_retirements, follows_last_copy }
import ./history { Change, ChangeTime, History }
import ./parent { Parent }
import ./safety {
  earliest_retirement_is_exact, is_always_needed, is_earliest, is_prompt, is_round, is_safe,
}
import ./scenario { Count, Group, Scenario, Server, Timetable }

// What to do with the lifetimes of the names that move.
pub type Lifetimes = unshortened | as_timetabled | shortened_to(Seconds)

// Whether a record still has a move to come, at a time when the other has none.
spec fn moves_later(history: History, other: History) -> Bool {
  any time: Int {
    history.answer_at(time).address != history.latest.address and every later: Int {
      later < time or other.answer_at(later).address == other.latest.address
    }
  }
}

// Returns the history that has the last move of a record's name.
spec fn mover_for(scenario: Scenario, record: Size) -> History {
  require record < scenario.records.size

  histories = scenario.timetable.histories
  other = scenario.records[record].sibling else return histories[record]
  if moves_later(histories[other], histories[record]) {
    histories[other]
  } else {
    histories[record]
  }
}

// Whether a record is left with a lifetime that's shorter than its first, and that it has had ever
// since one of the mover's moves.
spec fn ends_in_preparation(history: History, mover: History) -> Bool {
  history.latest.lifetime < history.first().lifetime and any before_move: Int {
    mover.answer_at(before_move).address != mover.latest.address and every time: Int {
      time <= before_move or history.answer_at(time).lifetime == history.latest.lifetime
    }
  }
}

spec fn lifetime_to_end_with(history: History, mover: History) -> Seconds {
  if ends_in_preparation(history, mover) {
    history.first().lifetime
  } else {
    history.latest.lifetime
  }
}

// Whether the record has its last lifetime from this second on.
spec fn has_settled(history: History, time: Int) -> Bool {
  every later: Int {
    later < time or history.answer_at(later).lifetime == history.latest.lifetime
  }
}

// Whether our timetable only gives the record its last lifetime after every move of its name.
pub spec fn is_set_after_every_move(scenario: Scenario, record: Size) -> Bool {
  require record < scenario.records.size

  histories = scenario.timetable.histories
  every other, mover in histories {
    if other == record or scenario.records[record].sibling == other {
      every at: ChangeTime {
        mover.answer_at(at - 1).address == mover.answer_at(at).address
          or not has_settled(histories[record], at)
      }
    }
  }
}

// Whether the drafted record only ever has its first lifetime, the draft's own short one if it
// moves, or one that we've set for good by then and that wasn't preparation.
spec fn keeps_no_preparation(
  history: History,
  mover: History,
  lifetimes: Lifetimes,
  drafted: History,
) -> Bool {
  every time: Int {
    lifetime = drafted.answer_at(time).lifetime
    lifetime == history.first().lifetime
      or (moves(history) and lifetimes == :shortened_to(lifetime))
      or (lifetime == history.latest.lifetime
        and has_settled(history, time)
        and not ends_in_preparation(history, mover))
  }
}

pub fn draft(scenario: Scenario, lifetimes: Lifetimes) -> Timetable {
  claim keeps_the_rules(scenario, result)
  claim every record, history in scenario.timetable.histories {
    has_round_steps(history, scenario.round_to, result.histories[record])
  }

  claim every record, history in scenario.timetable.histories {
    lifetimes == :as_timetabled
      or result.histories[record].latest.lifetime
        == lifetime_to_end_with(history, mover_for(scenario, record))
  }

  claim every record, history in scenario.timetable.histories {
    mover = mover_for(scenario, record)
    if lifetimes != :as_timetabled and moves(mover) {
      keeps_no_preparation(history, mover, lifetimes, result.histories[record])
    }
  }

  claim result.parent == updated_parent(scenario)
  claim result.retired_at == rounded(
    earliest_retirements(result.histories, scenario.spread(), scenario.released_by(result.parent)),
    scenario.round_to,
  )

  (histories, parent) = (rework(scenario, lifetimes), updated_parent(scenario))
  earliest = earliest_retirements(histories, scenario.spread(), scenario.released_by(parent))

  prove every address in 0..earliest.size {
    match earliest[address] {
      none => is_always_needed(scenario, histories, parent, address)
      some(at) => is_earliest(scenario, histories, parent, address, at)
    }
  } by {
    earliest_retirement_is_exact(scenario, histories, parent, address, earliest[address])
  }

  Timetable { histories, parent, retired_at: rounded(earliest, scenario.round_to) }
}

// Apart from "as timetabled", a draft only leaves a record with a lifetime below its first if we
// set that after every move of its name.
pub proof fn no_cut_is_left_for_good(scenario: Scenario, lifetimes: Lifetimes, record: Size) {
  require record < scenario.records.size, lifetimes != :as_timetabled

  spec history = scenario.timetable.histories[record]
  claim if draft(scenario, lifetimes) returns timetable
      and timetable.histories[record].latest.lifetime < history.first().lifetime {
    timetable.histories[record].latest.lifetime == history.latest.lifetime
      and is_set_after_every_move(scenario, record)
  }
}

// Whether we retire the address, and this timetable retires it in that second or sooner.
spec fn is_on_time(scenario: Scenario, timetable: Timetable, address: AddressId) -> Bool {
  scenario.timetable.retired_at.get(address) is some(some(wanted))
    and timetable.retired_at.get(address) is some(some(at))
    and at <= wanted
}

pub proof fn no_cut_makes_an_address_late(scenario: Scenario, short: Seconds, address: AddressId) {
  claim if draft(scenario, :unshortened) returns uncut
      and draft(scenario, :shortened_to(short)) returns cut
      and is_on_time(scenario, uncut, address) {
    is_on_time(scenario, cut, address)
  }

  if draft(scenario, :unshortened) returns uncut
      and draft(scenario, :shortened_to(short)) returns cut {
    stays_on_time(
      scenario,
      short,
      scenario.released_by(cut.parent),
      target_retirements(scenario, short),
      uncut,
      cut,
      address,
    )
  }
}

// A cut only changes a record's lifetime while an address that it has had is waiting to be retired,
// and wouldn't be on time without one.
pub proof fn nothing_is_cut_for_an_address_that_is_on_time(
  scenario: Scenario,
  short: Seconds,
  record: Size,
  now: Int,
) {
  require record < scenario.records.size

  claim if draft(scenario, :unshortened) returns uncut
      and draft(scenario, :shortened_to(short)) returns cut
      and cut.histories[record].answer_at(now) != uncut.histories[record].answer_at(now) {
    any earlier: Int {
      address = scenario.timetable.histories[record].answer_at(earlier).address
      earlier <= now
        and not is_on_time(scenario, uncut, address)
        and cut.retired_at.get(address) is some(some(at))
        and now < at
    }
  }

  if draft(scenario, :unshortened) returns uncut
      and draft(scenario, :shortened_to(short)) returns cut {
    no_target_is_beaten(
      scenario,
      short,
      scenario.released_by(cut.parent),
      target_retirements(scenario, short),
      uncut,
      cut,
    )
  }
}

fn rework(scenario: Scenario, lifetimes: Lifetimes) -> List<History> {
  claim result.size == scenario.timetable.histories.size
  claim every record, history in scenario.timetable.histories {
    keeps_moves(history, result[record])
      and has_round_steps(history, scenario.round_to, result[record])
      and (lifetimes == :as_timetabled
        or drops_preparation(history, mover_for(scenario, record), lifetimes, result[record]))
  }

  claim if lifetimes == :unshortened { result == none_shortened(scenario) }
  claim if lifetimes is :shortened_to(short) {
    every record, uncut in none_shortened(scenario) {
      is_cut(uncut, short, target_retirements(scenario, short), result[record])
    }
  }

  histories = scenario.timetable.histories
  match lifetimes {
    :as_timetabled => histories
    :unshortened => none_shortened(scenario)
    :shortened_to(short) => {
      spread = scenario.spread()
      targets = target_retirements(scenario, short)
      List.filled_by(histories.size, record => {
        shortened(
          histories[record],
          find_mover(scenario, record),
          short,
          targets,
          spread,
          scenario.round_to,
        )
      })
    }
  }
}

fn none_shortened(scenario: Scenario) -> List<History> {
  claim result.size == scenario.timetable.histories.size
  claim every record, history in scenario.timetable.histories {
    result[record] == with_lasting_lifetime(history, mover_for(scenario, record), [])
      and drops_preparation(history, mover_for(scenario, record), :unshortened, result[record])
      and is_uncut(history, result[record])
      and has_round_steps(history, scenario.round_to, result[record])
  }

  histories = scenario.timetable.histories
  List.filled_by(histories.size, record => {
    with_lasting_lifetime(histories[record], find_mover(scenario, record), [])
  })
}

// A record goes by whichever of its name's records moves last, since a cut for either often reaches
// both.
fn find_mover(scenario: Scenario, record: Size) -> read History {
  require record < scenario.records.size

  claim result == mover_for(scenario, record)

  histories = scenario.timetable.histories
  other = scenario.records[record].sibling else return histories[record]
  other_at = histories[other].last_move() else return histories[record]
  own_at = histories[record].last_move() else return histories[other]
  if other_at > own_at { histories[other] } else { histories[record] }
}

// Returns the first multiple at which a short lifetime and the parent let each address go. It's
// none if there's no call to shorten anything for it, because it stays in service or is on time
// anyway.
fn target_retirements(scenario: Scenario, short: Seconds) -> List<Int?> {
  claim result.size == scenario.addresses.size
  claim every address, target in result {
    if target is some(at) {
      is_target(
        scenario,
        short,
        address,
        scenario.released_by(updated_parent(scenario))[address],
        at,
      )
    }
  }

  claim every address, unhurried in rounded(
    earliest_retirements(
      none_shortened(scenario),
      scenario.spread(),
      scenario.released_by(updated_parent(scenario)),
    ),
    scenario.round_to,
  ) {
    if unhurried is some(at)
        and scenario.timetable.retired_at[address] is some(wanted)
        and at <= wanted {
      result[address] is none
    }
  }

  (spread, released) = (scenario.spread(), scenario.released_by(updated_parent(scenario)))
  short_throughout = scenario.timetable.histories.map(history => {
    if history.last_move() is none { return history }  // Its address stays in service anyway.

    with_lifetimes(history, [(0, min(short, history.first().lifetime))])
  })

  soonest = earliest_retirements(short_throughout, spread, released)
  prove every address, target in soonest {
    if target is some(at) {
      is_soonest(scenario.timetable.histories, spread, short, address, released[address], at)
    }
  } by {
    short_throughout_is_soonest(
      scenario.timetable.histories,
      short_throughout,
      spread,
      short,
      address,
      released[address],
      target,
    )
  }

  uncut = earliest_retirements(none_shortened(scenario), spread, released)
  var targets = rounded(soonest, scenario.round_to)
  for address, unhurried in rounded(uncut, scenario.round_to) {
    wanted = scenario.timetable.retired_at[address] else continue
    if unhurried is some(at) and at <= wanted { targets[address] = none }
  }

  targets
}

// Puts these changes of lifetime in place of the timetabled ones.
fn with_lifetimes(history: History, lifetimes: [(ChangeTime, Seconds)]) -> History {
  claim keeps_moves(history, result) and result.latest.address == history.latest.address
  claim every time: Int {
    is_set(history, lifetimes, time, result.answer_at(time).lifetime)
  }

  claim if lifetimes.is_empty() {
    every period in result.past { history.has_step_at(period.until) }
  }

  var changes = history.changes().filter(change => change.update is :move(_))
  for (at, lifetime) in lifetimes { changes.push(Change { at, update: :set_lifetime(lifetime) }) }
  proof same_moves_give_same_addresses(history, changes)
  proof lifetimes_are_set(history, changes, lifetimes)
  History(history.first(), changes)
}

// Returns the lifetime that a record is meant to end with, and the second from which it can have
// it, or none if its name has no move. That's never before its own last move, so it changes no
// retirement.
fn lasting_lifetime(history: History, mover: History) -> (ChangeTime, Seconds)? {
  claim (result is not none) == moves(mover)
  claim if result is some((due, _)) {
    has_settled(history, due) and every time: Int {
      time < due or history.answer_at(time).address == history.latest.address
    }
  }

  claim if result is some((due, lasting)) {
    (due == 0 or history.has_step_at(due)) and lasting == lifetime_to_end_with(history, mover)
  }

  (past, first, latest) = (history.past, history.first(), history.latest)
  moved_at = try mover.last_move()
  set_at = past.last_where(period => period.answer.lifetime != latest.lifetime)?.until else 0
  was_preparation = latest.lifetime < first.lifetime and set_at <= moved_at
  prove set_at == 0 or history.answer_at(set_at - 1).lifetime != latest.lifetime

  due = max(set_at, history.last_move() else 0)
  (due, if was_preparation { first.lifetime } else { latest.lifetime })
}

// Whether our own timetable leaves the record with a lifetime that's taken for preparation.
pub fn is_left_unrestored(scenario: Scenario, record: Size) -> Bool {
  require record < scenario.records.size

  spec ours = scenario.timetable.histories[record]
  claim result
    == (ours.latest.lifetime < ours.first().lifetime
      and not is_set_after_every_move(scenario, record))

  history = scenario.timetable.histories[record]
  (_, lasting) = lasting_lifetime(history, find_mover(scenario, record)) else return false
  lasting != history.latest.lifetime
}

// Follows these changes of lifetime with the lasting one. It waits for the last of them, and takes
// its place if they'd be in the same second.
fn with_lasting_lifetime(
  history: History,
  mover: History,
  lifetimes: [(ChangeTime, Seconds)],
) -> History {
  claim keeps_moves(history, result) and result.latest.address == history.latest.address
  claim result.latest.lifetime == lifetime_to_end_with(history, mover)
  claim is_followed_by(history, lifetimes, lasting_lifetime(history, mover), result)

  (due, lasting) = lasting_lifetime(history, mover) else return history
  from = max(due, lifetimes.map(((at, _)) => at).max() else 0)
  drafted = with_lifetimes(history, lifetimes.filter(((at, _)) => at < from) + [(from, lasting)])
  prove drafted.answer_at(Int.max_value()) == drafted.latest
  drafted
}

// Shortens a record's lifetime just where it has to be, for each address to go at its target.
fn shortened(
  history: History,
  mover: History,
  short: Seconds,
  targets: [Int?],
  spread: Spread,
  round_to: Count,
) -> History {
  proved require are_within_reach(history, spread, short, targets)
  proved require are_round(targets, round_to)

  claim keeps_moves(history, result) and has_round_steps(history, round_to, result)
  claim drops_preparation(history, mover, :shortened_to(short), result)
  claim if with_lasting_lifetime(history, mover, []) returns uncut {
    is_cut(uncut, short, targets, result)
  }

  usual = history.first().lifetime
  unshortened = with_lifetimes(history, [])
  windows = short_windows(unshortened, targets, spread, round_to)
  lifetimes = windows.flat_map(each => [(each.from, short), (each.until, usual)])
  proof needed_windows_shorten(history, unshortened, spread, short, targets, windows)
  cut = with_lasting_lifetime(history, mover, lifetimes)
  proof only_windows_are_cut(
    history,
    short,
    targets,
    windows,
    lifetimes,
    lasting_lifetime(history, mover),
    cut,
  )
  proof round_windows_give_round_steps(
    history,
    unshortened,
    short,
    round_to,
    windows,
    lifetimes,
    lasting_lifetime(history, mover),
    cut,
  )
  cut
}

data Window { from: ChangeTime, until: ChangeTime }

// Returns the times when a record's lifetime is short. A window opens at the last multiple of
// `round_to` that doesn't put off a retirement, which keeps the surge brief, but not before the
// record takes that address. It stays open until the old address can go, so that until then the
// move can be undone quickly.
fn short_windows(
  unshortened: History,
  targets: [Int?],
  spread: Spread,
  round_to: Count,
) -> List<Window> {
  proved require every time: Int {
    if targets.get(unshortened.answer_at(time).address) is some(some(at)) { time < at }
  }

  proved require are_round(targets, round_to)

  claim every window in result { window.is_needed(unshortened, targets, spread) }
  claim are_round_and_apart(result, unshortened, round_to)

  proof periods_have_their_answers(unshortened)
  var windows = List<Window>()
  for index, period in unshortened.past {
    // A window that would touch the one before is joined to it, so no second has two lifetimes.
    invariant are_round_and_apart(windows, unshortened, round_to)

    retirement = targets[period.answer.address] else continue
    arrival = if index == 0 { 0 } else { unshortened.past[index - 1].until }

    // Each second that's taken off the period brings its last expiry a second forward.
    overrun = spread.last_expiry(period) + 1 - retirement
    last_chance = period.until - overrun
    if max(last_chance, arrival) >= period.until { continue }

    from = max(last_chance.round_down(round_to), arrival)
    if edit windows.last() is some(previous) and from <= previous.until {
      previous.until = max(previous.until, retirement)
    } else {
      windows.push(Window { from, until: retirement })
    }
  }

  windows
}
