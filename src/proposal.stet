// Drafts a safe timetable around the registry's moves: when to shorten each lifetime, when to
// restore it, which updates the parent lacks, and when to retire each old address.
//
// Each part below has one subject. Its code comes first, then the spec functions that its claims
// use, and then its proofs.
part proposal/rules, proposal/rounding, proposal/parent_updates
part proposal/lifetime_changes, proposal/lasting_lifetime
part proposal/targets, proposal/windows, proposal/on_time

import ./cache { AddressId, Answer, CachedCopy, Seconds }
import ./expiry { Spread, earliest_retirements, follows_last_copy }
import ./history { Change, ChangeTime, History }
import ./parent { Parent }
import ./safety { is_prompt, is_round, is_safe, safe_from }
import ./scenario { Count, Group, Scenario, Server, Timetable }

// What to do with the lifetimes of the names that move. The report calls these drafts "not
// shortened", "as timetabled" and "cut to".
pub type Lifetimes = unshortened | as_timetabled | shortened_to(Seconds)

// Chooses each record's lifetimes and brings the parent up to date. Each old address then goes in
// the first round second that's safe.
pub fn draft(scenario: Scenario, lifetimes: Lifetimes) -> Timetable {
  claim keeps_the_rules(scenario, result)
  claim every record, history in scenario.timetable.histories {
    has_round_steps(history, scenario.round_to, result.histories[record])
  }

  claim every record, drafted in result.histories {
    lifetimes == :as_timetabled or drops_preparation(scenario, record, lifetimes, drafted)
  }

  claim result.parent == updated_parent(scenario)
  claim result.retired_at == rounded(
    earliest_retirements(result.histories, scenario.spread(), scenario.released_by(result.parent)),
    scenario.round_to,
  )

  (histories, parent) = (drafted_histories(scenario, lifetimes), updated_parent(scenario))
  earliest = safe_from(scenario, histories, parent)
  Timetable { histories, parent, retired_at: rounded(earliest, scenario.round_to) }
}

fn drafted_histories(scenario: Scenario, lifetimes: Lifetimes) -> List<History> {
  claim result.size == scenario.timetable.histories.size
  claim every record, history in scenario.timetable.histories {
    keeps_moves(history, result[record])
      and has_round_steps(history, scenario.round_to, result[record])
      and (lifetimes == :as_timetabled
        or drops_preparation(scenario, record, lifetimes, result[record]))
  }

  claim if lifetimes == :unshortened { result == unshortened_histories(scenario) }
  claim if lifetimes is :shortened_to(short) {
    every record, unshortened in unshortened_histories(scenario) {
      is_only_cut_while_waiting(
        unshortened,
        short,
        target_retirements(scenario, short),
        result[record],
      )
    }
  }

  histories = scenario.timetable.histories
  match lifetimes {
    :as_timetabled => histories
    :unshortened => unshortened_histories(scenario)
    :shortened_to(short) => {
      spread = scenario.spread()
      targets = target_retirements(scenario, short)
      List.filled_by(histories.size, record => {
        ending = lasting_lifetime(scenario, record)
        shortened(histories[record], ending, short, targets, spread, scenario.round_to)
      })
    }
  }
}
