// Puts a draft's steps on round seconds, which are the multiples of `round_to`.
part of proposal

// Puts each retirement off to a multiple of `round_to`. An earlier multiple may be nearer, but
// copies of the address are still in use then.
fn rounded(earliest: [Int?], round_to: Count) -> List<Int?> {
  claim result.size == earliest.size
  claim every address, retirement in result { is_rounded(earliest[address], round_to, retirement) }

  earliest.map(retirement => retirement.map(at => at.round_up(round_to)))
}

// Whether `retirement` is the first round second from `earliest` on, or both are none.
spec fn is_rounded(earliest: Int?, round_to: Count, retirement: Int?) -> Bool {
  exact = earliest else return retirement is none
  at = retirement else return false
  exact <= at and is_round(at, round_to) and every second: Int {
    if exact <= second and is_round(second, round_to) { at <= second }
  }
}

spec fn are_round(targets: [Int?], round_to: Count) -> Bool {
  every target in targets {
    if target is some(at) { is_round(at, round_to) }
  }
}

// Whether the drafted record only changes in round seconds, and in those when ours does.
spec fn has_round_steps(timetabled: History, round_to: Count, drafted: History) -> Bool {
  every time: ChangeTime {
    if drafted.has_step_at(time) { is_round(time, round_to) or timetabled.has_step_at(time) }
  }
}
