part of history

proof fn only_earlier_changes_count(
  first: Answer,
  changes: [Change],
  revised: [Change],
  time: Int,
  answer: Answer,
) {
  require agree_up_to(changes, revised, time), is_called_for(first, changes, time, answer)

  claim is_called_for(first, revised, time, answer)
}

proof fn one_is_in_force(first: Answer, changes: [Change], time: Int, one: Edit, other: Edit) {
  require has_no_clash(changes), is_same_kind(one, other)
  require is_in_force(first, changes, time, one), is_in_force(first, changes, time, other)

  claim one == other
}
