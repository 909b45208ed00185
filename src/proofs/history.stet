part of history

proof fn only_earlier_changes_count(
  first: Answer,
  changes: [Change],
  revised: [Change],
  time: Int,
  answer: Answer,
) {
  require agree_up_to(changes, revised, time), is_called_for(first, changes, time, answer)

  claim is_called_for(first, revised, time, answer)
}
