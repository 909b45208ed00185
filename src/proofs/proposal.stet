part of proposal

proof fn same_moves_give_same_addresses(history: History, changes: [Change]) {
  require every change in changes {
    change.update is :set_lifetime(_) or history.changes().has(change)
  }

  require every change in history.changes() {
    change.update is :set_lifetime(_) or changes.has(change)
  }

  claim keeps_moves(history, History(history.first(), changes))
}
