// The rules that every change has to follow. NOTES.md gives them in the crew's words.
part of state

fn is_by_leader(tx: saved_state.Tx) -> Bool { tx.role >= Role.leader.rank() }

fn people_rules(before: State, after: State, edit tx: saved_state.Tx) {
  only_own_name = after.names.all_changes(before.names, (id, _, _) => id == tx.user_id)
  tx.guard_rule("only a leader sets someone else's name", only_own_name or is_by_leader(tx))

  same_crew = after.crew.all_changes(before.crew, (_, _, _) => false)
  tx.guard_rule("only a leader changes who is in the crew", same_crew or is_by_leader(tx))
}
