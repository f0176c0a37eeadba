// The rules that every change has to follow. NOTES.md gives them in the crew's words.
part of state

pub State is saved_state.Stored {
  keeps_members = true
  keeps_jobs = true
  staff_role = Role.leader.rank()  // The lowest rank for an export that takes `Staff`.

  // This runs after every change, whichever mutation, job or sign-up made it. If a rule is broken,
  // nothing is saved. A `proved require` also has `stet prove` show that no change can break it.
  fn rules(before: State, after: State, edit tx: saved_state.Tx) {
    // A new table won't compile until it's listed here.
    State { names, crew, routines } = after
    is_leader = tx.role >= Role.leader.rank()

    only_own_name = names.all_changes(before.names, (id, _, _) => id == tx.user_id)
    tx.guard_rule("only a leader sets someone else's name", only_own_name or is_leader)

    same_crew = crew.all_changes(before.crew, (_, _, _) => false)
    tx.guard_rule("only a leader changes who is in the crew", same_crew or is_leader)

    same_routines = routines.all_changes(before.routines, (_, _, _) => false)
    kept_routines = tx.keeps_rule("only a leader changes a routine", same_routines or is_leader)
    proved require kept_routines
  }
}
