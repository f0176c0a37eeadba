// The rules that every change has to follow. NOTES.md gives them in the crew's words.
part of state

pub State is saved_state.Stored {
  keeps_members = true
  keeps_jobs = true
  staff_role = Role.leader.rank()  // The lowest rank for an export that takes `Staff`.

  // This runs after every change, whichever mutation, job or sign-up made it. If a rule is broken,
  // nothing is saved. A `proved require` also has `stet prove` show that no change can break it.
  fn rules(before: State, after: State, edit tx: saved_state.Tx) {
    // A new table won't compile until it's listed here.
    State { names, crew, routines, gigs, replies } = after
    is_leader = tx.role >= Role.leader.rank()

    only_own_name = names.all_changes(before.names, (id, _, _) => id == tx.user_id)
    tx.guard_rule("only a leader sets someone else's name", only_own_name or is_leader)

    same_crew = crew.all_changes(before.crew, (_, _, _) => false)
    tx.guard_rule("only a leader changes who is in the crew", same_crew or is_leader)

    same_routines = routines.all_changes(before.routines, (_, _, _) => false)
    kept_routines = tx.keeps_rule("only a leader changes a routine", same_routines or is_leader)
    proved require kept_routines

    same_gigs = gigs.all_changes(before.gigs, (_, _, _) => false)
    kept_gigs = tx.keeps_rule("only a leader changes a gig", same_gigs or is_leader)
    proved require kept_gigs

    only_own_replies = replies.all_changes(before.replies, (key, _, _) => key.1 == tx.user_id)
    kept_own_replies = tx.keeps_rule("dancers change only their own replies", only_own_replies)
    proved require kept_own_replies

    from_the_crew = replies.all_changes(before.replies, (key, _, _) => before.crew.has(key.1))
    tx.guard_rule("only someone in the crew can answer", from_the_crew)

    same_days = gigs.all_changes(before.gigs, (id, old_gig, new_gig) => {
      old_gig is none
        or old_gig?.details.day == new_gig?.details.day
        or replies.count_under(id) == 0
    })

    kept_days = tx.keeps_rule("nobody's answer is moved to another day", same_days)
    proved require kept_days

    kept_history =
      tx.keeps_rule("a closed gig never changes", changes_only_open_gigs(before, after, tx.now))
    proved require kept_history
  }
}

fn changes_only_open_gigs(before: State, after: State, now: Moment) -> Bool {
  after.gigs.all_old_rows(before.gigs, gig => gig.is_open(now))
    and after.replies.all_changes(before.replies, (key, _, _) => before.is_open(key.0, now))
}
