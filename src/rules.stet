// The rules that every change has to follow. NOTES.md gives them in the crew's words.
part of state

pub State is saved_state.Stored {
  keeps_members = true
  keeps_jobs = true
  staff_role = Role.leader.rank()  // The lowest rank for an export that takes `Staff`.

  fn add_to_change(before: State, edit after: State, edit tx: saved_state.Tx) {
    // This rule comes before the refresh, which may move dancers after anyone's change.
    same_lineups = after.lineups.all_changes(before.lineups, (_, _, _) => false)
    kept_lineups = tx.keeps_rule(
      "only a leader chooses who dances a part",
      same_lineups or tx.role >= Role.leader.rank(),
    )
    proved require kept_lineups

    lineups.refresh(edit after, tx.now)
  }

  // This runs after every change, whichever mutation, job or sign-up made it. If a rule is broken,
  // nothing is saved. A `proved require` also has `stet prove` show that no change can break it.
  fn rules(before: State, after: State, edit tx: saved_state.Tx) {
    // A new table won't compile until it's listed here.
    State { names, crew, routines, gigs, replies, notes, set_lists, lineups: _, confirmations } =
      after
    is_leader = tx.role >= Role.leader.rank()

    only_own_name = names.all_changes(before.names, (id, _, _) => id == tx.user_id)
    kept_names = tx.keeps_rule("only a leader sets someone else's name", only_own_name or is_leader)
    proved require kept_names

    // Two who were saved with one name before this rule may keep it.
    own_names = names.all_changes(before.names, (id, _, _) => takes_no_name(before, after, id))
      and crew.all_changes(before.crew, (id, _, _) => takes_no_name(before, after, id))
    kept_apart = tx.keeps_rule("nobody in the crew is given another's name", own_names)
    proved require kept_apart

    same_crew = crew.all_changes(before.crew, (_, _, _) => false)
    kept_crew = tx.keeps_rule("only a leader changes who is in the crew", same_crew or is_leader)
    proved require kept_crew

    // The first leader adds themselves.
    enter_as_dancers = crew.all_changes(before.crew, (id, was, _) => {
      was is not none
        or id == tx.user_id
        or not is_leftover_leader(id, tx.members.get(id)?.role else 0, tx.members.new_roles())
    })

    tx.guard_rule("nobody enters the crew as a leader unless they're made one", enter_as_dancers)

    // The prover can't follow a role, so this only shows that the rule never stops an answer.
    proved require enter_as_dancers or not same_crew

    same_routines = routines.all_changes(before.routines, (_, _, _) => false)
    kept_routines = tx.keeps_rule("only a leader changes a routine", same_routines or is_leader)
    proved require kept_routines

    same_gigs = gigs.all_changes(before.gigs, (_, _, _) => false)
    kept_gigs = tx.keeps_rule("only a leader changes a gig", same_gigs or is_leader)
    proved require kept_gigs

    same_set_lists = set_lists.all_changes(before.set_lists, (_, _, _) => false)
    kept_set_lists = tx.keeps_rule("only a leader changes a set list", same_set_lists or is_leader)
    proved require kept_set_lists

    only_own_replies = replies.all_changes(before.replies, (key, _, _) => key.1 == tx.user_id)
      and notes.all_changes(
        before.notes,
        (key, _, note) => key.1 == tx.user_id and (note is none or note?.owner == tx.user_id),
      )
    kept_own_replies = tx.keeps_rule("dancers change only their own replies", only_own_replies)
    proved require kept_own_replies

    spares_notes = replies.all_changes(before.replies, (key, old_reply, new_reply) => {
      if old_reply?.answer == :no and new_reply?.answer == :yes { return not notes.has(key) }
      notes.all_changes(before.notes, (changed, _, _) => changed != key)
    })

    kept_notes =
      tx.keeps_rule("an answer removes a note just if it's a yes after a no", spares_notes)
    proved require kept_notes

    only_own_calls = confirmations.all_changes(
      before.confirmations,
      (key, _, row) => key.1 == tx.user_id and (row is none or row?.owner == tx.user_id),
    )
    kept_own_calls = tx.keeps_rule("nobody confirms for another person", only_own_calls)
    proved require kept_own_calls

    from_the_crew = replies.all_changes(before.replies, (key, _, _) => before.crew.has(key.1))
    kept_crew_only = tx.keeps_rule("only someone in the crew can answer", from_the_crew)
    proved require kept_crew_only

    same_days = gigs.all_changes(before.gigs, (id, old_gig, new_gig) => {
      old_gig is none
        or old_gig?.details.day == new_gig?.details.day
        or replies.count_under(id) == 0
    })

    kept_days = tx.keeps_rule("nobody's answer is moved to another day", same_days)
    proved require kept_days

    kept_history =
      tx.keeps_rule("a closed gig never changes", changes_only_open_gigs(before, after, tx.now))
    proved require kept_history

    // So a reply never comes back to what an earlier screen showed.
    moves_on = replies.all_changes(before.replies, (_, old_reply, new_reply) => {
      earlier = old_reply else return true
      new_reply is some(later) and later.revision > earlier.revision
    })

    kept_order = tx.keeps_rule("a reply is only replaced by a later one", moves_on)
    proved require kept_order

    kept_playable = tx.keeps_rule(
      "only a playable routine is added to a set list",
      adds_only_playable(before, after),
    )
    proved require kept_playable

    kept_absent = tx.keeps_rule(
      "an edit doesn't take a part from someone who is out of the crew",
      spares_the_absent(before, after),
    )
    proved require kept_absent

    deletes_none_listed = routines.all_changes(before.routines, (id, _, routine) => {
      routine is not none or after.gig_that_lists(id, tx.now) is none
    })

    kept_listed = tx.keeps_rule("a routine in a coming set list isn't deleted", deletes_none_listed)
    proved require kept_listed

    kept_marks =
      tx.keeps_rule("a coming set list's casts and marks are true", has_true_lineups(after, tx.now))
    proved require kept_marks
  }
}

fn takes_no_name(before: State, after: State, id: Str) -> Bool {
  claim result
    == (after.crew_name_key(id) is none
      or after.crew_name_key(id) == before.crew_name_key(id)
      or every other: Text {
        other == id or after.crew_name_key(other) != after.crew_name_key(id)
      })

  key = after.crew_name_key(id) else return true
  before.crew_name_key(id) == key
    or after.crew.all().keys().all(other => other == id or after.crew_name_key(other) != key)
}

// Whether they have a leader's role that this change didn't give them.
fn is_leftover_leader(id: Str, role: Int, new_roles: [members.NewRole]) -> Bool {
  role >= Role.leader.rank() and not new_roles.any(it => it.id == id and it.role == role)
}

fn changes_only_open_gigs(before: State, after: State, now: Moment) -> Bool {
  after.gigs.all_old_rows(before.gigs, gig => gig.is_open(now))
    and after.replies.all_changes(before.replies, (key, _, _) => before.is_open(key.0, now))
    and after.notes.all_changes(before.notes, (key, _, _) => before.is_open(key.0, now))
    and after.confirmations.all_changes(
      before.confirmations,
      (key, _, _) => before.is_open(key.0, now),
    )
    and after.set_lists.all_changes(before.set_lists, (key, _, _) => before.is_open(key.0, now))
    and after.lineups.all_changes(
      before.lineups,
      (key, _, _) => before.is_open(key.0, now) or after.is_open(key.0, now),
    )
}

fn adds_only_playable(before: State, after: State) -> Bool {
  after.set_lists.all_changes(before.set_lists, (key, old_list, new_list) => {
    had: List<Text> = old_list?.routine_ids else []
    list = new_list else return true
    list.routine_ids.all(
      id => had.has(id)
        or (after.routines.get(id) is some(routine)
          and casting.is_playable(routine.parts, after.yeses(key.0)))
    )
  })
}

// A routine's form only shows the crew, so a leader can't have meant to take anyone else off a
// part.
fn spares_the_absent(before: State, after: State) -> Bool {
  after.routines.all_changes(before.routines, (_, old_routine, new_routine) => {
    (earlier, later) = (old_routine else return true, new_routine else return true)
    earlier.parts.all(
      was => later.parts.all(
        part => part.id != was.id
          or was.known_by.all(id => before.crew.has(id) or part.known_by.has(id))
      )
    )
  })
}

fn has_true_lineups(db: State, now: Moment) -> Bool {
  claim result == every gig_id: Text {
    if db.is_open(gig_id, now) { lineups.is_up_to_date(db, gig_id) }
  }

  db.open_gig_ids(now).all(gig_id => {
    yeses = db.yeses(gig_id)
    db.listed_routine_ids(gig_id)
      .all(id => is_true_lineup(db.lineups.get((gig_id, id)), db.routines.get(id), yeses))
  })
}

fn is_true_lineup(saved: Lineup?, listed: Routine?, yeses: [Text]) -> Bool {
  claim result == lineups.is_right(saved, listed, yeses)
  claim never panics except ["deep recursion"]

  lineup = saved else return listed is none
  routine = listed else return lineups.is_vacant(lineup)
  casting.passes_as_sound(lineups.cast_of(lineup), routine.parts, yeses)
    and lineups.is_broken(lineup) != casting.is_playable(routine.parts, yeses)
    and lineup.places.map(it => (it.part_id, it.part))
      == routine.parts.map(it => (it.id, Text(it.name)))
}
