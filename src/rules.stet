// The rules that every change has to follow, under the headings that they have in NOTES.md.
part of state

pub State is saved_state.Stored {
  keeps_members = true
  keeps_jobs = true
  staff_role = Role.leader.rank()  // The lowest rank for an export that takes `Staff`.

  fn add_to_change(before: State, edit after: State, edit tx: Tx) {
    // This rule comes before the refresh, which may move dancers after anyone's change.
    kept = tx.keeps_rule(
      "only a leader chooses who dances a part",
      is_unchanged(before.lineups, after.lineups) or tx.role >= Role.leader.rank(),
    )
    proved require kept

    lineups.refresh(edit after, tx.now)
  }

  // This runs after every change, whichever mutation, job or sign-up made it. If a rule is broken,
  // nothing is saved. A `proved require` also has `stet prove` show that no change can break it.
  // The rules are listed in this one body, since that's where `stet review` looks for them. Each
  // one's test is a function below, under the same heading.
  fn rules(before: State, after: State, edit tx: Tx) {
    // A new table won't compile until it's listed here, so that its rules aren't forgotten.
    State {
      names: _,
      crew: _,
      routines: _,
      gigs: _,
      replies: _,
      notes: _,
      set_lists: _,
      lineups: _,
      confirmations: _,
    } = after

    // ## Who may see and do what
    // A rule can't see what's sent, so access.stet decides who may see what.
    is_leader = tx.role >= Role.leader.rank()

    var kept = tx.keeps_rule(
      "only a leader changes who is in the crew",
      is_unchanged(before.crew, after.crew) or is_leader,
    )
    proved require kept

    kept = tx.keeps_rule(
      "only a leader sets someone else's name",
      edits_own_name(before, after, tx.user_id) or is_leader,
    )
    proved require kept

    kept = tx.keeps_rule(
      "only a leader changes a routine",
      is_unchanged(before.routines, after.routines) or is_leader,
    )
    proved require kept

    kept = tx.keeps_rule(
      "only a leader changes a gig",
      is_unchanged(before.gigs, after.gigs) or is_leader,
    )
    proved require kept

    kept = tx.keeps_rule(
      "only a leader changes a set list",
      is_unchanged(before.set_lists, after.set_lists) or is_leader,
    )
    proved require kept

    kept = tx.keeps_rule(
      "dancers change only their own replies",
      edits_own_replies_and_notes(before, after, tx.user_id),
    )
    proved require kept

    kept = tx.keeps_rule(
      "nobody confirms for another person",
      edits_own_confirmations(before, after, tx.user_id),
    )
    proved require kept

    kept =
      tx.keeps_rule("only someone in the crew can answer", only_the_crew_answers(before, after))
    proved require kept

    // ## The crew

    kept =
      tx.keeps_rule("nobody in the crew is given another's name", keeps_names_apart(before, after))
    proved require kept

    kept = tx.keeps_rule(
      "an edit doesn't take a part from someone who is out of the crew",
      spares_the_absent(before, after),
    )
    proved require kept

    // The prover can't follow a role, so this one is only guarded. The proof just shows that it
    // never stops a change that leaves the crew alone, such as an answer.
    enter_as_dancers = all_enter_as_dancers(before, after, tx)
    tx.guard_rule("nobody enters the crew as a leader unless they're made one", enter_as_dancers)
    same_crew = is_unchanged(before.crew, after.crew)
    proved require enter_as_dancers or not same_crew

    // ## Gigs

    kept =
      tx.keeps_rule("nobody's answer is moved to another day", keeps_answered_days(before, after))
    proved require kept

    kept =
      tx.keeps_rule("a closed gig never changes", changes_only_open_gigs(before, after, tx.now))
    proved require kept

    // ## Replies

    kept =
      tx.keeps_rule("a reply is only replaced by a later one", revisions_only_rise(before, after))
    proved require kept

    kept = tx.keeps_rule(
      "an answer removes a note just if it's a yes after a no",
      notes_follow_answers(before, after),
    )
    proved require kept

    // ## Set lists, and their casting

    kept = tx.keeps_rule(
      "only a playable routine is added to a set list",
      adds_only_playable(before, after),
    )
    proved require kept

    kept = tx.keeps_rule(
      "a routine in a coming set list isn't deleted",
      deletes_none_listed(before, after, tx.now),
    )
    proved require kept

    kept = tx.keeps_rule(
      "a coming set list's casts and marks are true",
      open_gigs_pass_as_true(after, tx.now),
    )
    proved require kept
  }
}

// ## Who may see and do what

fn is_unchanged<K: store.SavedKey, V: Copy + Owned + Equal, By: store.Indexes<K, V>>(
  before: store.Table<K, V, store.InMemory, By>,
  after: store.Table<K, V, store.InMemory, By>,
) -> Bool {
  after.all_changes(before, (_, _, _) => false)
}

fn edits_own_name(before: State, after: State, user_id: Str) -> Bool {
  after.names.all_changes(before.names, (id, _, _) => id == user_id)
}

fn edits_own_replies_and_notes(before: State, after: State, user_id: Str) -> Bool {
  after.replies.all_changes(before.replies, (key, _, _) => key.1 == user_id)
    and after.notes.all_changes(
      before.notes,
      (key, _, note) => key.1 == user_id and (note is none or note?.owner == user_id),
    )
}

fn edits_own_confirmations(before: State, after: State, user_id: Str) -> Bool {
  after.confirmations.all_changes(
    before.confirmations,
    (key, _, row) => key.1 == user_id and (row is none or row?.owner == user_id),
  )
}

fn only_the_crew_answers(before: State, after: State) -> Bool {
  after.replies.all_changes(before.replies, (key, _, _) => before.crew.has(key.1))
}

// ## The crew

// Two who were saved with one name before this rule may keep it.
fn keeps_names_apart(before: State, after: State) -> Bool {
  after.names.all_changes(before.names, (id, _, _) => takes_no_name(before, after, id))
    and after.crew.all_changes(before.crew, (id, _, _) => takes_no_name(before, after, id))
}

fn takes_no_name(before: State, after: State, id: Str) -> Bool {
  claim result
    == (after.crew_name_key(id) is none
      or after.crew_name_key(id) == before.crew_name_key(id)
      or every other: Text {
        other == id or after.crew_name_key(other) != after.crew_name_key(id)
      })

  key = after.crew_name_key(id) else return true
  before.crew_name_key(id) == key
    or after.crew.all().keys().all(other => other == id or after.crew_name_key(other) != key)
}

// A routine's form only shows the crew, so a leader can't have meant to take anyone else off a
// part.
fn spares_the_absent(before: State, after: State) -> Bool {
  after.routines.all_changes(before.routines, (_, old_routine, new_routine) => {
    (earlier, later) = (old_routine else return true, new_routine else return true)
    earlier.parts.all(
      was => later.parts.all(
        part => part.id != was.id
          or was.known_by.all(id => before.crew.has(id) or part.known_by.has(id))
      )
    )
  })
}

// The first leader adds themselves.
fn all_enter_as_dancers(before: State, after: State, tx: Tx) -> Bool {
  after.crew.all_changes(before.crew, (id, was, _) => {
    was is not none
      or id == tx.user_id
      or not is_leftover_leader(id, tx.members.get(id)?.role else 0, tx.members.new_roles())
  })
}

// Whether they have a leader's role that this change didn't give them.
fn is_leftover_leader(id: Str, role: Int, new_roles: [members.NewRole]) -> Bool {
  role >= Role.leader.rank() and not new_roles.any(it => it.id == id and it.role == role)
}

// ## Gigs

fn keeps_answered_days(before: State, after: State) -> Bool {
  after.gigs.all_changes(before.gigs, (id, old_gig, new_gig) => {
    old_gig is none
      or old_gig?.details.day == new_gig?.details.day
      or after.replies.count_under(id) == 0
  })
}

fn changes_only_open_gigs(before: State, after: State, now: Moment) -> Bool {
  after.gigs.all_old_rows(before.gigs, gig => gig.is_open(now))
    and after.replies.all_changes(before.replies, (key, _, _) => before.is_open(key.0, now))
    and after.notes.all_changes(before.notes, (key, _, _) => before.is_open(key.0, now))
    and after.confirmations.all_changes(
      before.confirmations,
      (key, _, _) => before.is_open(key.0, now),
    )
    and after.set_lists.all_changes(before.set_lists, (key, _, _) => before.is_open(key.0, now))
    and after.lineups.all_changes(
      before.lineups,
      (key, _, _) => before.is_open(key.0, now) or after.is_open(key.0, now),
    )
}

// ## Replies

// So a reply never comes back to what an earlier screen showed.
fn revisions_only_rise(before: State, after: State) -> Bool {
  after.replies.all_changes(before.replies, (_, old_reply, new_reply) => {
    earlier = old_reply else return true
    new_reply is some(later) and later.revision > earlier.revision
  })
}

fn notes_follow_answers(before: State, after: State) -> Bool {
  after.replies.all_changes(before.replies, (key, old_reply, new_reply) => {
    if old_reply?.answer == :no and new_reply?.answer == :yes { return not after.notes.has(key) }
    after.notes.all_changes(before.notes, (changed, _, _) => changed != key)
  })
}

// ## Set lists, and their casting

fn adds_only_playable(before: State, after: State) -> Bool {
  after.set_lists.all_changes(before.set_lists, (key, old_list, new_list) => {
    had: List<Text> = old_list?.routine_ids else []
    list = new_list else return true
    list.routine_ids.all(
      id => had.has(id)
        or (after.routines.get(id) is some(routine)
          and casting.is_playable(routine.parts, after.yeses(key.0)))
    )
  })
}

fn deletes_none_listed(before: State, after: State, now: Moment) -> Bool {
  after.routines.all_changes(before.routines, (id, _, routine) => {
    routine is not none or after.gig_that_lists(id, now) is none
  })
}

// Runs `lineups.are_true_as_saved`, which is only specified, for every open gig.
fn open_gigs_pass_as_true(db: State, now: Moment) -> Bool {
  claim result == every gig_id: Text {
    if db.is_open(gig_id, now) { lineups.are_true_as_saved(db, gig_id) }
  }

  db.open_gig_ids(now).all(gig_id => {
    yeses = db.yeses(gig_id)
    db.listed_routine_ids(gig_id)
      .all(id => passes_as_true_or_vacant(db.lineups.get((gig_id, id)), db.routines.get(id), yeses))
  })
}

// Runs `lineups.is_true_or_vacant`, which is only specified.
fn passes_as_true_or_vacant(saved: Lineup?, listed: Routine?, yeses: [Text]) -> Bool {
  claim result == lineups.is_true_or_vacant(saved, listed, yeses)
  claim never panics except ["deep recursion"]

  lineup = saved else return listed is none
  routine = listed else return lineups.is_vacant(lineup)
  casting.passes_as_sound(lineups.cast_of(lineup), routine.parts, yeses)
    and lineups.is_broken(lineup) != casting.is_playable(routine.parts, yeses)
    and lineup.places.map(it => (it.part_id, it.part))
      == routine.parts.map(it => (it.id, Text(it.name)))
}
