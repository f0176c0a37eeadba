// These tests break each rule in rules.stet on purpose. The mutations never do, so nothing else
// would notice if a rule were weakened or removed.
import ./casting { parts_known_by }

const monday = Moment.epoch() + 96h
const next_week = monday + 168h

// Lindi leads a crew with Ann and Bo in it. Ann has said yes to Saturday's bash, and her solo is in
// its set list. Cy has a solo too, but has left.
fn sample_state() -> State {
  var sample = State {}
  for id in ["lindi", "ann", "bo"] { sample.crew.insert(id, monday) }
  sample.gigs.insert("bash", gig_in(5))
  sample.replies.insert(("bash", "ann"), reply(:yes, revision: 1))
  sample.routines.insert("ann's", solo_for("ann"))
  sample.routines.insert("bo's", solo_for("bo"))
  sample.routines.insert("cy's", solo_for("cy"))
  sample.set_lists.insert(("bash", "main"), SetList { name: "Main", routine_ids: ["ann's"] })
  lineups.refresh(edit sample, monday)
  sample
}

fn solo_for(id: Str) -> Routine {
  Routine { title: "Solo for {id}", seconds: 60, parts: parts_known_by([id]) }
}

fn gig_in(days: Int) -> Gig {
  starts = time.TimeOfDay.from_ms_since_midnight(0)
  Gig {
    details: GigDetails {
      title: "Bash",
      venue: "Orlando",
      day: today(monday + 24h * days),
      starts,
    },
  }
}

fn reply(answer: Answer, revision: Int = 2) -> Reply { Reply { answer, at: monday, revision } }

// Returns the rule that `user_id` would break by this edit, or "" if it's allowed.
fn rule_broken_by(user_id: Str, now: Moment = monday, make_edit: fn(edit State)) -> Text {
  role = if user_id == "lindi" { Role.leader } else { Role.dancer }
  before = sample_state()
  var after = copy before, tx = saved_state.fake_tx(user_id, now, role.rank())
  make_edit(edit after)
  saved_state.run_rules(before, after, edit tx)
  if tx.broken_rule is some(rule) { "{rule.text()}" } else { "" }
}

test "only a leader sets someone else's name" {
  expect rule_broken_by(each("ann", "lindi"), db => db.names.put("ann", "Ann")) == ""
  expect rule_broken_by("bo", db => db.names.put("ann", "Ann")).contains("someone else's name")
}

// Ann and Bo were saved as `ann` and `bo`. Cy, who has left, was called Ann.
fn is_naming_refused(ann: UserName, bo: UserName, make_edit: fn(edit State)) -> Bool {
  var before = sample_state()
  before.names.put("ann", ann)
  before.names.put("bo", bo)
  before.names.put("cy", "Ann")
  var after = copy before, tx = saved_state.fake_tx("lindi", monday, Role.leader.rank())
  make_edit(edit after)
  saved_state.run_rules(before, after, edit tx)
  tx.broken_rule is some(rule) and "{rule.text()}".contains("another's name")
}

test "nobody in the crew is given another's name" {
  expect is_naming_refused("Ann", "Bo", db => db.names.put("bo", each("Ann", " aNN ")))
  expect is_naming_refused("Zoë", "Bo", db => db.names.put("bo", "ZOË"))
  expect is_naming_refused("Ann", "Bo", db => db.crew.put("cy", monday))
  expect not is_naming_refused("Ann", "Bo", db => db.names.put("bo", each("BO", "Ann M")))
  expect not is_naming_refused("Ann", "Bo", db => db.names.put("cy", "Bo"))
  expect not is_naming_refused("Amy", "Bo", db => db.names.put("bo", "Ann"))
}

test "two who already have one name can keep it, but a third can't take it" {
  expect not is_naming_refused("Ann", "Ann", db => db.names.put("bo", each("ANN", "Bo")))
  expect not is_naming_refused("Ann", "Ann", db => db.names.put("lindi", "Lindi"))
  expect is_naming_refused("Ann", "Ann", db => db.names.put("lindi", "Ann"))
}

test "only a leader changes who is in the crew" {
  expect rule_broken_by("lindi", db => db.crew.put("cy", monday)) == ""
  expect rule_broken_by(each("ann", "cy"), db => db.crew.put("cy", monday)).contains("in the crew")
  expect rule_broken_by("ann", db => db.crew.remove("bo")).contains("in the crew")
}

// A fake Tx can't have a member from an earlier change, so this calls the rule.
test "nobody enters the crew as a leader unless they're made one" {
  leader = Role.leader.rank()
  promotion = members.NewRole { id: "cy", role: leader }
  expect is_leftover_leader("cy", leader, []) and is_leftover_leader("di", leader, [promotion])
  expect not is_leftover_leader("cy", leader, [promotion])
  expect not is_leftover_leader("cy", Role.dancer.rank(), [])
}

test "only a leader changes a routine" {
  solo = solo_for("lindi")
  expect rule_broken_by("lindi", db => db.routines.put("solo", solo)) == ""
  expect rule_broken_by("ann", db => db.routines.put("solo", solo)).contains("changes a routine")
}

test "only a leader changes a gig" {
  expect rule_broken_by("lindi", db => db.gigs.put("new", gig_in(6))) == ""
  expect rule_broken_by("ann", db => db.gigs.put("new", gig_in(6))).contains("changes a gig")
}

test "dancers change only their own replies" {
  expect rule_broken_by("bo", db => db.replies.put(("bash", "bo"), reply(:no))) == ""
  other = each("bo", "lindi")
  expect rule_broken_by(other, db => db.replies.put(("bash", "ann"), reply(:no)))
    .contains("own replies")
  expect rule_broken_by(other, db => db.replies.remove(("bash", "ann"))).contains("own replies")
  expect rule_broken_by("ann", db => db.replies.put(("bash", "bo"), reply(:yes)))
    .contains("own replies")
}

test "dancers write only their own notes" {
  (hers, his) = (Private("ann", Note { text: "Late" }), Private("bo", Note { text: "Late" }))
  expect rule_broken_by("ann", db => db.notes.put(("bash", "ann"), hers)) == ""
  expect rule_broken_by("lindi", db => db.notes.put(("bash", "ann"), hers)).contains("their own")
  expect rule_broken_by(each("ann", "bo"), db => db.notes.put(("bash", "ann"), his))
    .contains("their own")
}

// Ann has a note, and answers again.
fn is_note_change_refused(was: Answer, now: Answer, removes_note: Bool) -> Bool {
  var before = sample_state()
  before.replies.put(("bash", "ann"), reply(was, revision: 1))
  before.notes.put(("bash", "ann"), Private("ann", Note { text: "Funeral" }))
  var after = copy before, tx = saved_state.fake_tx("ann", monday, Role.dancer.rank())
  after.replies.put(("bash", "ann"), reply(now))
  if removes_note { after.notes.remove(("bash", "ann")) }
  saved_state.run_rules(before, after, edit tx)
  tx.broken_rule is some(rule) and "{rule.text()}".contains("removes a note")
}

test "an answer removes a note just if it's a yes after a no" {
  (was, now, should_go) = each(
    (Answer.no, Answer.yes, true),
    (Answer.yes, Answer.no, false),
    (Answer.yes, Answer.yes, false),
    (Answer.no, Answer.no, false),
  )
  expect not is_note_change_refused(was, now, should_go)
  expect is_note_change_refused(was, now, not should_go)
}

fn confirmed_by(id: Str) -> Private<Confirmation> {
  call = Call { starts: gig_in(5).details.starts, venue: "Orlando", parts: [] }
  Private(id, Confirmation { call })
}

test "nobody confirms for another person" {
  key = (Text("bash"), Text("ann"))
  hers = confirmed_by("ann")
  expect rule_broken_by("ann", db => db.confirmations.put(key, hers)) == ""
  other = each("bo", "lindi")
  expect rule_broken_by(other, db => db.confirmations.put(key, hers)).contains("nobody confirms")
  expect rule_broken_by(each("ann", other), db => db.confirmations.put(key, confirmed_by(other)))
    .contains("nobody confirms")
}

test "only someone in the crew can answer" {
  expect rule_broken_by("cy", db => db.replies.put(("bash", "cy"), reply(:yes)))
    .contains("can answer")
}

test "a reply is only replaced by a later one" {
  stale = reply(:no, revision: each(0, 1))
  expect rule_broken_by("ann", db => db.replies.put(("bash", "ann"), stale)).contains("a later one")
  expect rule_broken_by("ann", db => db.replies.remove(("bash", "ann"))).contains("a later one")
}

test "nobody's answer is moved to another day" {
  expect rule_broken_by("lindi", db => db.gigs.put("bash", gig_in(6))).contains("another day")
}

test "a closed gig never changes" {
  called_off = Gig { ..gig_in(5), is_called_off: true }
  expect rule_broken_by("lindi", next_week, db => db.gigs.put("bash", called_off))
    .contains("closed gig")
  expect rule_broken_by("ann", next_week, db => db.replies.remove(("bash", "ann")))
    .contains("closed gig")
  hers = confirmed_by("ann")
  expect rule_broken_by("ann", next_week, db => db.confirmations.put(("bash", "ann"), hers))
    .contains("closed gig")
}

test "a closed gig's set lists and lineups never change" {
  expect rule_broken_by("lindi", next_week, db => db.set_lists.remove(("bash", "main")))
    .contains("closed gig")
  expect rule_broken_by("lindi", next_week, db => db.lineups.remove(("bash", "ann's")))
    .contains("closed gig")
}

test "only a leader changes a set list, and adds only what's playable" {
  expect rule_broken_by("lindi", db => db.set_lists.remove(("bash", "main"))) == ""
  expect rule_broken_by("ann", db => db.set_lists.remove(("bash", "main")))
    .contains("changes a set list")
  longer = SetList { name: "Main", routine_ids: ["ann's", each("bo's", "nobody's")] }
  expect rule_broken_by("lindi", db => db.set_lists.put(("bash", "main"), longer))
    .contains("playable")
}

test "an edit doesn't take a part from someone who is out of the crew" {
  expect rule_broken_by("lindi", db => db.routines.put("bo's", solo_for("lindi"))) == ""
  expect rule_broken_by("lindi", db => db.routines.put("cy's", solo_for("lindi")))
    .contains("out of the crew")
  expect rule_broken_by("lindi", db => db.routines.remove("cy's")) == ""
}

test "a routine in a coming set list isn't deleted" {
  expect rule_broken_by("lindi", db => db.routines.remove("ann's")).contains("isn't deleted")
  expect rule_broken_by("lindi", next_week, db => db.routines.remove("ann's")) == ""
}

// `run_rules` would refresh the lineups first, as every real change does, so this calls the rule.
fn passes_without_refresh(make_edit: fn(edit State)) -> Bool {
  var after = sample_state()
  make_edit(edit after)
  open_gigs_pass_as_true(after, monday)
}

test "a withdrawal isn't saved without its mark" {
  expect not passes_without_refresh(db => db.replies.put(("bash", "ann"), reply(:no)))
  expect not passes_without_refresh(db => db.crew.remove("ann"))
  expect rule_broken_by("ann", db => db.replies.put(("bash", "ann"), reply(:no))) == ""
}

test "a set list that can be danced isn't marked" {
  marked = lineups.recast(none, solo_for("ann"), [])
  expect not passes_without_refresh(db => db.lineups.put(("bash", "ann's"), marked))
  expect passes_without_refresh(db => db.crew.remove("bo"))
}

// The duet can be danced only with Bo first and Ann second.
fn passes_with_duet(dancer_ids: [Str], part_ids: [Int] = [0, 1]) -> Bool {
  passes_without_refresh(db => {
    parts = parts_known_by(["ann bo cy lindi", "ann"])
    db.routines.put("ann's", Routine { title: "Duet", seconds: 60, parts })
    for id in ["bo", "cy"] { db.replies.put(("bash", id), reply(:yes)) }
    places = List.filled_by(dancer_ids.size, i => Place {
      part_id: part_ids[i],
      part: "Part {i + 1}",
      dancer_id: Text(dancer_ids[i]),
    })

    db.lineups.put(("bash", "ann's"), Lineup { title: "Duet", seconds: 60, places, missed_ids: [] })
  })
}

test "a saved cast has each part, with its own dancer who knows it and has said yes" {
  expect passes_with_duet(["bo", "ann"])
  expect not passes_with_duet(["ann", "bo"])  // Bo doesn't know the part.
  expect not passes_with_duet(["ann", "ann"])
  expect not passes_with_duet(["lindi", "ann"])  // Lindi is silent.
  expect not passes_with_duet(["cy", "ann"])     // Cy isn't in the crew.
  expect not passes_with_duet(["bo"])
  expect not passes_with_duet(["bo", "ann"], part_ids: [1, 0])
}

test "a listed routine has a lineup, which is empty if the routine is gone" {
  expect not passes_without_refresh(db => db.lineups.remove(("bash", "ann's")))
  expect not passes_without_refresh(db => db.routines.remove("ann's"))
}

test "only a leader chooses who dances a part" {
  chosen = lineups.recast(none, solo_for("bo"), ["bo"])
  choosing = rule_broken_by(each("ann", "bo"), db => db.lineups.put(("bash", "ann's"), chosen))
  expect choosing.contains("who dances a part")
  expect rule_broken_by("ann", db => db.lineups.remove(("bash", "ann's"))).contains("who dances")
  expect rule_broken_by("lindi", db => db.lineups.put(("bash", "ann's"), chosen)) == ""
}
