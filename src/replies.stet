// Each dancer's yes or no to a gig.
import calls { Seen }
import time
import server/backend { Now, Tx, User }
import server/private_rows { Private }
import ./access { Viewer }
import ./call_sheets { last_confirmed }
import ./crew { Dancer }
import ./state { Call, Confirmation, Gig, Reply, State }

pub type Answer = state.Answer
pub type Press = state.Press

// What a dancer sees as they answer. It's sent back with the answer, so that nobody agrees to a
// time or a place that they weren't shown, and an answer that arrives late can't undo a newer one.
pub data Question {
  gig_id: Text,
  day: time.Date,
  starts: time.TimeOfDay,
  venue: Text,
  my_answer: Answer?,
  revision: Int,
}

// `answer` and `answered_at` are none for someone who is silent.
pub data RollEntry { dancer: Dancer, answer: Answer?, answered_at: Moment? }

pub fn question(db: State, viewer: Viewer, gig_id: Str, gig: Gig) -> Question {
  state.GigDetails { day, starts, venue, .. } = gig.details
  reply = access.reply(db, viewer, gig_id, viewer.id)
  Question {
    gig_id,
    day,
    starts,
    venue,
    my_answer: reply?.answer,
    revision: reply?.revision else 0,
  }
}

export query my_question(user: User, db: State, gig_id: Text) -> Question {
  viewer = access.viewer(db, user)
  question(db, viewer, gig_id, access.gig(db, viewer, gig_id))
}

// For an open gig that's the whole crew. A closed one keeps those who answered, whoever has joined
// or left since.
pub fn roll_of(db: State, viewer: Viewer, gig_id: Str, now: Moment) -> List<RollEntry> {
  ids = if access.gig(db, viewer, gig_id).is_open(now) {
    access.crew_ids(db, viewer)
  } else {
    access.replier_ids(db, viewer, gig_id)
  }

  crew.named(db, ids).map(dancer => {
    reply = access.reply(db, viewer, gig_id, dancer.id)
    RollEntry { dancer, answer: reply?.answer, answered_at: reply?.at }
  })
}

export query roll(user: User, db: State, now: Now, gig_id: Text) -> List<RollEntry> {
  roll_of(db, access.viewer(db, user), gig_id, now)
}

pub data Receipt { is_note_removed: Bool }

// It takes no dancer's id, since a reply is always the caller's own. An answer with no `press` is
// taken to come from a screen of its own.
export mutation send(
  user: User,
  edit db: State,
  edit tx: Tx,
  seen: Seen<Question>,
  answer: Answer,
  press: Press? = none,
) -> Receipt {
  spec earlier = (old db).replies.row((seen.value.gig_id, user.id))

  // Nothing about the routines or the set lists can stop a dancer from pulling out.
  claim succeeds == may_answer(old db, user.id, seen.value, answer, press, old tx.now)

  // Whoever can see their own answer to an open gig can pull out, whatever time and place they see.
  claim if answer is :no and sees_own_answer(old db, user.id, seen.value, old tx.now) { succeeds }

  // An answer is only reversed by someone who has seen it, or by a later press on its own screen.
  claim if succeeds and earlier is some(undone) and undone.answer != answer {
    (seen.value.my_answer == undone.answer and seen.value.revision == undone.revision)
      or (undone.press is some(first)
        and press is some(second)
        and first.screen_id == second.screen_id
        and first.number < second.number)
  }

  // Even the same answer again shuts out any yes that's still on its way from an earlier screen.
  claim if succeeds and user.id == tx.user_id {
    db.replies.row((seen.value.gig_id, user.id)) is some(saved)
      and saved.answer == answer
      and saved.press == press
      and saved.revision > (earlier?.revision else 0)
  }

  // A new yes confirms the time and venue that were shown, and no parts. A no forgets.
  claim if succeeds and user.id == tx.user_id {
    confirmed = last_confirmed(db, seen.value.gig_id, user.id)
    if answer is :no {
      confirmed is none
    } else if earlier?.answer == :yes {
      identical(db.confirmations, (old db).confirmations)
    } else {
      confirmed == Call { starts: seen.value.starts, venue: seen.value.venue, parts: [] }
    }
  }

  // The dancer is told exactly when their note has gone.
  claim if succeeds and user.id == tx.user_id {
    own = (seen.value.gig_id, user.id)
    result.is_note_removed == ((old db).notes.row(own) is not none and db.notes.row(own) is none)
  }

  (viewer, gig_id) = (access.viewer(db, user), seen.value.gig_id)
  asked = question(db, viewer, gig_id, access.open_gig(db, viewer, gig_id, tx.now))
  check_not_too_late(seen, answer, press, asked, access.reply(db, viewer, gig_id, viewer.id))

  key = (gig_id, tx.user_id)
  update_confirmation(edit db, key, answer, asked)
  is_note_removed = remove_reason_for_no(edit db, key, answer)
  save_reply(edit db, key, answer, press, tx.now)
  Receipt { is_note_removed }
}

// Refuses a press that something has overtaken. `seen` is what its screen showed, and `asked` and
// `standing` are the question and the reply as they are now.
fn check_not_too_late(
  seen: Seen<Question>,
  answer: Answer,
  press: Press?,
  asked: Question,
  standing: Reply?,
) {
  if answer is :no and standing is some(reply) and may_be_newer_yes(reply, seen.value, press) {
    fail calls.invalid(
      "You're still in, since you've also said yes. To pull out, press “No, I can't” again."
    ).with_code("changed_elsewhere")
  }

  // Any change stops a yes, but a no only has to be for the right day.
  if answer is :yes or seen.value.day != asked.day {
    seen.check_unchanged(
      asked,
      message: "The gig or your answer has just changed. Have a look, and answer again.",
    )
  }
}

// A no is known to be the newer only if its screen had shown the yes, or had sent it.
fn may_be_newer_yes(standing: Reply, shown: Question, no_press: Press?) -> Bool {
  was_shown = shown.my_answer == :yes and shown.revision == standing.revision
  was_sent = (standing.press, no_press) is (some(yes), some(no))
    and yes.screen_id == no.screen_id
    and yes.number < no.number
  standing.answer is :yes and not was_shown and not was_sent
}

// A gig's id, and a dancer's.
type Key = (Text, Text)

fn update_confirmation(edit db: State, key: Key, answer: Answer, asked: Question) {
  if answer is :no {
    db.confirmations.remove(key)
  } else if asked.my_answer != :yes {
    // They've seen the time and the venue, but no parts yet.
    call = Call { starts: asked.starts, venue: asked.venue, parts: [] }
    db.confirmations.put(key, Private(key.1, Confirmation { call }))
  }
}

// The note that went with a no doesn't hold after a yes. Returns whether there was one to remove.
// It goes by the earlier reply, so it has to come before `save_reply`.
fn remove_reason_for_no(edit db: State, key: Key, answer: Answer) -> Bool {
  is_stale = answer is :yes and db.replies.get(key)?.answer == :no and db.notes.has(key)
  if is_stale { db.notes.remove(key) }
  is_stale
}

fn save_reply(edit db: State, key: Key, answer: Answer, press: Press?, now: Moment) {
  var reply = db.replies.get(key) else Reply { answer, at: now }
  if reply.answer != answer { reply = Reply { ..reply, answer, at: now } }
  db.replies.put(key, Reply { ..reply, revision: reply.revision + 1, press })
}

// ## The rules for an answer

spec fn may_answer(
  db: State,
  dancer_id: Str,
  shown: Question,
  answer: Answer,
  press: Press?,
  now: Moment,
) -> Bool {
  gig = db.gigs.row(shown.gig_id) else return false
  reply = db.replies.row((shown.gig_id, dancer_id))
  is_reply_shown = shown.my_answer == reply?.answer and shown.revision == (reply?.revision else 0)
  follows_own_press = reply?.press is some(last)
    and press is some(this)
    and last.screen_id == this.screen_id
    and last.number < this.number
  db.crew.row(dancer_id) is not none
    and gig.is_open(now)
    and shown.day == gig.details.day
    and match answer {
      :yes =>
        shown.starts == gig.details.starts and shown.venue == gig.details.venue and is_reply_shown
      :no => reply?.answer != :yes or is_reply_shown or follows_own_press
    }
}

spec fn sees_own_answer(db: State, dancer_id: Str, shown: Question, now: Moment) -> Bool {
  reply = db.replies.row((shown.gig_id, dancer_id))
  db.crew.row(dancer_id) is not none
    and db.is_open(shown.gig_id, now)
    and db.gigs.row(shown.gig_id)?.details.day == shown.day
    and (shown.my_answer, shown.revision) == (reply?.answer, reply?.revision else 0)
}
