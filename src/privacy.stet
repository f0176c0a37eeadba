// Proves what the queries don't give away. Nothing calls this code.
import calls { CallError }
import error
import server/backend { Now, User }
import server/private_rows { Private }
import ./access
import ./agenda
import ./call_sheets
import ./crew
import ./gigs
import ./notes
import ./outlook
import ./replies
import ./roles { Role }
import ./routines
import ./set_lists
import ./stakes
import ./state { Confirmation, Note, State }
import ./unconfirmed

// Every query about the crew that doesn't take `Staff`. Add a case for each new one.
pub type Query =
  | agenda
  | call(gig_id: Text)
  | crew
  | standings
  | gig(id: Text)
  | past_gigs(before: Text?)
  | notes(gig_id: Text)
  | outlook(gig_id: Text)
  | question(gig_id: Text)
  | roll(gig_id: Text)
  | routines
  | set_lists(gig_id: Text)
  | stakes(gig_id: Text)
  | unconfirmed(gig_id: Text)

type Sent =
  | agenda(agenda.Agenda)
  | call(call_sheets.CallSheet?)
  | crew(List<crew.Dancer>)
  | standings(List<crew.Standing>)
  | gig(gigs.ShownGig)
  | past_gigs(gigs.GigPage)
  | notes(List<notes.ShownNote>)
  | outlook(outlook.Outlook?)
  | question(replies.Question)
  | roll(List<replies.RollEntry>)
  | routines(List<routines.ShownRoutine>)
  | set_lists(List<set_lists.ShownSetList>)
  | stakes(stakes.Stakes)
  | unconfirmed(List<unconfirmed.Unconfirmed>?)
  | refusal(CallError)
  | bad_cursor(error.Error)

fn reply_to(asked: Query, user: User, db: State, now: Now) -> Sent {
  match asked {
    :agenda => :agenda(agenda.coming(user, db, now))
    :call(gig_id) => :call(call_sheets.mine(user, db, now, gig_id))
    :crew => :crew(crew.list(user, db))
    :standings => :standings(crew.standings(user, db))
    :gig(id) => :gig(gigs.one(user, db, now, id))
    :past_gigs(before) => :past_gigs(gigs.past(user, db, now, before))
    :notes(gig_id) => :notes(notes.of_gig(user, db, gig_id))
    :outlook(gig_id) => :outlook(outlook.of_gig(user, db, now, gig_id))
    :question(gig_id) => :question(replies.my_question(user, db, gig_id))
    :roll(gig_id) => :roll(replies.roll(user, db, now, gig_id))
    :routines => :routines(routines.list(user, db))
    :set_lists(gig_id) => :set_lists(set_lists.of_gig(user, db, now, gig_id))
    :stakes(gig_id) => :stakes(stakes.mine(user, db, gig_id))
    :unconfirmed(gig_id) => :unconfirmed(unconfirmed.of_gig(user, db, now, gig_id))
  }
}

fn sent_for(asked: Query, user: User, db: State, now: Now) -> Sent {
  reply_to(asked, user, db, now) catch failure {
    match failure {
      CallError(refusal) => :refusal(refusal)
      error.Error(refusal) => :bad_cursor(refusal)
    }
  }
}

// Someone who isn't in the crew gets the same refusal, whatever they ask and whatever is saved.
pub fn outsiders_learn_nothing(asked: Query, user: User, db: State, now: Now) -> ProofOnly<Bool>
    fails nothing {
  claim result

  if db.crew.has(user.id) { return proof_only(true) }
  sent = sent_for(asked, user, db, now)
  proof_only(identical(sent, Sent.refusal(calls.forbidden(access.not_let_in))))
}

// Writing, changing or removing a note makes no difference to what another dancer is sent.
pub fn a_note_changes_no_reply(
  asked: Query,
  user: User,
  edit db: State,
  now: Now,
  gig_id: Text,
  writer_id: Text,
  other: Note?,
) -> ProofOnly<Bool> fails nothing {
  claim result

  if user.id == writer_id or user.role >= Role.leader.rank() { return proof_only(true) }

  // rules.stet only lets a note be saved under its owner's id.
  key = (gig_id, writer_id)
  if db.notes.get(key) is some(saved) and saved.owner != writer_id { return proof_only(true) }

  before = sent_for(asked, user, db, now)
  if other is some(note) {
    db.notes.put(key, Private(writer_id, note))
  } else {
    db.notes.remove(key)
  }

  after = sent_for(asked, user, db, now)
  proof_only(identical(before, after))
}

// Whether a dancer has confirmed, and what, makes no difference to what another dancer is sent.
pub fn a_confirmation_changes_no_reply(
  asked: Query,
  user: User,
  edit db: State,
  now: Now,
  gig_id: Text,
  dancer_id: Text,
  other: Confirmation?,
) -> ProofOnly<Bool> fails nothing {
  claim result

  if user.id == dancer_id or user.role >= Role.leader.rank() { return proof_only(true) }

  before = sent_for(asked, user, db, now)
  if other is some(confirmation) {
    db.confirmations.put((gig_id, dancer_id), Private(dancer_id, confirmation))
  } else {
    db.confirmations.remove((gig_id, dancer_id))
  }

  after = sent_for(asked, user, db, now)
  proof_only(identical(before, after))
}
