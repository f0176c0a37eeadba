// A few words that go with a reply, such as why a dancer can't come. They may be personal, so only
// their writer and the leaders can read them.
import calls { Edit }
import server/backend { Tx, User }
import server/private_rows { Private }
import ./access
import ./state { Note, State }

pub type NoteText = state.ShortText
pub data ShownNote { dancer_id: Text, text: NoteText }

export query of_gig(user: User, db: State, gig_id: Text) -> List<ShownNote> {
  viewer = access.viewer(db, user)
  ids = access.replier_ids(db, viewer, gig_id)
  shown(ids, ids.map(id => access.note(db, viewer, gig_id, id)))
}

fn shown(dancer_ids: [Text], found: [Note?]) -> List<ShownNote> {
  var notes = List<ShownNote>()
  for at, note in found {
    if note is some(Note { text }) { notes.push(ShownNote { dancer_id: dancer_ids[at], text }) }
  }

  notes
}

export mutation write(
  user: User,
  edit db: State,
  edit tx: Tx,
  gig_id: Text,
  change: Edit<NoteText>,
) -> NoteText {
  // A note goes only if its writer has cleared it.
  claim every key: (Text, Text) {
    if (old db).notes.row(key) is not none and db.notes.row(key) is none {
      succeeds and key == (gig_id, tx.user_id) and result == ""
    }
  }

  viewer = access.viewer(db, user)
  _ = access.open_gig(db, viewer, gig_id, tx.now)
  if access.reply(db, viewer, gig_id, viewer.id) is none {
    fail calls.invalid("Answer yes or no first.")
  }

  text = change.over(access.note(db, viewer, gig_id, viewer.id)?.text else "")
  if text.is_blank() {
    db.notes.remove((gig_id, tx.user_id))
    return ""
  }

  db.notes.put((gig_id, tx.user_id), Private(tx.user_id, Note { text }))
  text
}
