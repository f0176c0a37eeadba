// Who may see and do what. Queries and mutations get their rows from these functions, and don't
// test the user themselves. What only a leader may do is an export that takes `Staff`.
import calls
import extra/text_order
import server/backend { Staff, User }
import server/private_rows { Private }
import server/store
import ./call_sheets
import ./lineups
import ./roles { Role }
import ./state { Call, Gig, Lineup, Note, Reply, Routine, SetList, State }

// A caller who is in the crew. Only this module can make one, so a query can't skip the check.
pub check Viewer { pub readonly id: Text, pub readonly is_leader: Bool }

pub const not_let_in = "You've signed up. Now ask the crew's leader to let you in."

pub fn viewer(db: State, user: User) -> Viewer {
  claim succeeds == db.crew.has(user.id)
  claim if succeeds {
    result.id == user.id and result.is_leader == (user.role >= Role.leader.rank())
  }

  if not db.crew.has(user.id) { fail calls.forbidden(not_let_in) }
  Viewer { id: user.id, is_leader: is_leader(user) }
}

pub fn leader(staff: Staff) -> Viewer { Viewer { id: staff.id, is_leader: true } }

pub fn is_leader(user: User) -> Bool { user.role >= Role.leader.rank() }

pub fn crew_ids(db: State, _viewer: Viewer) -> List<Text> { db.crew.all().keys() }

// Every routine and its id, in order of title.
pub fn routines(db: State, _viewer: Viewer) -> List<(Text, Routine)> {
  claim is_permutation(result, db.routines.entries())

  var all = db.routines.all().to_list()
  text_order.sort_by(edit all, row => row.1.title)
  all
}

pub fn routine(db: State, _viewer: Viewer, id: Str) -> Routine {
  db.routines.get(id) else fail calls.not_found("That routine has been deleted.")
}

pub fn routine_if_kept(db: State, _viewer: Viewer, id: Str) -> Routine? { db.routines.get(id) }

pub fn gigs_by_date(
  db: State,
  _viewer: Viewer,
) -> store.Iter<Text, Gig, store.InMemory, store.ByIndex<Moment>> {
  from db
  claim not result.has_started

  db.gigs.all_by(it => it.start)
}

pub fn gig(db: State, _viewer: Viewer, id: Str) -> Gig {
  db.gigs.get(id) else fail calls.not_found("There's no such gig.")
}

// Returns a gig that may still be answered or changed.
pub fn open_gig(db: State, viewer: Viewer, id: Str, now: Moment) -> Gig {
  found = gig(db, viewer, id)
  if found.is_called_off { fail calls.invalid("That gig has been called off.") }
  if not found.is_open(now) { fail calls.invalid("That gig is over.") }
  found
}

pub fn reply(db: State, _viewer: Viewer, gig_id: Str, dancer_id: Str) -> Reply? {
  db.replies.get((gig_id, dancer_id))
}

// This is the only way to look inside a note or a confirmation, as main.stet claims.
pub fn opened<T: Copy + Owned>(viewer: Viewer, stored: Private<T>) -> T? {
  claim (result is not none) == (viewer.is_leader or stored.owner == viewer.id)

  if not viewer.is_leader and stored.owner != viewer.id { return none }
  stored.read(private_rows.read_as(stored.owner))
}

pub fn note(db: State, viewer: Viewer, gig_id: Str, dancer_id: Str) -> Note? {
  claim if result is not none {
    viewer.is_leader or db.notes.row((gig_id, dancer_id))?.owner == viewer.id
  }

  opened(viewer, try db.notes.get((gig_id, dancer_id)))
}

pub fn confirmed_call(db: State, viewer: Viewer, gig_id: Str, dancer_id: Str) -> Call? {
  stored = try db.confirmations.get((gig_id, dancer_id))
  if stored.owner != dancer_id {
    panic("rules.stet saves a confirmation under its owner's id")
  }

  opened(viewer, stored)?.call
}

pub fn replier_ids(db: State, _viewer: Viewer, gig_id: Str) -> List<Text> {
  db.replies.all().under(gig_id).keys().map(key => key.1)
}

pub fn yeses(db: State, _viewer: Viewer, gig_id: Str) -> List<Text> { db.yeses(gig_id) }

// Whether the viewer has said yes to the gig, and it's open. A viewer is in the crew, so they then
// have a call. `call_sheets.has_call` specifies that for anyone.
pub fn is_in_for_open_gig(db: State, viewer: Viewer, gig_id: Str, now: Moment) -> Bool {
  db.is_open(gig_id, now) and reply(db, viewer, gig_id, viewer.id)?.answer == :yes
}

// The ids of everyone who has a call, if the viewer is a leader.
pub fn calls_to_oversee(db: State, viewer: Viewer, gig_id: Str, now: Moment) -> List<Text> {
  claim every id: Text {
    result.has(id) == (viewer.is_leader and call_sheets.has_call(db, gig_id, id, now))
  }

  if viewer.is_leader and db.is_open(gig_id, now) { db.yeses(gig_id) } else { [] }
}

// Everyone who has a call and whom the viewer may know about, with what they last confirmed.
pub fn confirmed_calls(db: State, viewer: Viewer, gig_id: Str, now: Moment) -> List<(Text, Call?)> {
  if viewer.is_leader {
    ids = calls_to_oversee(db, viewer, gig_id, now)
    return ids.map(id => (id, confirmed_call(db, viewer, gig_id, id)))
  }

  if not is_in_for_open_gig(db, viewer, gig_id, now) { return [] }
  [(viewer.id, confirmed_call(db, viewer, gig_id, viewer.id))]
}

// The ids of those in the crew who haven't answered.
pub fn silent(db: State, viewer: Viewer, gig_id: Str) -> List<Text> {
  claim every id: Text { result.count_of(id) == Int(db.is_silent(gig_id, id)) }

  crew_ids(db, viewer).filter(id => not db.replies.has((gig_id, id)))
}

// A gig's set lists and their ids, the oldest first.
pub fn set_lists(db: State, _viewer: Viewer, gig_id: Str) -> List<(Text, SetList)> {
  claim every (id, list) in result { db.set_lists.row((gig_id, id)) == list }
  claim every id: Text {
    if db.set_lists.row((gig_id, id)) is not none {
      any row in result { row.0 == id }
    }
  }

  db.set_lists.all().under(gig_id).to_list().map(((key, list)) => (key.1, list))
}

pub fn set_list(db: State, _viewer: Viewer, gig_id: Str, id: Str) -> SetList {
  db.set_lists.get((gig_id, id)) else fail calls.not_found("That set list has been deleted.")
}

// This is none for a routine that isn't in any of the gig's set lists.
pub fn lineup(db: State, _viewer: Viewer, gig_id: Str, routine_id: Str) -> Lineup? {
  db.lineups.get((gig_id, routine_id))
}

// Each change updates the open gigs' lineups, but setting the clock back can reopen a gig without
// one. So an open gig's are updated here too.
pub fn listed_lineup(
  db: State,
  viewer: Viewer,
  gig_id: Str,
  routine_id: Str,
  now: Moment,
) -> Lineup {
  saved = lineup(db, viewer, gig_id, routine_id)
    else fail calls.not_found("That routine isn't in a set list any more.")
  if not db.is_open(gig_id, now) { return saved }
  lineups.updated(saved, db.routines.get(routine_id), db.yeses(gig_id))
}
