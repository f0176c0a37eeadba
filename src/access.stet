// Who may see and do what. Queries and mutations get their rows from these functions, and don't
// test the user themselves. What only a leader may do is an export that takes `Staff`.
import calls
import extra/text_order
import server/backend { Staff, User }
import ./roles { Role }
import ./state { Routine, State }

// A caller who is in the crew. Only this module can make one, so a query can't skip the check.
pub check Viewer { pub readonly id: Text, pub readonly is_leader: Bool }

pub fn viewer(db: State, user: User) -> Viewer {
  claim succeeds == db.crew.has(user.id)

  if not db.crew.has(user.id) {
    fail calls.forbidden("You've signed up. Now ask the crew's leader to let you in.")
  }

  Viewer { id: user.id, is_leader: is_leader(user) }
}

pub fn leader(staff: Staff) -> Viewer { Viewer { id: staff.id, is_leader: true } }

pub fn is_leader(user: User) -> Bool { user.role >= Role.leader.rank() }

pub fn crew_ids(db: State, _viewer: Viewer) -> List<Text> { db.crew.all().keys() }

// Every routine and its id, in order of title.
pub fn routines(db: State, _viewer: Viewer) -> List<(Text, Routine)> {
  var all = db.routines.all().to_list()
  text_order.sort_by(edit all, row => row.1.title)
  all
}

pub fn routine(db: State, _viewer: Viewer, id: Str) -> Routine {
  db.routines.get(id) else fail calls.not_found("That routine has been deleted.")
}
