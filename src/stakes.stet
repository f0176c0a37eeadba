// What hangs on the reader's own answer to a gig.
import server/backend { User }
import ./access { Viewer }
import ./casting { depends_on }
import ./ranking { playable_seconds }
import ./state { State }

// `extra_seconds` is the show that their yes would add, and `would_break` has the names of the set
// lists that would lose a routine if they pulled out.
pub data Stakes { extra_seconds: Int, would_break: List<Text> }

export query mine(user: User, db: State, gig_id: Text) -> Stakes {
  of(db, access.viewer(db, user), gig_id)
}

pub fn of(db: State, viewer: Viewer, gig_id: Str) -> Stakes {
  rows = access.routines(db, viewer)
  routines = rows.map(row => row.1)
  yeses = access.yeses(db, viewer, gig_id)
  extra_seconds =
    playable_seconds(routines, yeses + [viewer.id]) - playable_seconds(routines, yeses)

  at_risk = rows.filter(((_, routine)) => depends_on(routine.parts, yeses, viewer.id))
  lists = access.set_lists(db, viewer, gig_id).map(row => row.1)
  relying = lists.filter(list => at_risk.any(((id, _)) => list.routine_ids.has(id)))
  Stakes { extra_seconds, would_break: relying.map(list => Text(list.name)) }
}
