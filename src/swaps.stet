// A leader's choice of who dances a part, in a routine that's in a set list.
import calls
import server/backend { Now, Staff, Tx, User }
import ./access
import ./crew { Dancer }
import ./lineups
import ./state { State }

pub data Swap { routine_id: Text, part_id: Int, dancer: Dancer }

// The swaps that the reader could make now, which are none unless they're a leader.
export query offered(user: User, db: State, now: Now, gig_id: Text) -> List<Swap> {
  viewer = access.viewer(db, user)
  if not viewer.is_leader or not db.is_open(gig_id, now) { return [] }

  yeses = access.yeses(db, viewer, gig_id)
  var found = List<Swap>()
  for (routine_id, routine) in access.routines(db, viewer) {
    lineup = access.lineup(db, viewer, gig_id, routine_id) else continue
    for part in routine.parts {
      ids = part.known_by.filter(
        id => lineups.with_choice(lineup, routine, yeses, part.id, id) is some(changed)
          and changed != lineup
      )
      found += crew.named(db, ids).map(dancer => Swap { routine_id, part_id: part.id, dancer })
    }
  }

  found
}

export mutation make(
  staff: Staff,
  edit db: State,
  edit tx: Tx,
  gig_id: Text,
  routine_id: Text,
  part_id: Int,
  dancer_id: Text,
) {
  leader = access.leader(staff)
  _ = access.open_gig(db, leader, gig_id, tx.now)
  lineup = access.listed_lineup(db, leader, gig_id, routine_id)
  (routine, yeses) = (access.routine(db, leader, routine_id), access.yeses(db, leader, gig_id))
  changed = lineups.with_choice(lineup, routine, yeses, part_id, dancer_id) else fail calls.invalid(
    "They can't take that part. They may have pulled out, or be needed for another."
  )

  db.lineups.put((gig_id, routine_id), changed)
}
