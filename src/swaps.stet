// A leader's choice of who dances a part, in a routine that's in a set list.
import calls
import server/backend { Now, Staff, Tx }
import ./access
import ./crew { Dancer }
import ./lineups
import ./state { State }

// The other dancers who could take a part without leaving a gap.
export query candidates(
  staff: Staff,
  db: State,
  now: Now,
  gig_id: Text,
  routine_id: Text,
  part_id: Int,
) -> List<Dancer> {
  leader = access.leader(staff)
  lineup = access.listed_lineup(db, leader, gig_id, routine_id, now)
  (routine, yeses) = (access.routine(db, leader, routine_id), access.yeses(db, leader, gig_id))
  able = yeses.filter(
    id => lineups.with_choice(lineup, routine, yeses, part_id, id) is some(changed)
      and changed != lineup
  )
  crew.named(db, able)
}

export mutation make(
  staff: Staff,
  edit db: State,
  edit tx: Tx,
  gig_id: Text,
  routine_id: Text,
  part_id: Int,
  dancer_id: Text,
) {
  leader = access.leader(staff)
  _ = access.open_gig(db, leader, gig_id, tx.now)
  lineup = access.listed_lineup(db, leader, gig_id, routine_id, tx.now)
  (routine, yeses) = (access.routine(db, leader, routine_id), access.yeses(db, leader, gig_id))
  changed = lineups.with_choice(lineup, routine, yeses, part_id, dancer_id) else fail calls.invalid(
    "They can't take that part. They may have pulled out, or be needed for another."
  )

  db.lineups.put((gig_id, routine_id), changed)
}
