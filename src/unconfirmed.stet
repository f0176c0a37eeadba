// Whom a leader has to warn: the dancers who haven't confirmed their call as it is now.
import server/backend { Now, User }
import ./access { Viewer }
import ./call_sheets { has_call, is_confirmed }
import ./crew { Dancer }
import ./differences { Difference }
import ./set_lists { Number }
import ./state { GigDetails, State }

// `seconds` is how long they dance in the set lists.
pub data Unconfirmed { dancer: Dancer, seconds: Int, differences: List<Difference> }

// This is none if nobody has a call, and for anyone but a leader. It doesn't take `Staff`, so that
// every reader's screen can await it.
export query of_gig(user: User, db: State, now: Now, gig_id: Text) -> List<Unconfirmed>? {
  claim if succeeds {
    (result is not none)
      == (access.is_leader(user) and any id: Text { has_call(db, gig_id, id, now) })
  }

  claim if succeeds and result is some(rows) {
    every id: Text {
      (any row in rows { row.dancer.id == id })
        == (has_call(db, gig_id, id, now) and not is_confirmed(db, gig_id, id))
    }
  }

  claim if succeeds and result is some(rows) {
    every i in 1..rows.size { rows[i - 1].seconds >= rows[i].seconds }
  }

  viewer = access.viewer(db, user)
  gig = access.gig(db, viewer, gig_id)
  ids = access.calls_to_oversee(db, viewer, gig_id, now)
  if ids.is_empty() { return none }

  numbers = call_sheets.programme(db, viewer, gig_id, now).numbers
  everyone =
    crew.named(db, ids).map(dancer => row_for(db, viewer, gig_id, gig.details, numbers, dancer))

  // The sort is stable, so ties stay in order of name.
  everyone.filter(row => not row.differences.is_empty()).sorted_by(row => -row.seconds)
}

fn row_for(
  db: State,
  viewer: Viewer,
  gig_id: Str,
  details: GigDetails,
  numbers: [Number],
  dancer: Dancer,
) -> Unconfirmed {
  claim result.dancer == dancer
  claim if viewer.is_leader
      and db.gigs.row(gig_id)?.details == details
      and call_sheets.has_every_cast(db, gig_id, numbers) {
    result.differences.is_empty() == is_confirmed(db, gig_id, dancer.id)
  }

  call = call_sheets.call_of(dancer.id, details, numbers)
  danced = numbers.filter(number => call.parts.any(part => part.routine_id == number.routine_id))
  Unconfirmed {
    dancer,
    seconds: danced.sum(number => number.seconds),
    differences: call_sheets.still_to_confirm(db, viewer, gig_id, dancer.id, call),
  }
}
