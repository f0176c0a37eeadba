// Whom a leader has to warn: the dancers who haven't confirmed their call as it is now.
import server/backend { Now, User }
import ./access { Viewer }
import ./call_sheets
import ./crew { Dancer }
import ./differences { Difference }
import ./set_lists { Number }
import ./state { GigDetails, State }

// `seconds` is how long they dance in the set lists.
pub data Unconfirmed { dancer: Dancer, seconds: Int, differences: List<Difference> }

// This is none if nobody has a call, and for anyone but a leader. It doesn't take `Staff`, so that
// every reader's screen can await it.
export query of_gig(user: User, db: State, now: Now, gig_id: Text) -> List<Unconfirmed>? {
  viewer = access.viewer(db, user)
  gig = access.gig(db, viewer, gig_id)
  ids = access.calls_to_oversee(db, viewer, gig_id, now)
  if ids.is_empty() { return none }

  numbers = call_sheets.each_once(set_lists.all_for(db, viewer, gig_id, now))
  rows =
    crew.named(db, ids).map(dancer => row_for(db, viewer, gig_id, gig.details, numbers, dancer))

  // The sort is stable, so ties stay in order of name.
  rows.filter(row => not row.differences.is_empty()).sorted_by(row => -row.seconds)
}

fn row_for(
  db: State,
  viewer: Viewer,
  gig_id: Str,
  details: GigDetails,
  numbers: [Number],
  dancer: Dancer,
) -> Unconfirmed {
  call = call_sheets.call_of(dancer.id, details, numbers)
  danced = numbers.filter(number => call.parts.any(part => part.routine_id == number.routine_id))
  Unconfirmed {
    dancer,
    seconds: danced.sum(number => number.seconds),
    differences: call_sheets.still_to_confirm(db, viewer, gig_id, dancer.id, call),
  }
}
