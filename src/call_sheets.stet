// A dancer's call: when and where a gig is, and the parts that they're cast in.
import calls
import server/backend { Now, Tx, User }
import server/private_rows { Private }
import ./access { Viewer }
import ./differences { Difference }
import ./set_lists { Number, ShownSetList }
import ./state { CalledPart, Confirmation, GigDetails, State }

pub type Call = state.Call

// One routine in a set list. `part` is none if the dancer sits it out.
pub data Cue { key routine_id: Text, title: Text, part: Text?, is_broken: Bool }
pub data RunningOrder { key id: Text, name: Text, cues: List<Cue> }

// The dancer is confirmed if there are no `differences`.
pub data CallSheet { call: Call, orders: List<RunningOrder>, differences: List<Difference> }

// This is none for someone who has no call.
export query mine(user: User, db: State, now: Now, gig_id: Text) -> CallSheet? {
  viewer = access.viewer(db, user)
  gig = access.gig(db, viewer, gig_id)
  if not access.has_call(db, viewer, gig_id, now) { return none }

  lists = set_lists.all_for(db, viewer, gig_id, now)
  call = call_of(viewer.id, gig.details, each_once(lists))
  CallSheet {
    call,
    orders: lists.map(list => order_for(viewer.id, list)),
    differences: still_to_confirm(db, viewer, gig_id, viewer.id, call),
  }
}

// It takes no dancer's id, since a confirmation is always the caller's own. `shown` isn't a `Seen`,
// which would refuse a call whose parts had only been renamed or reordered.
export mutation confirm(user: User, edit db: State, edit tx: Tx, gig_id: Text, shown: Call) {
  viewer = access.viewer(db, user)
  gig = access.open_gig(db, viewer, gig_id, tx.now)
  if not access.has_call(db, viewer, gig_id, tx.now) {
    fail calls.invalid("You aren't in this gig, so you have no call to confirm.")
  }

  call = call_of(viewer.id, gig.details, each_once(set_lists.all_for(db, viewer, gig_id, tx.now)))
  if not differences.between(shown, call).is_empty() {
    fail calls.invalid("Your call has just changed. Look again, and then press “Got it”.")
      .with_code("changed_elsewhere")
  }

  // The leader may be shown these names, so they aren't taken from the browser.
  db.confirmations.put((gig_id, tx.user_id), Private(tx.user_id, Confirmation { call }))
}

// How `call`, which is the dancer's, differs from the one that they last confirmed.
pub fn still_to_confirm(
  db: State,
  viewer: Viewer,
  gig_id: Str,
  dancer_id: Str,
  call: Call,
) -> List<Difference> {
  confirmed = access.confirmed_call(db, viewer, gig_id, dancer_id)
  differences.between(confirmed, call).map(it => as_named_now(db, viewer, it))
}

// A lost part has the names that it was confirmed under, which are kept only for what's deleted.
fn as_named_now(db: State, viewer: Viewer, difference: Difference) -> Difference {
  :lost(part) = difference else return difference
  routine = access.routine_if_kept(db, viewer, part.routine_id) else return difference
  name = routine.parts.first_where(it => it.id == part.part_id).map(it => Text(it.name))
  :lost(CalledPart { ..part, title: routine.title, name: name else part.name })
}

// The routines in the lists, in running order. One that's in two has the same cast in both.
pub fn each_once(lists: [ShownSetList]) -> List<Number> {
  var numbers = List<Number>()
  for list in lists {
    for number in list.numbers {
      if not numbers.any(it => it.routine_id == number.routine_id) { numbers.push(number) }
    }
  }

  numbers
}

pub fn call_of(dancer_id: Str, details: GigDetails, numbers: [Number]) -> Call {
  parts = numbers.filter_map(number => part_in(number, dancer_id))
  Call { starts: details.starts, venue: details.venue, parts }
}

fn part_in(number: Number, dancer_id: Str) -> CalledPart? {
  spot = try number.spots.first_where(it => it.dancer is some(dancer) and dancer.id == dancer_id)
  CalledPart {
    routine_id: number.routine_id,
    part_id: spot.part_id,
    title: number.title,
    name: spot.part,
  }
}

fn order_for(dancer_id: Str, list: ShownSetList) -> RunningOrder {
  cues = list.numbers.map(number => Cue {
    routine_id: number.routine_id,
    title: number.title,
    part: part_in(number, dancer_id)?.name,
    is_broken: number.is_broken,
  })

  RunningOrder { id: list.saved.id, name: list.saved.plan.name, cues }
}
