// A dancer's call: when and where a gig is, and the parts that they're cast in.
import calls
import server/backend { Now, Tx, User }
import server/private_rows { Private }
import ./access { Viewer }
import ./differences { Difference, are_alike, has_part }
import ./set_lists { Number, ShownSetList }
import ./state { CalledPart, Confirmation, GigDetails, State }

pub type Call = state.Call

// One routine in a set list. `part` is none if the dancer sits it out.
pub data Cue { key routine_id: Text, title: Text, part: Text?, is_broken: Bool }
pub data RunningOrder { key id: Text, name: Text, cues: List<Cue> }

// The dancer is confirmed if there are no `differences`.
pub data CallSheet { call: Call, orders: List<RunningOrder>, differences: List<Difference> }

// This is none for someone who has no call.
export query mine(user: User, db: State, now: Now, gig_id: Text) -> CallSheet? {
  claim if succeeds { (result is not none) == has_call(db, gig_id, user.id, now) }
  claim if succeeds and result is some(sheet) {
    is_their_call(db, gig_id, user.id, sheet.call)
      and sheet.differences.is_empty() == is_confirmed(db, gig_id, user.id)
  }

  viewer = access.viewer(db, user)
  gig = access.gig(db, viewer, gig_id)
  if not access.is_in_for_open_gig(db, viewer, gig_id, now) { return none }

  Programme { lists, numbers } = programme(db, viewer, gig_id, now)
  call = call_of(viewer.id, gig.details, numbers)
  CallSheet {
    call,
    orders: lists.map(list => order_for(viewer.id, list)),
    differences: still_to_confirm(db, viewer, gig_id, viewer.id, call),
  }
}

// It takes no dancer's id, since a confirmation is always the caller's own. `shown` isn't a `Seen`,
// which would refuse a call whose parts had only been renamed or reordered.
export mutation confirm(user: User, edit db: State, edit tx: Tx, gig_id: Text, shown: Call) {
  claim if succeeds {
    has_call(old db, gig_id, user.id, old tx.now) and is_their_call(old db, gig_id, user.id, shown)
  }

  // What's saved is what they saw.
  claim if succeeds and user.id == tx.user_id {
    last_confirmed(db, gig_id, user.id) is some(saved) and are_alike(saved, shown)
  }

  // Confirming isn't answering.
  claim identical(db, State { ..old db, confirmations: db.confirmations })

  viewer = access.viewer(db, user)
  gig = access.open_gig(db, viewer, gig_id, tx.now)
  if not access.is_in_for_open_gig(db, viewer, gig_id, tx.now) {
    fail calls.invalid("You aren't in this gig, so you have no call to confirm.")
  }

  call = call_of(viewer.id, gig.details, programme(db, viewer, gig_id, tx.now).numbers)
  if not differences.between(shown, call).is_empty() {
    fail calls.invalid("Your call has just changed. Look again, and then press “Got it”.")
      .with_code("changed_elsewhere")
  }

  // The leader may be shown these names, so they aren't taken from the browser.
  db.confirmations.put((gig_id, tx.user_id), Private(tx.user_id, Confirmation { call }))
}

// How `call`, which is the dancer's, differs from the one that they last confirmed.
pub fn still_to_confirm(
  db: State,
  viewer: Viewer,
  gig_id: Str,
  dancer_id: Str,
  call: Call,
) -> List<Difference> {
  claim if (viewer.is_leader or viewer.id == dancer_id)
      and is_their_call(db, gig_id, dancer_id, call) {
    result.is_empty() == is_confirmed(db, gig_id, dancer_id)
  }

  confirmed = access.confirmed_call(db, viewer, gig_id, dancer_id)
  differences.between(confirmed, call).map(it => as_named_now(db, viewer, it))
}

// A lost part has the names that it was confirmed under, which are kept only for what's deleted.
fn as_named_now(db: State, viewer: Viewer, difference: Difference) -> Difference {
  :lost(part) = difference else return difference
  routine = access.routine_if_kept(db, viewer, part.routine_id) else return difference
  name = routine.parts.first_where(it => it.id == part.part_id).map(it => Text(it.name))
  :lost(CalledPart { ..part, title: routine.title, name: name else part.name })
}

// A gig's set lists, and each of their routines once, in running order.
pub data Programme { lists: List<ShownSetList>, numbers: List<Number> }

pub fn programme(db: State, viewer: Viewer, gig_id: Str, now: Moment) -> Programme {
  claim if succeeds { set_lists.shows_each_list(db, gig_id, now, result.lists) }
  claim if succeeds and db.is_open(gig_id, now) { has_every_cast(db, gig_id, result.numbers) }

  lists = set_lists.all_for(db, viewer, gig_id, now)
  numbers = each_once(lists)
  Programme { lists, numbers }
}

// A routine that's in two lists has the same cast in both.
fn each_once(lists: [ShownSetList]) -> List<Number> {
  claim every number in result {
    any list in lists { list.numbers.has(number) }
  }

  claim every list in lists {
    every number in list.numbers {
      any it in result { it.routine_id == number.routine_id }
    }
  }

  claim result.all_distinct(number => number.routine_id)

  var numbers = List<Number>()
  for list in lists {
    for number in list.numbers {
      if not numbers.any(it => it.routine_id == number.routine_id) { numbers.push(number) }
    }
  }

  numbers
}

pub fn call_of(dancer_id: Str, details: GigDetails, numbers: [Number]) -> Call {
  claim result.starts == details.starts and result.venue == details.venue
  claim every routine_id: Text {
    every part_id: Int {
      has_part(result.parts, routine_id, part_id) == gives(numbers, routine_id, part_id, dancer_id)
    }
  }

  parts = numbers.flat_map(number => parts_in(number, dancer_id))
  Call { starts: details.starts, venue: details.venue, parts }
}

// A dancer has at most one part in a routine.
fn parts_in(number: Number, dancer_id: Str) -> List<CalledPart> {
  spots = number.spots.filter(it => it.dancer is some(dancer) and dancer.id == dancer_id)
  spots.map(spot => CalledPart {
    routine_id: number.routine_id,
    part_id: spot.part_id,
    title: number.title,
    name: spot.part,
  })
}

fn order_for(dancer_id: Str, list: ShownSetList) -> RunningOrder {
  cues = list.numbers.map(number => Cue {
    routine_id: number.routine_id,
    title: number.title,
    part: parts_in(number, dancer_id).first()?.name,
    is_broken: number.is_broken,
  })

  RunningOrder { id: list.saved.id, name: list.saved.plan.name, cues }
}

// ## The rules for a call

pub spec fn has_call(db: State, gig_id: Str, dancer_id: Str, now: Moment) -> Bool {
  db.is_open(gig_id, now)
    and db.crew.row(dancer_id) is not none
    and db.replies.row((gig_id, dancer_id))?.answer == :yes
}

pub spec fn is_their_call(db: State, gig_id: Str, dancer_id: Str, call: Call) -> Bool {
  gig = db.gigs.row(gig_id) else return false
  call.starts == gig.details.starts and call.venue == gig.details.venue and every routine_id: Text {
    every part_id: Int {
      has_part(call.parts, routine_id, part_id)
        == (db.lists(gig_id, routine_id)
          and set_lists.is_cast(db, gig_id, routine_id, part_id, dancer_id))
    }
  }
}

pub spec fn last_confirmed(db: State, gig_id: Str, dancer_id: Str) -> Call? {
  stored = try db.confirmations.row((gig_id, dancer_id))
  stored.read(private_rows.read_as(dancer_id))?.call
}

pub spec fn is_confirmed(db: State, gig_id: Str, dancer_id: Str) -> Bool {
  last_confirmed(db, gig_id, dancer_id) is some(call) and is_their_call(db, gig_id, dancer_id, call)
}

pub spec fn has_every_cast(db: State, gig_id: Str, numbers: [Number]) -> Bool {
  every routine_id: Text {
    every part_id: Int {
      every dancer_id: Text {
        gives(numbers, routine_id, part_id, dancer_id)
          == (db.lists(gig_id, routine_id)
            and set_lists.is_cast(db, gig_id, routine_id, part_id, dancer_id))
      }
    }
  }
}

spec fn gives(numbers: [Number], routine_id: Str, part_id: Int, dancer_id: Str) -> Bool {
  any number in numbers {
    number.routine_id == routine_id
      and any spot in number.spots { spot.part_id == part_id and spot.dancer?.id == dancer_id }
  }
}
