// A dancer's call: when and where a gig is, and the parts that they're cast in.
import server/backend { Now, User }
import ./access
import ./set_lists { Number, ShownSetList }
import ./state { CalledPart, GigDetails, State }

pub type Call = state.Call

// One routine in a set list. `part` is none if the dancer sits it out.
pub data Cue { key routine_id: Text, title: Text, part: Text?, is_broken: Bool }
pub data RunningOrder { key id: Text, name: Text, cues: List<Cue> }

pub data CallSheet { call: Call, orders: List<RunningOrder> }

// This is none for someone who has no call.
export query mine(user: User, db: State, now: Now, gig_id: Text) -> CallSheet? {
  viewer = access.viewer(db, user)
  gig = access.gig(db, viewer, gig_id)
  if not gig.is_open(now) or access.reply(db, viewer, gig_id, viewer.id)?.answer != :yes {
    return none
  }

  lists = set_lists.all_for(db, viewer, gig_id, now)
  CallSheet {
    call: call_of(viewer.id, gig.details, each_once(lists)),
    orders: lists.map(list => order_for(viewer.id, list)),
  }
}

// The routines in the lists, in running order. One that's in two has the same cast in both.
fn each_once(lists: [ShownSetList]) -> List<Number> {
  var numbers = List<Number>()
  for list in lists {
    for number in list.numbers {
      if not numbers.any(it => it.routine_id == number.routine_id) { numbers.push(number) }
    }
  }

  numbers
}

fn call_of(dancer_id: Str, details: GigDetails, numbers: [Number]) -> Call {
  parts = numbers.filter_map(number => part_in(number, dancer_id))
  Call { starts: details.starts, venue: details.venue, parts }
}

fn part_in(number: Number, dancer_id: Str) -> CalledPart? {
  spot = try number.spots.first_where(it => it.dancer is some(dancer) and dancer.id == dancer_id)
  CalledPart {
    routine_id: number.routine_id,
    part_id: spot.part_id,
    title: number.title,
    name: spot.part,
  }
}

fn order_for(dancer_id: Str, list: ShownSetList) -> RunningOrder {
  cues = list.numbers.map(number => Cue {
    routine_id: number.routine_id,
    title: number.title,
    part: part_in(number, dancer_id)?.name,
    is_broken: number.is_broken,
  })

  RunningOrder { id: list.saved.id, name: list.saved.plan.name, cues }
}
