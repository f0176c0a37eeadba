// Who is in the crew.
import fields
import extra/text_order
import server/backend { User }
import ./access
import ./account
import ./casting { depends_on }
import ./state { Routine, State }

pub data Dancer { key id: Text, name: Text }

pub fn dancer(db: State, id: Str) -> Dancer { Dancer { id, name: account.name_of(db, id) } }

// Puts names to the ids, and sorts them by name.
pub fn named(db: State, ids: [Text]) -> List<Dancer> {
  claim is_permutation(result.map(it => it.id), ids)

  var dancers = ids.map(id => dancer(db, id))
  spec unsorted = dancers
  prove unsorted.map(it => it.id) == ids
  text_order.sort_by(edit dancers, it => it.name)
  prove is_permutation(dancers, unsorted)
  dancers
}

export query list(user: User, db: State) -> List<Dancer> {
  named(db, access.crew_ids(db, access.viewer(db, user)))
}

// How much the crew leans on one dancer. `vital_to` has the routines that couldn't be cast without
// them even if everyone else came, and `vital_seconds` is their length.
pub data Standing {
  id: Text,
  name: Text,
  part_count: Int,
  routine_count: Int,
  vital_seconds: Int,
  vital_to: List<Text>,
}

pub Standing is fields.Fields

export query standings(user: User, db: State) -> List<Standing> {
  viewer = access.viewer(db, user)
  everyone = access.crew_ids(db, viewer)
  routines = access.routines(db, viewer).map(row => row.1)
  named(db, everyone).map(it => standing_of(it, routines, everyone))
}

fn standing_of(who: Dancer, routines: [Routine], everyone: [Text]) -> Standing {
  parts_known = routines.map(it => it.parts.count(part => part.known_by.has(who.id)))
  vital = routines.filter(it => depends_on(it.parts, everyone, who.id))
  Standing {
    id: who.id,
    name: who.name,
    part_count: parts_known.sum(),
    routine_count: parts_known.count(count => count > 0),
    vital_seconds: vital.sum(it => it.seconds),
    vital_to: vital.map(it => Text(it.title)),
  }
}
