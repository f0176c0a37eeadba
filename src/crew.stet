// Who is in the crew.
import extra/text_order
import server/backend { User }
import ./access
import ./account
import ./state { State }

pub data Dancer { key id: Text, name: Text }

pub fn dancer(db: State, id: Str) -> Dancer { Dancer { id, name: account.name_of(db, id) } }

// Puts names to the ids, and sorts them by name.
pub fn named(db: State, ids: [Text]) -> List<Dancer> {
  var dancers = ids.map(id => dancer(db, id))
  text_order.sort_by(edit dancers, it => it.name)
  dancers
}

export query list(user: User, db: State) -> List<Dancer> {
  named(db, access.crew_ids(db, access.viewer(db, user)))
}
