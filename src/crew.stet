// Who is in the crew.
import extra/text_order
import server/backend { User }
import ./access { Viewer }
import ./account
import ./state { State }

pub data Dancer { key id: Text, name: Text }

pub fn dancer(db: State, id: Str) -> Dancer { Dancer { id, name: account.name_of(db, id) } }

// Everyone in the crew, in order of name.
pub fn dancers(db: State, viewer: Viewer) -> List<Dancer> {
  var everyone = access.crew_ids(db, viewer).map(id => dancer(db, id))
  text_order.sort_by(edit everyone, it => it.name)
  everyone
}

export query list(user: User, db: State) -> List<Dancer> { dancers(db, access.viewer(db, user)) }
