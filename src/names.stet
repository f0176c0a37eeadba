// Keeps the crew's names apart. Those who are waiting or have been removed don't hold theirs.
import calls
import unicode
import ./state { State, UserName }

// Whether someone else in the crew has the name.
fn is_taken(db: State, id: Str, name: Str) -> Bool {
  claim result == any other: Text {
    other != id and db.crew_name_key(other) == unicode.name_key(name)
  }

  key = unicode.name_key(name)
  db.crew.all().keys().any(other => other != id and db.crew_name_key(other) == key)
}

// The refusal tells of someone in the crew, so it mustn't reach a newcomer. Whoever already has the
// name may keep it, even if it was saved for two.
pub fn check_free(db: State, id: Str, name: Str, field: Str? = none) {
  if db.crew_name_key(id) != unicode.name_key(name) and is_taken(db, id, name) {
    message = "Someone in the crew already has that name. Add a surname or a nickname."
    fail calls.invalid(message, field: field).with_code("name_taken")
  }
}

pub fn free_for_leader(db: State, id: Str) -> UserName {
  claim every other: Text {
    other == id or db.crew_name_key(other) != unicode.name_key(result)
  }

  var name: UserName = "Crew leader", number = 1
  while is_taken(db, id, name) {
    number += 1
    name = "Crew leader {number}"
  }

  name
}
