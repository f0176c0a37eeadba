// The crew's routines: how long each is, its parts, and who knows each part.
import calls { Edit, Seen }
import unicode
import server/backend { Staff, Tx, User }
import ./access
import ./casting
import ./repeats { has_repeats }
import ./state { Parts, Routine, ShortText, State, Title }

pub type Part = casting.Part
pub type Minutes = Int where 0 <= it <= 59, "Enter 0 to 59 minutes."
pub type Seconds = Int where 0 <= it <= 59, "Enter 0 to 59 seconds."

// A routine as its form has it.
pub data Details {
  title: Title,
  track: ShortText = "",
  minutes: Minutes = 3,
  seconds: Seconds = 0,
  parts: Parts,
}

pub data ShownRoutine { key id: Text, details: Details }

// Those who have left the crew are left out.
fn details_of(db: State, routine: Routine) -> Details {
  Details {
    title: routine.title,
    track: routine.track,
    minutes: routine.seconds / 60,
    seconds: routine.seconds % 60,
    parts: routine.parts.map(part => Part {
      ..part,
      known_by: part.known_by.filter(id => db.crew.has(id)),
    }),
  }
}

export query list(user: User, db: State) -> List<ShownRoutine> {
  access.routines(db, access.viewer(db, user))
    .map(((id, routine)) => ShownRoutine { id, details: details_of(db, routine) })
}

export query to_edit(staff: Staff, db: State, id: Text) -> ShownRoutine {
  ShownRoutine { id, details: details_of(db, access.routine(db, access.leader(staff), id)) }
}

export mutation add(_: Staff, edit db: State, edit tx: Tx, details: Details) -> Text {
  id = tx.new_id()
  db.routines.insert(id, checked(db, id, details))
  id
}

export mutation update(staff: Staff, edit db: State, id: Text, change: Edit<Details>) -> Details {
  saved = access.routine(db, access.leader(staff), id)
  details = change.over(details_of(db, saved))
  parts = details.parts.map(part => with_the_absent(db, part, saved.parts))
  db.routines.put(id, Routine { ..checked(db, id, details), parts })
  details
}

// The form doesn't show those who have left the crew, who keep the part in case they come back.
fn with_the_absent(db: State, part: Part, saved: [Part]) -> Part {
  claim result.id == part.id
  claim every was in saved {
    was.id != part.id or every id in was.known_by { db.crew.has(id) or result.known_by.has(id) }
  }

  knew_it = saved.filter(it => it.id == part.id).flat_map(it => it.known_by)
  Part { ..part, known_by: part.known_by + knew_it.filter(id => not db.crew.has(id)) }
}

export mutation delete(staff: Staff, edit db: State, edit tx: Tx, seen: Seen<ShownRoutine>) {
  id = seen.value.id
  saved = access.routine(db, access.leader(staff), id)
  seen.check_unchanged(ShownRoutine { id, details: details_of(db, saved) })
  if db.gig_that_lists(id, tx.now) is some(gig_id) {
    gig = access.gig(db, access.leader(staff), gig_id)
    fail calls.invalid("Take it out of the set lists for {gig.details.title} first.")
  }

  db.routines.remove(id)
}

// Returns the routine to save under `id`, or says what's wrong with the form.
fn checked(db: State, id: Str, details: Details) -> Routine {
  Details { title, track, minutes, seconds, parts } = details
  if db.routines.find(it => it.title, unicode.name_key(title)) is some((other_id, _))
      and other_id != id {
    fail calls.invalid("Another routine already has that name.", field: "title")
  }

  length = state.Length.of(minutes * 60 + seconds)
    else fail calls.invalid("Say how long the routine is.", field: "minutes")
  check_parts(db, parts)
  Routine { title, track, seconds: length, parts }
}

fn check_parts(db: State, parts: [Part]) {
  if has_repeats(parts.map(part => unicode.name_key(part.name)))
      or has_repeats(parts.map(part => part.id)) {
    fail calls.invalid("Give each part a name of its own.")
  }

  for part in parts {
    if has_repeats(part.known_by) {
      fail calls.invalid("Someone is listed twice for {part.name}.")
    }

    if not part.known_by.all(id => db.crew.has(id)) {
      fail calls.invalid("Someone who's listed for {part.name} isn't in the crew.")
    }
  }
}
