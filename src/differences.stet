// How a dancer's call differs from the one that they last confirmed.
import time
import ./state { Call, CalledPart }

// `was` is none if the dancer has confirmed nothing.
pub type Difference =
  | starts(at: time.TimeOfDay, was: time.TimeOfDay?)
  | venue(at: Text, was: Text?)
  | gained(CalledPart)
  | lost(CalledPart)

pub fn between(confirmed: Call?, call: Call) -> List<Difference> {
  var found = List<Difference>()
  if confirmed?.starts != call.starts { found.push(:starts(call.starts, confirmed?.starts)) }
  if confirmed?.venue != call.venue { found.push(:venue(call.venue, confirmed?.venue)) }
  had: List<CalledPart> = confirmed?.parts else []
  found
    + missing_from(had, call.parts).map(part => Difference.gained(part))
    + missing_from(call.parts, had).map(part => Difference.lost(part))
}

// Parts are matched by id, since renaming one doesn't change a call.
fn missing_from(parts: [CalledPart], wanted: [CalledPart]) -> List<CalledPart> {
  wanted.filter(
    part => not parts.any(it => it.part_id == part.part_id and it.routine_id == part.routine_id)
  )
}
