// How a dancer's call differs from the one that they last confirmed.
import time
import ./state { Call, CalledPart }

// `was` is none if the dancer has confirmed nothing.
pub type Difference =
  | starts(at: time.TimeOfDay, was: time.TimeOfDay?)
  | venue(at: Text, was: Text?)
  | gained(CalledPart)
  | lost(CalledPart)

pub spec fn has_part(parts: [CalledPart], routine_id: Str, part_id: Int) -> Bool {
  any part in parts { part.routine_id == routine_id and part.part_id == part_id }
}

// Only the time, the venue and which parts they have count.
pub spec fn are_alike(one: Call, other: Call) -> Bool {
  one.starts == other.starts and one.venue == other.venue and every routine_id: Text {
    every part_id: Int {
      has_part(one.parts, routine_id, part_id) == has_part(other.parts, routine_id, part_id)
    }
  }
}

pub fn between(confirmed: Call?, call: Call) -> List<Difference> {
  claim result.is_empty() == (confirmed is some(earlier) and are_alike(earlier, call))

  var found = List<Difference>()
  if confirmed?.starts != call.starts { found.push(:starts(call.starts, confirmed?.starts)) }
  if confirmed?.venue != call.venue { found.push(:venue(call.venue, confirmed?.venue)) }
  had: List<CalledPart> = confirmed?.parts else []
  found
    + missing_from(had, call.parts).map(part => Difference.gained(part))
    + missing_from(call.parts, had).map(part => Difference.lost(part))
}

// Parts are matched by id, since renaming one doesn't change a call.
fn missing_from(parts: [CalledPart], wanted: [CalledPart]) -> List<CalledPart> {
  claim result.is_empty() == every part in wanted { has_part(parts, part.routine_id, part.part_id) }

  wanted.filter(
    part => not parts.any(it => it.part_id == part.part_id and it.routine_id == part.routine_id)
  )
}
