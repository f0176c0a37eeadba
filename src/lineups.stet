// Who dances each part of a routine that's in a set list. A lineup is saved, so that dancers keep
// their parts as replies come in, and a past gig keeps its record when the routine changes.
import server/store
import ./casting { Cast, Part, best_cast, can_be_cast, gap_count, gaps_in, is_sound }
import ./state { Lineup, Place, Routine, RoutineIndexes, State }

pub fn cast_of(lineup: Lineup) -> Cast { lineup.places.map(place => place.dancer_id) }

// This is the mark. A set list is broken if any of its routines' lineups is. The saved type
// allows a lineup with no places, which doesn't count as a cast.
pub fn is_broken(lineup: Lineup) -> Bool {
  lineup.places.is_empty() or lineup.places.any(place => place.dancer_id is none)
}

// routines.stet refuses a routine that has two parts with the same id.
spec fn has_own_ids(parts: [Part]) -> Bool { parts.all_distinct(part => part.id) }

// Casts the routine from those who have said yes, staying close to the `earlier` lineup.
pub fn recast(earlier: Lineup?, routine: Routine, yeses: [Text]) -> Lineup {
  claim is_true_to_routine(result, routine, yeses)
  claim result.title == routine.title and result.seconds == routine.seconds

  // Nobody loses their part in a full cast that can still be danced.
  claim if earlier is some(kept)
      and has_own_ids(routine.parts)
      and is_true_to_routine(kept, routine, yeses)
      and not is_broken(kept) {
    cast_of(result) == cast_of(kept)
  }

  // This runs in every change, so a panic here would refuse everyone's withdrawal.
  claim never panics except ["deep recursion"]
  claim terminates

  old_places: List<Place> = earlier?.places else []
  cast = best_cast(routine.parts, yeses, dancers_in(old_places, routine.parts))
  counted_on = (earlier?.missed_ids else []) + old_places.filter_map(place => place.dancer_id)
  Lineup {
    title: routine.title,
    seconds: routine.seconds,
    places: places_for(routine.parts, cast),
    missed_ids: still_missed(counted_on, cast, routine.parts, yeses),
  }
}

// Gives a part to the chosen dancer, and moves the others to suit. Returns none if they can't dance
// it, or if that would leave a new gap.
pub fn with_choice(
  lineup: Lineup,
  routine: Routine,
  yeses: [Text],
  part_id: Int,
  dancer_id: Text,
) -> Lineup? {
  claim if result is some(changed) { is_true_to_routine(changed, routine, yeses) }
  claim if result is some(changed)
      and has_own_ids(routine.parts)
      and can_be_cast(routine.parts, yeses) {
    any place in changed.places { place.part_id == part_id and place.dancer_id == dancer_id }
  }

  at = try routine.parts.find_where(part => part.id == part_id)
  if not routine.parts[at].known_by.has(dancer_id) or not yeses.has(dancer_id) { return none }

  // With nobody else listed for the part, the search can't move them out of it again.
  var parts: List<Part> = copy routine.parts
  parts[at].known_by = [dancer_id]
  var preferred =
    dancers_in(lineup.places, parts).map(id => if id == dancer_id { none } else { id })
  preferred[at] = some(dancer_id)
  cast = best_cast(parts, yeses, preferred)
  if gaps_in(cast) > gap_count(routine.parts, yeses) { return none }
  recast(Lineup { ..lineup, places: places_for(parts, cast) }, routine, yeses)
}

// Casts the routine for another gig. Several dancers may be missing there at once, and `recast`
// fills one gap at a time, which can move someone who needn't move. So this first tries it with
// everyone else held in place.
pub fn carried_over(original: Lineup, routine: Routine, yeses: [Text]) -> Lineup {
  claim is_true_to_routine(result, routine, yeses)
  claim is_carried_over(result, original, routine.parts, yeses)

  had = dancers_in(original.places, routine.parts)
  held = List.filled_by(routine.parts.size, i => held_for(routine.parts[i], had[i], yeses))
  around_them = best_cast(held, yeses)
  preferred = if gaps_in(around_them) == 0 { around_them } else { had }
  start = Lineup { ..original, places: places_for(routine.parts, preferred) }

  // If the search around them fills every part, `recast` leaves that cast alone.
  prove cast_of(start) == preferred
  prove is_sound(around_them, routine.parts, yeses)
  prove if gaps_in(around_them) == 0 {
    is_true_to_routine(start, routine, yeses)
      and keeps_dancers(around_them, original, routine.parts, yeses)
  }

  // And it does, if any full cast keeps them.
  prove every cast: Cast {
    if is_sound(cast, routine.parts, yeses)
        and keeps_dancers(cast, original, routine.parts, yeses) {
      is_sound(cast, held, yeses)
    }
  }

  recast(start, routine, yeses)
}

// Nobody loses their part unless every full cast would take one from somebody.
pub spec fn is_carried_over(
  lineup: Lineup,
  original: Lineup,
  parts: [Part],
  yeses: [Text],
) -> Bool {
  every cast: Cast {
    if has_own_ids(parts)
        and is_sound(cast, parts, yeses)
        and casting.is_full(cast)
        and keeps_dancers(cast, original, parts, yeses) {
      keeps_dancers(cast_of(lineup), original, parts, yeses)
    }
  }
}

// Whether each of the original's dancers has their part, if they've said yes and still know it.
spec fn keeps_dancers(cast: [Text?], original: Lineup, parts: [Part], yeses: [Text]) -> Bool {
  cast.size == parts.size and every i, part in parts {
    if original.places.first_where(it => it.part_id == part.id)?.dancer_id is some(id)
        and yeses.has(id)
        and part.known_by.has(id) {
      cast[i] == id
    }
  }
}

// Lists nobody else for the part, if the dancer can still take it.
fn held_for(part: Part, dancer_id: Text?, yeses: [Text]) -> Part {
  id = dancer_id else return part
  if part.known_by.has(id) and yeses.has(id) { Part { ..part, known_by: [id] } } else { part }
}

// Brings a saved lineup up to date. `routine` is none if it has been deleted.
pub fn updated(saved: Lineup, routine: Routine?, yeses: [Text]) -> Lineup {
  claim is_true_or_vacant(result, routine, yeses)
  claim if routine is some(found) {
    result.title == found.title and result.seconds == found.seconds
  }

  if routine is some(found) { recast(saved, found, yeses) } else { vacated(saved) }
}

// If the clock is set back, a gig can reopen after one of its routines was deleted. That routine
// can't be danced, so every part is a gap.
fn vacated(lineup: Lineup) -> Lineup {
  claim is_vacant(result)

  places = lineup.places.map(place => Place { ..place, dancer_id: none })
  Lineup { ..lineup, places, missed_ids: [] }
}

pub fn is_vacant(lineup: Lineup) -> Bool { lineup.places.all(place => place.dancer_id is none) }

// Parts are matched by id, since the routine may have been edited.
fn dancers_in(places: [Place], parts: [Part]) -> Cast {
  claim if has_own_ids(parts)
      and places.size == parts.size
      and (every i in 0..parts.size { places[i].part_id == parts[i].id }) {
    result == places.map(place => place.dancer_id)
  }

  parts.map(part => places.first_where(place => place.part_id == part.id)?.dancer_id)
}

fn places_for(parts: [Part], cast: [Text?]) -> List<Place> {
  List.filled_by(parts.size, i => Place {
    part_id: parts[i].id,
    part: parts[i].name,
    dancer_id: cast[i],
  })
}

// Those of `dancer_ids` whose yes would fill a gap in `cast`, which is as full as it can be.
fn still_missed(dancer_ids: [Text], cast: [Text?], parts: [Part], yeses: [Text]) -> List<Text> {
  dancer_ids.filter(
    id => not yeses.has(id) and gaps_in(best_cast(parts, yeses + [id], cast)) < gaps_in(cast)
  )
}

// Brings the lineups of every open gig up to date. It's added to each change, so that no mutation
// can forget to mark a set list.
pub fn refresh(edit db: State, now: Moment) {
  claim every gig_id: Text {
    if db.is_open(gig_id, now) { are_true_as_saved(db, gig_id) }
  }

  claim every key: (Text, Text) {
    db.is_open(key.0, now) or identical(db.lineups.row(key), (old db).lineups.row(key))
  }

  open_ids = db.open_gig_ids(now)
  for at, gig_id in open_ids {
    invariant every i in 0..at { are_true_as_saved(db, open_ids[i]) }

    (listed, yeses) = (db.listed_routine_ids(gig_id), db.yeses(gig_id))
    refresh_gig(edit db.lineups, db.routines, gig_id, listed, yeses)
  }
}

fn refresh_gig(
  edit saved: store.Table<(Text, Text), Lineup>,
  routines: store.Table<Text, Routine, store.InMemory, RoutineIndexes>,
  gig_id: Str,
  listed: [Text],
  yeses: [Text],
) {
  claim every id in listed {
    is_true_or_vacant(saved.row((gig_id, id)), routines.row(id), yeses)
  }

  claim every key: (Text, Text) {
    key.0 == gig_id or identical(saved.row(key), (old saved).row(key))
  }

  for key in saved.all().under(gig_id).keys() {
    if not listed.has(key.1) { saved.remove(key) }
  }

  for at, id in listed {
    invariant every i in 0..at {
      is_true_or_vacant(saved.row((gig_id, listed[i])), routines.row(listed[i]), yeses)
    }

    earlier = saved.get((gig_id, id))
    lineup = match earlier {
      some(kept) => updated(kept, routines.get(id), yeses)
      none => recast(none, routines.get(id) else continue, yeses)  // It has just been listed.
    }

    if earlier != lineup { saved.put((gig_id, id), lineup) }
  }
}

// ## What makes lineups true
//
// These are only specified, and each builds on the one before. rules.stet has the versions that are
// run on every change, whose names say `pass`.

// One lineup has its routine's parts, a sound cast and a true mark.
pub spec fn is_true_to_routine(lineup: Lineup, routine: Routine, yeses: [Text]) -> Bool {
  is_sound(cast_of(lineup), routine.parts, yeses)
    and is_broken(lineup) == not can_be_cast(routine.parts, yeses)
    and every i in 0..routine.parts.size {
      lineup.places[i].part_id == routine.parts[i].id
        and lineup.places[i].part == routine.parts[i].name
    }
}

// The same, but the routine may have been deleted. Its lineup is then vacant, if it has one.
pub spec fn is_true_or_vacant(saved: Lineup?, routine: Routine?, yeses: [Text]) -> Bool {
  lineup = saved else return routine is none
  if routine is some(found) { is_true_to_routine(lineup, found, yeses) } else { is_vacant(lineup) }
}

// That holds for the saved lineup of each routine in one gig's set lists.
pub spec fn are_true_as_saved(db: State, gig_id: Str) -> Bool {
  every id: Text {
    if db.lists(gig_id, id) {
      is_true_or_vacant(db.lineups.row((gig_id, id)), db.routines.row(id), db.said_yes(gig_id))
    }
  }
}
