// Who dances each part of a routine that's in a set list. A lineup is saved, so that dancers keep
// their parts as replies come in, and a past gig keeps its record when the routine changes.
import ./casting { Cast, Part, best_cast, can_be_cast, gap_count, gaps_in, is_sound }
import ./state { Lineup, Place, Routine, State }

pub fn cast_of(lineup: Lineup) -> Cast { lineup.places.map(place => place.dancer_id) }

// This is the mark. A set list is broken if any of its routines' lineups is.
pub fn is_broken(lineup: Lineup) -> Bool { lineup.places.any(place => place.dancer_id is none) }

// Casts the routine from those who have said yes, staying close to the `earlier` lineup.
pub fn recast(earlier: Lineup?, routine: Routine, yeses: [Text]) -> Lineup {
  claim is_sound(cast_of(result), routine.parts, yeses)
  claim is_broken(result) == not can_be_cast(routine.parts, yeses)

  old_places: List<Place> = earlier?.places else []
  cast = best_cast(routine.parts, yeses, dancers_in(old_places, routine.parts))
  counted_on = (earlier?.missed_ids else []) + old_places.filter_map(place => place.dancer_id)
  Lineup {
    title: routine.title,
    seconds: routine.seconds,
    places: places_for(routine.parts, cast),
    missed_ids: still_missed(counted_on, routine.parts, yeses),
  }
}

// Gives a part to the chosen dancer, and moves the others to suit. Returns none if they can't dance
// it, or if that would leave a new gap.
pub fn with_choice(
  lineup: Lineup,
  routine: Routine,
  yeses: [Text],
  part_id: Int,
  dancer_id: Text,
) -> Lineup? {
  claim if result is some(changed) {
    is_sound(cast_of(changed), routine.parts, yeses)
      and is_broken(changed) == not can_be_cast(routine.parts, yeses)
  }

  at = try routine.parts.find_where(part => part.id == part_id)
  if not routine.parts[at].known_by.has(dancer_id) or not yeses.has(dancer_id) { return none }

  // With nobody else listed for the part, the search can't move them out of it again.
  var parts: List<Part> = copy routine.parts
  parts[at].known_by = [dancer_id]
  var preferred =
    dancers_in(lineup.places, parts).map(id => if id == dancer_id { none } else { id })
  preferred[at] = some(dancer_id)
  cast = best_cast(parts, yeses, preferred)
  if gaps_in(cast) > gap_count(routine.parts, yeses) { return none }
  recast(Lineup { ..lineup, places: places_for(parts, cast) }, routine, yeses)
}

// If the clock is set back, a gig can reopen after one of its routines was deleted. That routine
// can't be danced, so every part is a gap.
fn vacated(lineup: Lineup) -> Lineup {
  places = lineup.places.map(place => Place { ..place, dancer_id: none })
  Lineup { ..lineup, places, missed_ids: [] }
}

// Parts are matched by id, since the routine may have been edited.
fn dancers_in(places: [Place], parts: [Part]) -> Cast {
  parts.map(part => places.first_where(place => place.part_id == part.id)?.dancer_id)
}

fn places_for(parts: [Part], cast: [Text?]) -> List<Place> {
  List.filled_by(parts.size, i => Place {
    part_id: parts[i].id,
    part: parts[i].name,
    dancer_id: cast[i],
  })
}

// Those of `dancer_ids` whose yes would fill a gap.
fn still_missed(dancer_ids: [Text], parts: [Part], yeses: [Text]) -> List<Text> {
  gaps = gap_count(parts, yeses)
  dancer_ids.filter(id => not yeses.has(id) and gap_count(parts, yeses + [id]) < gaps)
}

// Brings the lineups of every open gig up to date. It's added to each change, so that no mutation
// can forget to mark a set list.
pub fn refresh(edit db: State, now: Moment) {
  for gig_id in db.open_gig_ids(now) {
    listed = db.listed_routine_ids(gig_id)
    for key in db.lineups.all().under(gig_id).keys() {
      if not listed.has(key.1) { db.lineups.remove(key) }
    }

    recast_all(edit db, gig_id, listed, db.yeses(gig_id))
  }
}

fn recast_all(edit db: State, gig_id: Str, routine_ids: [Text], yeses: [Text]) {
  claim every id in routine_ids { has_true_mark(db, gig_id, id, yeses) }

  for at, id in routine_ids {
    invariant every i in 0..at { has_true_mark(db, gig_id, routine_ids[i], yeses) }

    earlier = db.lineups.get((gig_id, id))
    lineup = match db.routines.get(id) {
      some(routine) => recast(earlier, routine, yeses)
      none => vacated(earlier else continue)
    }

    if earlier != lineup { db.lineups.put((gig_id, id), lineup) }
  }
}

spec fn has_true_mark(db: State, gig_id: Str, routine_id: Str, yeses: [Text]) -> Bool {
  if db.routines.row(routine_id) is some(routine) {
    db.lineups.row((gig_id, routine_id)) is some(lineup)
      and is_broken(lineup) == not can_be_cast(routine.parts, yeses)
  }
}
