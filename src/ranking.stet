// Whose answer matters most: the silent dancers, by how much more show their yes would unlock.
import ./casting { Cast, best_cast, can_be_cast, gaps_in, is_playable }
import ./state { Routine }

// What one dancer's yes would do. `unlocks` has the titles of the routines that it would make
// playable, and `helps` those that it would bring closer, if other silent dancers could finish
// them.
pub data Sway { dancer_id: Text, extra_seconds: Int, unlocks: List<Text>, helps: List<Text> }

// The seconds of show that these dancers can put on.
pub spec fn show_of(routines: [Routine], available: [Text]) -> Int {
  routines.sum(routine => if can_be_cast(routine.parts, available) { routine.seconds } else { 0 })
}

pub fn playable_seconds(routines: [Routine], available: [Text]) -> Int {
  claim result == show_of(routines, available)

  routines.sum(routine => if is_playable(routine.parts, available) { routine.seconds } else { 0 })
}

// Dancers who tie on both counts stay in the order of `silent`.
pub fn rank(routines: [Routine], yeses: [Text], silent: [Text]) -> List<Sway> {
  claim is_permutation(result.map(it => it.dancer_id), silent)
  claim every it in result {
    it.extra_seconds == show_of(routines, yeses + [it.dancer_id]) - show_of(routines, yeses)
  }

  claim every i in 1..result.size { result[i - 1].extra_seconds >= result[i].extra_seconds }

  starts = routines.map(routine => start_for(routine, yeses, silent))
  var ranking = silent.map(id => sway_of(id, routines, starts, yeses))
  ranking.sort_by(it => (-it.extra_seconds, -it.helps.size))
  ranking
}

// How a routine stands before any more answers. Each silent dancer's search goes on from its cast.
data Start { cast: Cast, is_within_reach: Bool }

fn start_for(routine: Routine, yeses: [Text], silent: [Text]) -> Start {
  claim (gaps_in(result.cast) == 0) == can_be_cast(routine.parts, yeses)

  Start {
    cast: best_cast(routine.parts, yeses),
    is_within_reach: is_playable(routine.parts, yeses + silent),
  }
}

fn sway_of(dancer_id: Text, routines: [Routine], starts: [Start], yeses: [Text]) -> Sway {
  proved require starts.size == routines.size
  proved require every i in 0..routines.size {
    (gaps_in(starts[i].cast) == 0) == can_be_cast(routines[i].parts, yeses)
  }

  claim result.dancer_id == dancer_id
  claim result.extra_seconds == show_of(routines, yeses + [dancer_id]) - show_of(routines, yeses)

  with_them = yeses + [dancer_id]
  var extra_seconds = 0, unlocks = List<Text>(), helps = List<Text>()
  for at, routine in routines {
    invariant extra_seconds == show_of(routines[..at], with_them) - show_of(routines[..at], yeses)

    // This is why a routine that's already playable can be skipped.
    proof a_yes_never_hurts(routine, yeses, dancer_id)
    gaps = gaps_in(starts[at].cast)
    if gaps == 0 { continue }
    gaps_left = gaps_in(best_cast(routine.parts, with_them, starts[at].cast))
    if gaps_left == 0 {
      extra_seconds += routine.seconds
      unlocks.push(routine.title)
    } else if gaps_left < gaps and starts[at].is_within_reach {
      helps.push(routine.title)
    }
  }

  Sway { dancer_id, extra_seconds, unlocks, helps }
}

// Whatever the rule for casting is, a yes must never cost the crew a routine.
pub proof fn a_yes_never_hurts(routine: Routine, yeses: [Text], dancer_id: Text) {
  claim if can_be_cast(routine.parts, yeses) { can_be_cast(routine.parts, yeses + [dancer_id]) }
}
