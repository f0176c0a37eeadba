// Whose answer matters most: the silent dancers, by how much more show their yes would unlock.
import ./casting { can_be_cast, gap_count, is_playable }
import ./state { Routine }

// What one dancer's yes would do. `unlocks` has the titles of the routines that it would make
// playable, and `helps` those that it would bring closer, if other silent dancers could finish
// them.
pub data Sway { dancer_id: Text, extra_seconds: Int, unlocks: List<Text>, helps: List<Text> }

// The seconds of show that these dancers can put on.
spec fn show_of(routines: [Routine], available: [Text]) -> Int {
  routines.sum(routine => if can_be_cast(routine.parts, available) { routine.seconds } else { 0 })
}

pub fn playable_seconds(routines: [Routine], available: [Text]) -> Int {
  claim result == show_of(routines, available)

  routines.sum(routine => if is_playable(routine.parts, available) { routine.seconds } else { 0 })
}

// Dancers who tie on both counts stay in the order of `silent`.
pub fn rank(routines: [Routine], yeses: [Text], silent: [Text]) -> List<Sway> {
  claim is_permutation(result.map(it => it.dancer_id), silent)
  claim every it in result {
    it.extra_seconds == show_of(routines, yeses + [it.dancer_id]) - show_of(routines, yeses)
  }

  claim every i in 1..result.size { result[i - 1].extra_seconds >= result[i].extra_seconds }

  hopeful = yeses + silent
  within_reach =
    routines.filter(it => not is_playable(it.parts, yeses) and is_playable(it.parts, hopeful))
  var ranking = silent.map(id => sway_of(id, routines, within_reach, yeses))
  ranking.sort_by(it => (-it.extra_seconds, -it.helps.size))
  ranking
}

fn sway_of(dancer_id: Text, routines: [Routine], within_reach: [Routine], yeses: [Text]) -> Sway {
  claim result.dancer_id == dancer_id
  claim result.extra_seconds == show_of(routines, yeses + [dancer_id]) - show_of(routines, yeses)

  with_them = yeses + [dancer_id]
  var unlocks = List<Text>(), helps = List<Text>()
  for routine in within_reach {
    gaps_left = gap_count(routine.parts, with_them)
    if gaps_left == 0 {
      unlocks.push(routine.title)
    } else if gaps_left < gap_count(routine.parts, yeses) {
      helps.push(routine.title)
    }
  }

  extra_seconds = playable_seconds(routines, with_them) - playable_seconds(routines, yeses)
  Sway { dancer_id, extra_seconds, unlocks, helps }
}

// Whatever the rule for casting is, a yes must never cost the crew a routine.
pub proof fn a_yes_never_hurts(routine: Routine, yeses: [Text], dancer_id: Text) {
  claim if can_be_cast(routine.parts, yeses) { can_be_cast(routine.parts, yeses + [dancer_id]) }
}
