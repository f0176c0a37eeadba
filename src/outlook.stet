// What the replies to a gig add up to: the routines that can be danced, and whose answer matters.
import server/backend { Now, User }
import ./access { Viewer }
import ./casting { can_be_cast, is_full, is_playable, is_sound }
import ./crew { Dancer }
import ./lineups
import ./ranking { playable_seconds, show_of }
import ./state { Lineup, Routine, State }

// A routine is `possible` if it would be playable with a yes from everyone who is silent.
pub type Prospect = ready | possible | out_of_reach

// `dancer` is none for a part that can't be filled.
pub data Spot { key part_id: Int, part: Text, dancer: Dancer? }

// `could_help` has the names of the silent dancers whose yes would fill one of its gaps.
pub data RoutineOutlook {
  key id: Text,
  title: Text,
  seconds: Int,
  prospect: Prospect,
  spots: List<Spot>,
  could_help: List<Text>,
}

// `unlocks` and `helps` have routines' titles.
pub data RankedDancer { dancer: Dancer, extra_seconds: Int, unlocks: List<Text>, helps: List<Text> }

// `best_seconds` is the show if all the silent say yes.
pub data Outlook {
  ready_seconds: Int,
  best_seconds: Int,
  routines: List<RoutineOutlook>,
  ranking: List<RankedDancer>,
}

// A gig that's closed has no outlook.
export query of_gig(user: User, db: State, now: Now, gig_id: Text) -> Outlook? {
  claim if succeeds { (result is not none) == db.is_open(gig_id, now) }
  claim if succeeds and result is some(outlook) {
    ranks_the_silent(db, gig_id, outlook.ranking)
      and outlook.ready_seconds == show_with(db, db.said_yes(gig_id))
  }

  claim if succeeds and result is some(outlook) { lists_each_routine(db, gig_id, outlook.routines) }

  viewer = access.viewer(db, user)
  if not access.gig(db, viewer, gig_id).is_open(now) { return none }

  rows = access.routines(db, viewer)
  routines = rows.map(row => row.1)
  yeses = access.yeses(db, viewer, gig_id)
  silent = silent_by_name(db, viewer, gig_id)
  ranked = ranked_with_names(db, routines, yeses, silent)
  Outlook {
    ready_seconds: playable_seconds(routines, yeses),
    best_seconds: playable_seconds(routines, yeses + silent),
    routines: rows.map(((id, routine)) => RoutineOutlook {
      id,
      title: routine.title,
      seconds: routine.seconds,
      prospect: prospect_of(routine, yeses, silent),
      spots: spots_of(db, lineups.recast(access.lineup(db, viewer, gig_id, id), routine, yeses)),
      could_help: helpers_of(routine, ranked),
    }),
    ranking: ranked,
  }
}

fn silent_by_name(db: State, viewer: Viewer, gig_id: Str) -> List<Text> {
  claim every id: Text { result.count_of(id) == Int(db.is_silent(gig_id, id)) }

  crew.named(db, access.silent(db, viewer, gig_id)).map(dancer => dancer.id)
}

fn ranked_with_names(
  db: State,
  routines: [Routine],
  yeses: [Text],
  silent: [Text],
) -> List<RankedDancer> {
  claim is_permutation(result.map(it => it.dancer.id), silent)
  claim every it in result {
    it.extra_seconds == show_of(routines, yeses + [it.dancer.id]) - show_of(routines, yeses)
  }

  claim every i in 1..result.size { result[i - 1].extra_seconds >= result[i].extra_seconds }

  ranking.rank(routines, yeses, silent).map(sway => RankedDancer {
    dancer: crew.dancer(db, sway.dancer_id),
    extra_seconds: sway.extra_seconds,
    unlocks: sway.unlocks,
    helps: sway.helps,
  })
}

fn prospect_of(routine: Routine, yeses: [Text], silent: [Text]) -> Prospect {
  claim (result is :ready) == can_be_cast(routine.parts, yeses)

  if is_playable(routine.parts, yeses) { return :ready }
  if is_playable(routine.parts, yeses + silent) { :possible } else { :out_of_reach }
}

pub fn spots_of(db: State, lineup: Lineup) -> List<Spot> {
  claim result.map(spot => spot.dancer?.id) == lineups.cast_of(lineup)
  claim every i in 0..result.size {
    result[i].part_id == lineup.places[i].part_id and result[i].part == lineup.places[i].part
  }

  lineup.places.map(place => Spot {
    part_id: place.part_id,
    part: place.part,
    dancer: place.dancer_id.map(id => crew.dancer(db, id)),
  })
}

fn helpers_of(routine: Routine, ranked: [RankedDancer]) -> List<Text> {
  helpers = ranked.filter(it => it.unlocks.has(routine.title) or it.helps.has(routine.title))
  helpers.map(it => it.dancer.name)
}

// ## What the crew is shown

// The seconds of show that these dancers can put on, from all of the saved routines.
spec fn show_with(db: State, available: [Text]) -> Int {
  show_of(db.routines.entries().map(row => row.1), available)
}

spec fn ranks_the_silent(db: State, gig_id: Str, ranked: [RankedDancer]) -> Bool {
  yeses = db.said_yes(gig_id)
  (every id: Text {
    ranked.map(it => it.dancer.id).count_of(id) == Int(db.is_silent(gig_id, id))
  })
    and (every it in ranked {
      it.extra_seconds == show_with(db, yeses + [it.dancer.id]) - show_with(db, yeses)
    })
    and every i in 1..ranked.size { ranked[i - 1].extra_seconds >= ranked[i].extra_seconds }
}

spec fn lists_each_routine(db: State, gig_id: Str, listed: [RoutineOutlook]) -> Bool {
  is_permutation(listed.map(it => it.id), db.routines.entries().map(row => row.0))
    and every it in listed {
      db.routines.row(it.id) is some(routine)
        and it.title == routine.title
        and it.seconds == routine.seconds
        and (it.prospect is :ready) == can_be_cast(routine.parts, db.said_yes(gig_id))
        and is_true_cast(it.spots, routine, db.said_yes(gig_id))
    }
}

// Whether the cast is sound, is full if it can be, and has each dancer under the right part.
pub spec fn is_true_cast(spots: [Spot], routine: Routine, yeses: [Text]) -> Bool {
  cast = spots.map(spot => spot.dancer?.id)
  is_sound(cast, routine.parts, yeses)
    and is_full(cast) == can_be_cast(routine.parts, yeses)
    and every i, part in routine.parts {
      spots[i].part_id == part.id and spots[i].part == part.name
    }
}
