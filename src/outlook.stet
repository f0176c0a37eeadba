// What the replies to a gig add up to: the routines that can be danced, and whose answer matters.
import server/backend { Now, User }
import ./access
import ./casting { is_playable }
import ./crew { Dancer }
import ./lineups
import ./ranking { playable_seconds }
import ./state { Lineup, Routine, State }

// A routine is `possible` if it would be playable with a yes from everyone who is silent.
pub type Prospect = ready | possible | out_of_reach

// `dancer` is none for a part that can't be filled.
pub data Spot { key part_id: Int, part: Text, dancer: Dancer? }

// `could_help` has the names of the silent dancers whose yes would fill one of its gaps.
pub data RoutineOutlook {
  key id: Text,
  title: Text,
  seconds: Int,
  prospect: Prospect,
  spots: List<Spot>,
  could_help: List<Text>,
}

// `unlocks` and `helps` have routines' titles.
pub data RankedDancer { dancer: Dancer, extra_seconds: Int, unlocks: List<Text>, helps: List<Text> }

// `best_seconds` is the show if all the silent say yes.
pub data Outlook {
  ready_seconds: Int,
  best_seconds: Int,
  routines: List<RoutineOutlook>,
  ranking: List<RankedDancer>,
}

// A gig that's closed has no outlook.
export query of_gig(user: User, db: State, now: Now, gig_id: Text) -> Outlook? {
  viewer = access.viewer(db, user)
  if not access.gig(db, viewer, gig_id).is_open(now) { return none }

  rows = access.routines(db, viewer)
  routines = rows.map(row => row.1)
  yeses = access.yeses(db, viewer, gig_id)
  silent = crew.named(db, access.silent(db, viewer, gig_id)).map(dancer => dancer.id)
  ranked = ranking.rank(routines, yeses, silent).map(sway => RankedDancer {
    dancer: crew.dancer(db, sway.dancer_id),
    extra_seconds: sway.extra_seconds,
    unlocks: sway.unlocks,
    helps: sway.helps,
  })

  Outlook {
    ready_seconds: playable_seconds(routines, yeses),
    best_seconds: playable_seconds(routines, yeses + silent),
    routines: rows.map(((id, routine)) => RoutineOutlook {
      id,
      title: routine.title,
      seconds: routine.seconds,
      prospect: prospect_of(routine, yeses, silent),
      spots: spots_of(db, lineups.recast(access.lineup(db, viewer, gig_id, id), routine, yeses)),
      could_help: helpers_of(routine, ranked),
    }),
    ranking: ranked,
  }
}

fn prospect_of(routine: Routine, yeses: [Text], silent: [Text]) -> Prospect {
  claim (result is :ready) == casting.can_be_cast(routine.parts, yeses)

  if is_playable(routine.parts, yeses) { return :ready }
  if is_playable(routine.parts, yeses + silent) { :possible } else { :out_of_reach }
}

pub fn spots_of(db: State, lineup: Lineup) -> List<Spot> {
  lineup.places.map(place => Spot {
    part_id: place.part_id,
    part: place.part,
    dancer: place.dancer_id.map(id => crew.dancer(db, id)),
  })
}

fn helpers_of(routine: Routine, ranked: [RankedDancer]) -> List<Text> {
  helpers = ranked.filter(it => it.unlocks.has(routine.title) or it.helps.has(routine.title))
  helpers.map(it => it.dancer.name)
}
