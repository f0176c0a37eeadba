// The running orders that a leader saves for a gig. lineups.stet casts them and marks them.
import calls { Edit, Seen }
import unicode
import server/backend { Now, Staff, Tx, User }
import ./access { Viewer }
import ./account
import ./casting { can_be_cast, is_playable }
import ./lineups
import ./outlook { Spot }
import ./repeats { has_repeats }
import ./state { Lineup, SetList, State, Title }

// A set list as its form has it.
pub data Plan { name: Title = "Main set", routine_ids: List<Text> = [] }
pub data SavedPlan { gig_id: Text, id: Text, plan: Plan }

// A dancer who left a gap, either by pulling out or by leaving the crew while their reply was yes.
pub data Missed { name: Text, has_left: Bool }

// One routine in a set list.
pub data Number {
  key routine_id: Text,
  title: Text,
  seconds: Int,
  spots: List<Spot>,
  is_broken: Bool,
  missed: List<Missed>,
}

pub data ShownSetList { saved: SavedPlan, numbers: List<Number>, is_broken: Bool }

export query of_gig(user: User, db: State, now: Now, gig_id: Text) -> List<ShownSetList> {
  claim if succeeds { shows_each_list(db, gig_id, now, result) }

  all_for(db, access.viewer(db, user), gig_id, now)
}

pub fn all_for(db: State, viewer: Viewer, gig_id: Str, now: Moment) -> List<ShownSetList> {
  claim if succeeds { shows_each_list(db, gig_id, now, result) }
  claim if succeeds and db.is_open(gig_id, now) {
    every list in result {
      every number in list.numbers { shows_its_cast(db, gig_id, number) }
    }
  }

  access.set_lists(db, viewer, gig_id).map(((id, list)) => shown(db, viewer, gig_id, id, list, now))
}

fn shown(
  db: State,
  viewer: Viewer,
  gig_id: Str,
  id: Str,
  list: SetList,
  now: Moment,
) -> ShownSetList {
  claim if succeeds { result.saved.id == id }
  claim if succeeds and db.set_lists.row((gig_id, id)) == list {
    is_true_list(db, gig_id, now, result)
  }

  claim if succeeds and db.is_open(gig_id, now) {
    every number in result.numbers { shows_its_cast(db, gig_id, number) }
  }

  numbers = list.routine_ids.map(it => number_for(db, viewer, gig_id, it, now))
  is_broken = numbers.any(number => number.is_broken)
  ShownSetList { saved: SavedPlan { gig_id, id, plan: plan_of(list) }, numbers, is_broken }
}

fn number_for(db: State, viewer: Viewer, gig_id: Str, routine_id: Str, now: Moment) -> Number {
  claim if succeeds { result.routine_id == routine_id }
  claim if succeeds and shows_true_lineups(db, gig_id, now) and db.lists(gig_id, routine_id) {
    is_true_number(db, gig_id, now, result)
  }

  claim if succeeds and db.is_open(gig_id, now) { shows_its_cast(db, gig_id, result) }

  lineup = access.listed_lineup(db, viewer, gig_id, routine_id, now)
  Number {
    routine_id,
    title: lineup.title,
    seconds: lineup.seconds,
    spots: outlook.spots_of(db, lineup),
    is_broken: lineups.is_broken(lineup),
    missed: lineup.missed_ids.map(id => Missed {
      name: account.name_of(db, id),
      has_left: access.reply(db, viewer, gig_id, id)?.answer == :yes,
    }),
  }
}

fn plan_of(list: SetList) -> Plan { Plan { name: list.name, routine_ids: list.routine_ids } }

export query to_edit(staff: Staff, db: State, gig_id: Text, id: Text) -> SavedPlan {
  SavedPlan { gig_id, id, plan: plan_of(access.set_list(db, access.leader(staff), gig_id, id)) }
}

export mutation add(staff: Staff, edit db: State, edit tx: Tx, gig_id: Text, plan: Plan) -> Text {
  (leader, id) = (access.leader(staff), tx.new_id())
  _ = access.open_gig(db, leader, gig_id, tx.now)
  db.set_lists.insert((gig_id, id), checked(db, leader, SavedPlan { gig_id, id, plan }, had: []))
  id
}

export mutation update(
  staff: Staff,
  edit db: State,
  edit tx: Tx,
  gig_id: Text,
  id: Text,
  change: Edit<Plan>,
) -> Plan {
  leader = access.leader(staff)
  _ = access.open_gig(db, leader, gig_id, tx.now)
  saved = access.set_list(db, leader, gig_id, id)
  plan = change.over(plan_of(saved))
  db.set_lists.put(
    (gig_id, id),
    checked(db, leader, SavedPlan { gig_id, id, plan }, had: saved.routine_ids),
  )
  plan
}

export mutation delete(staff: Staff, edit db: State, edit tx: Tx, seen: Seen<SavedPlan>) {
  (leader, SavedPlan { gig_id, id, .. }) = (access.leader(staff), seen.value)
  _ = access.open_gig(db, leader, gig_id, tx.now)
  plan = plan_of(access.set_list(db, leader, gig_id, id))
  seen.check_unchanged(SavedPlan { gig_id, id, plan })
  db.set_lists.remove((gig_id, id))
}

// Returns the set list to save, or says what's wrong with it. A routine that the list already `had`
// may stay while it's broken, since the leader may be waiting for someone to cover it.
fn checked(db: State, leader: Viewer, wanted: SavedPlan, had: [Text]) -> SetList {
  Plan { name, routine_ids } = wanted.plan
  if routine_ids.is_empty() { fail calls.invalid("Add at least one routine.") }
  if has_repeats(routine_ids) {
    fail calls.invalid("A routine can be in a set list only once.")
  }

  for (id, other) in access.set_lists(db, leader, wanted.gig_id) {
    if id != wanted.id and unicode.name_key(other.name) == unicode.name_key(name) {
      fail calls.invalid("This gig already has a set list with that name.", field: "name")
    }
  }

  yeses = access.yeses(db, leader, wanted.gig_id)
  for id in routine_ids.filter(it => not had.has(it)) {
    routine = access.routine(db, leader, id)
    if not is_playable(routine.parts, yeses) {
      fail calls.invalid("{routine.title} can't be cast from those who have said yes.")
    }
  }

  SetList { name, routine_ids }
}

// ## What the crew is shown

pub spec fn shows_each_list(db: State, gig_id: Str, now: Moment, lists: [ShownSetList]) -> Bool {
  (every list in lists { is_true_list(db, gig_id, now, list) }) and every id: Text {
    if db.set_lists.row((gig_id, id)) is not none {
      any list in lists { list.saved.id == id }
    }
  }
}

// An open gig's lineups are updated as they're read, and so are always shown true. A closed gig
// shows them as they were saved, so they're only true until something changes.
pub spec fn shows_true_lineups(db: State, gig_id: Str, now: Moment) -> Bool {
  db.is_open(gig_id, now) or lineups.are_true_as_saved(db, gig_id)
}

// The brief's rule, as a dancer sees it.
spec fn is_true_list(db: State, gig_id: Str, now: Moment, list: ShownSetList) -> Bool {
  saved = db.set_lists.row((gig_id, list.saved.id)) else return false
  list.saved.plan.name == saved.name
    and list.numbers.map(it => it.routine_id) == saved.routine_ids
    and if shows_true_lineups(db, gig_id, now) {
      list.is_broken == (any id in saved.routine_ids { not can_be_danced(db, gig_id, id) })
        and every number in list.numbers { is_true_number(db, gig_id, now, number) }
    }
}

spec fn is_true_number(db: State, gig_id: Str, now: Moment, number: Number) -> Bool {
  number.is_broken == not can_be_danced(db, gig_id, number.routine_id)
    and if db.routines.row(number.routine_id) is some(routine) {
      outlook.is_true_cast(number.spots, routine, db.said_yes(gig_id))
        and if db.is_open(gig_id, now) {
          number.title == routine.title and number.seconds == routine.seconds
        }
    }
}

// Whether an open gig's lineup for the routine has the dancer in that part.
pub spec fn is_cast(db: State, gig_id: Str, routine_id: Str, part_id: Int, dancer_id: Str) -> Bool {
  saved = db.lineups.row((gig_id, routine_id)) else return false
  yeses = db.said_yes(gig_id)
  if yeses.size > Size.max_items() { return false }  // No real list is longer.
  lineup = lineups.updated(saved, db.routines.row(routine_id), yeses)
  any place in lineup.places { place.part_id == part_id and place.dancer_id == dancer_id }
}

pub spec fn shows_its_cast(db: State, gig_id: Str, number: Number) -> Bool {
  every part_id: Int {
    every dancer_id: Text {
      is_cast(db, gig_id, number.routine_id, part_id, dancer_id)
        == any spot in number.spots { spot.part_id == part_id and spot.dancer?.id == dancer_id }
    }
  }
}

pub spec fn can_be_danced(db: State, gig_id: Str, routine_id: Str) -> Bool {
  db.routines.row(routine_id) is some(routine) and can_be_cast(routine.parts, db.said_yes(gig_id))
}
