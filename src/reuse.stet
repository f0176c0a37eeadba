// Lets a leader copy another gig's set list, with its running order and its casts.
import calls
import time
import unicode
import extra/text_order
import server/backend { Staff, Tx }
import ./access { Viewer }
import ./casting { is_playable }
import ./lineups
import ./set_lists { can_be_danced }
import ./state { Lineup, SetList, State, Title }

// A set list that can be reused. `gig` is its gig's title.
pub data Offer { gig_id: Text, key id: Text, name: Text, gig: Text, day: time.Date }

const most_offers = 20

// Gives the latest gig first, and a gig's lists by name.
export query offers(staff: Staff, db: State, gig_id: Text) -> List<Offer> {
  leader = access.leader(staff)
  var found = List<Offer>()
  for row in access.gigs_by_date(db, leader).reversed() {
    if found.size >= most_offers { break }
    (other_id, details) = (row.key(), row.value().details)
    if other_id == gig_id { continue }
    var lists = access.set_lists(db, leader, other_id)
    text_order.sort_by(edit lists, it => it.1.name)
    for (id, list) in lists {
      found.push(Offer {
        gig_id: other_id,
        id,
        name: list.name,
        gig: details.title,
        day: details.day,
      })
    }
  }

  found.truncate(most_offers)
  found
}

// What becomes of one of the original's routines. The last two are left out of the copy.
pub type Fate = same_cast | other_cast | unplayable | deleted

pub data Outcome { title: Text, fate: Fate }

// `outcomes` has each of the original's routines, in running order.
pub data Copied { id: Text, name: Text, outcomes: List<Outcome> }

export mutation copy_list(
  staff: Staff,
  edit db: State,
  edit tx: Tx,
  gig_id: Text,
  from_gig_id: Text,
  id: Text,
) -> Copied {
  // Reusing isn't answering or confirming.
  claim identical(db, State { ..old db, set_lists: db.set_lists, lineups: db.lineups })

  // It leaves alone the gig that it came from, every other, and the casts that this one has.
  claim every key: (Text, Text) {
    if key.0 == from_gig_id or key.0 != gig_id {
      identical(db.set_lists.row(key), (old db).set_lists.row(key))
        and identical(db.lineups.row(key), (old db).lineups.row(key))
    }
  }

  claim every key: (Text, Text) {
    (old db).lineups.row(key) is none or identical(db.lineups.row(key), (old db).lineups.row(key))
  }

  // It adds one list, which has the original's playable routines in order, under a free name.
  claim if succeeds {
    db.set_lists.differs_only_at((old db).set_lists, (gig_id, result.id))
      and (old db).set_lists.row((gig_id, result.id)) is none
  }

  claim if succeeds {
    (old db).set_lists.row((from_gig_id, id)) is some(original)
      and db.set_lists.row((gig_id, result.id)) is some(list)
      and list.routine_ids == original.routine_ids.filter(it => can_be_danced(old db, gig_id, it))
      and is_free(old db, gig_id, list.name)
      and (list.name == original.name or not is_free(old db, gig_id, original.name))
  }

  // Those that are new to this gig keep their dancers.
  claim if succeeds {
    every routine_id in db.set_lists.row((gig_id, result.id))?.routine_ids else [] {
      (old db).lineups.row((gig_id, routine_id)) is not none
        or has_cast_from(
          old db,
          db.lineups.row((gig_id, routine_id)),
          gig_id,
          from_gig_id,
          routine_id,
          old tx.now,
        )
    }
  }

  leader = access.leader(staff)
  _ = access.open_gig(db, leader, gig_id, tx.now)
  if from_gig_id == gig_id { fail calls.invalid("Choose a set list from another gig.") }
  original = access.set_list(db, leader, from_gig_id, id)

  routine_ids = still_playable(db, leader, gig_id, original)
  name = free_name(original.name, access.set_lists(db, leader, gig_id).map(row => row.1.name))

  // A routine that's already in one of this gig's lists has a lineup here, and keeps it.
  to_cast = routine_ids.filter(it => access.lineup(db, leader, gig_id, it) is none)
  casts = to_cast.map(it => cast_from(db, leader, gig_id, from_gig_id, it, tx.now))
  for at, routine_id in to_cast {
    invariant every i in 0..at {
      has_cast_from(
        old db,
        db.lineups.row((gig_id, to_cast[i])),
        gig_id,
        from_gig_id,
        to_cast[i],
        tx.now,
      )
    }

    db.lineups.put((gig_id, routine_id), casts[at])
  }

  new_id = tx.new_id()
  db.set_lists.insert((gig_id, new_id), SetList { name, routine_ids })
  outcomes = original.routine_ids.map(it => outcome_of(db, leader, gig_id, from_gig_id, it, tx.now))
  Copied { id: new_id, name, outcomes }
}

// The routines to copy, since only a playable one may be added to a set list. Fails if there are
// none.
fn still_playable(db: State, leader: Viewer, gig_id: Str, original: SetList) -> List<Text> {
  claim if succeeds {
    result == original.routine_ids.filter(id => can_be_danced(db, gig_id, id))
  }

  if original.routine_ids.all(id => access.routine_if_kept(db, leader, id) is none) {
    fail calls.invalid("Every routine in {original.name} has been deleted.")
  }

  yeses = access.yeses(db, leader, gig_id)
  playable = original.routine_ids.filter(
    id => access.routine_if_kept(db, leader, id) is some(it) and is_playable(it.parts, yeses)
  )
  if playable.is_empty() {
    fail calls.invalid("No routine in {original.name} can be cast from those who have said yes.")
  }

  playable
}

fn cast_from(
  db: State,
  leader: Viewer,
  gig_id: Str,
  from_gig_id: Str,
  routine_id: Str,
  now: Moment,
) -> Lineup {
  claim if succeeds {
    has_cast_from(db, result, gig_id, from_gig_id, routine_id, now)
  }

  there = access.listed_lineup(db, leader, from_gig_id, routine_id, now)
  lineups.carried_over(
    there,
    access.routine(db, leader, routine_id),
    access.yeses(db, leader, gig_id),
  )
}

// Compares the two gigs, once the copy is saved.
fn outcome_of(
  db: State,
  leader: Viewer,
  gig_id: Str,
  from_gig_id: Str,
  routine_id: Str,
  now: Moment,
) -> Outcome {
  there = access.listed_lineup(db, leader, from_gig_id, routine_id, now)
  routine = access.routine_if_kept(db, leader, routine_id)
    else return Outcome { title: there.title, fate: :deleted }
  here = lineups.recast(
    access.lineup(db, leader, gig_id, routine_id),
    routine,
    access.yeses(db, leader, gig_id),
  )
  fate: Fate = if lineups.is_broken(here) {
    :unplayable
  } else if has_same_cast(here, there) {
    :same_cast
  } else {
    :other_cast
  }

  Outcome { title: routine.title, fate }
}

// The parts may have been renamed or reordered since.
fn has_same_cast(a: Lineup, b: Lineup) -> Bool {
  a.places.map(it => (it.part_id, it.dancer_id)).sorted_by(it => it.0)
    == b.places.map(it => (it.part_id, it.dancer_id)).sorted_by(it => it.0)
}

fn free_name(wanted: Title, taken: [Title]) -> Title {
  claim every other in taken { unicode.name_key(other) != unicode.name_key(result) }
  claim result == wanted
    or any other in taken { unicode.name_key(other) == unicode.name_key(wanted) }

  keys = Set.of(taken.map(it => unicode.name_key(it)))
  var name = wanted, number = 1
  while keys.has(unicode.name_key(name)) {
    number += 1
    name = numbered(wanted, number)
  }

  name
}

// Shortens the name if it has to, without parting a letter from its accent.
fn numbered(name: Title, number: Int) -> Title {
  var stem = Text(unicode.trim(name))
  loop {
    if Title.of("{stem} {number}") is some(fitting) { return fitting }
    stem = unicode.trim(unicode.first_graphemes(stem, unicode.grapheme_count(stem) - 1))
  }
}

// ## The rules for a copy

// Whether `here` is cast for the gig, with the dancers that the other gig's screen shows.
spec fn has_cast_from(
  db: State,
  here: Lineup?,
  gig_id: Str,
  from_gig_id: Str,
  routine_id: Str,
  now: Moment,
) -> Bool {
  lineup = here else return false
  routine = db.routines.row(routine_id) else return false
  there = shown_lineup(db, from_gig_id, routine_id, now) else return false
  lineups.is_true_to_routine(lineup, routine, db.said_yes(gig_id))
    and lineups.is_carried_over(lineup, there, routine.parts, db.said_yes(gig_id))
}

spec fn shown_lineup(db: State, gig_id: Str, routine_id: Str, now: Moment) -> Lineup? {
  saved = try db.lineups.row((gig_id, routine_id))
  if not db.is_open(gig_id, now) { return saved }
  yeses = db.said_yes(gig_id)

  // No real list or id is longer.
  if yeses.size > Size.max_items() or yeses.any(id => id.size > Size.max_items()) { return none }
  lineups.updated(saved, db.routines.row(routine_id), yeses)
}

spec fn is_free(db: State, gig_id: Str, name: Str) -> Bool {
  every id: Text {
    if db.set_lists.row((gig_id, id)) is some(list) {
      unicode.name_key(list.name) != unicode.name_key(name)
    }
  }
}
