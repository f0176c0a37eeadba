// The coming gigs, each with how things stand.
import time
import server/backend { Now, User }
import ./access { Viewer }
import ./gigs { ShownGig }
import ./ranking { playable_seconds }
import ./replies { Question }
import ./set_lists
import ./stakes { Stakes }
import ./state { Gig, State }

// `broken_lists` has the names of the set lists that are marked.
pub data AgendaItem {
  gig: ShownGig,
  question: Question,
  stakes: Stakes,
  yes_count: Int,
  no_count: Int,
  silent_count: Int,
  ready_seconds: Int,
  broken_lists: List<Text>,
}

pub data Agenda { today: time.Date, items: List<AgendaItem> }

// Gives the soonest first. One that's called off is listed until its day, so that nobody turns up.
export query coming(user: User, db: State, now: Now) -> Agenda {
  (viewer, today) = (access.viewer(db, user), state.today(now))
  rows = access.gigs_by_date(db, viewer).from(today.start_of_day()).to_list()
  Agenda { today, items: rows.map(((id, gig)) => item_for(db, viewer, id, gig, now)) }
}

fn item_for(db: State, viewer: Viewer, id: Str, gig: Gig, now: Moment) -> AgendaItem {
  roll = replies.roll_of(db, viewer, id, now)
  routines = access.routines(db, viewer).map(row => row.1)
  AgendaItem {
    gig: gigs.shown(id, gig, now),
    question: replies.question(db, viewer, id, gig),
    stakes: stakes.of(db, viewer, id),
    yes_count: roll.count(entry => entry.answer == :yes),
    no_count: roll.count(entry => entry.answer == :no),
    silent_count: roll.count(entry => entry.answer is none),
    ready_seconds: playable_seconds(routines, access.yeses(db, viewer, id)),
    broken_lists: broken_list_names(db, viewer, id, now),
  }
}

fn broken_list_names(db: State, viewer: Viewer, gig_id: Str, now: Moment) -> List<Text> {
  claim if succeeds and set_lists.is_current(db, gig_id, now) {
    every name: Text {
      result.has(name) == any id: Text { is_broken_list(db, gig_id, id, name) }
    }
  }

  broken = set_lists.all_for(db, viewer, gig_id, now).filter(list => list.is_broken)
  prove if set_lists.is_current(db, gig_id, now) {
    every list in broken {
      is_broken_list(db, gig_id, list.saved.id, list.saved.plan.name)
    }
  }

  broken.map(list => Text(list.saved.plan.name))
}

spec fn is_broken_list(db: State, gig_id: Str, id: Str, name: Str) -> Bool {
  list = db.set_lists.row((gig_id, id)) else return false
  list.name == name and any it in list.routine_ids { not set_lists.can_be_danced(db, gig_id, it) }
}
