// The coming gigs, each with how things stand.
import time
import server/backend { Now, User }
import ./access { Viewer }
import ./call_sheets { Programme }
import ./differences
import ./gigs { ShownGig }
import ./ranking { playable_seconds }
import ./replies { Question }
import ./set_lists { ShownSetList }
import ./stakes { Stakes }
import ./state { Call, Gig, State }

// `broken_lists` has the names of the set lists that are marked. `unconfirmed_count` is 0 for
// anyone but a leader.
pub data AgendaItem {
  gig: ShownGig,
  question: Question,
  stakes: Stakes,
  yes_count: Int,
  no_count: Int,
  silent_count: Int,
  ready_seconds: Int,
  broken_lists: List<Text>,
  has_call_to_check: Bool,
  unconfirmed_count: Int,
}

pub data Agenda { today: time.Date, items: List<AgendaItem> }

// Gives the soonest first. One that's called off is listed until its day, so that nobody turns up.
export query coming(user: User, db: State, now: Now) -> Agenda {
  (viewer, today) = (access.viewer(db, user), state.today(now))
  rows = access.gigs_by_date(db, viewer).from(today.start_of_day()).to_list()

  // The proof in privacy.stet needs the confirmations to be read apart from the rest.
  with_calls = rows.map(((id, gig)) => (id, gig, access.confirmed_calls(db, viewer, id, now)))
  Agenda { today, items: items_for(db, viewer, with_calls, now) }
}

fn items_for(
  db: State,
  viewer: Viewer,
  rows: [(Text, Gig, List<(Text, Call?)>)],
  now: Moment,
) -> List<AgendaItem> {
  rows.map(((id, gig, confirmed)) => item_for(db, viewer, id, gig, confirmed, now))
}

fn item_for(
  db: State,
  viewer: Viewer,
  id: Str,
  gig: Gig,
  confirmed: [(Text, Call?)],
  now: Moment,
) -> AgendaItem {
  roll = replies.roll_of(db, viewer, id, now)
  routines = access.routines(db, viewer).map(row => row.1)
  Programme { lists, numbers } = call_sheets.programme(db, viewer, id, now)
  unconfirmed = confirmed.filter(((dancer_id, call)) => {
    not differences.between(call, call_sheets.call_of(dancer_id, gig.details, numbers)).is_empty()
  })

  AgendaItem {
    gig: gigs.shown(id, gig, now),
    question: replies.question(db, viewer, id, gig),
    stakes: stakes.of(db, viewer, id),
    yes_count: roll.count(entry => entry.answer == :yes),
    no_count: roll.count(entry => entry.answer == :no),
    silent_count: roll.count(entry => entry.answer is none),
    ready_seconds: playable_seconds(routines, access.yeses(db, viewer, id)),
    broken_lists: broken_list_names(db, id, now, lists),
    has_call_to_check: unconfirmed.any(row => row.0 == viewer.id),
    unconfirmed_count: if viewer.is_leader { unconfirmed.size } else { 0 },
  }
}

fn broken_list_names(db: State, gig_id: Str, now: Moment, lists: [ShownSetList]) -> List<Text> {
  proved require set_lists.shows_each_list(db, gig_id, now, lists)
  claim if set_lists.shows_true_lineups(db, gig_id, now) {
    every name: Text {
      result.has(name) == any id: Text { is_broken_list(db, gig_id, id, name) }
    }
  }

  broken = lists.filter(list => list.is_broken)
  prove if set_lists.shows_true_lineups(db, gig_id, now) {
    every list in broken {
      is_broken_list(db, gig_id, list.saved.id, list.saved.plan.name)
    }
  }

  broken.map(list => Text(list.saved.plan.name))
}

spec fn is_broken_list(db: State, gig_id: Str, id: Str, name: Str) -> Bool {
  list = db.set_lists.row((gig_id, id)) else return false
  list.name == name and any it in list.routine_ids { not set_lists.can_be_danced(db, gig_id, it) }
}
