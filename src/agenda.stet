// The coming gigs, each with how things stand.
import time
import server/backend { Now, User }
import ./access { Viewer }
import ./gigs { ShownGig }
import ./ranking { playable_seconds }
import ./replies { Question }
import ./state { Gig, State }

// `my_extra_seconds` is how much more show the reader's own yes would unlock.
pub data AgendaItem {
  gig: ShownGig,
  question: Question,
  yes_count: Int,
  no_count: Int,
  silent_count: Int,
  ready_seconds: Int,
  my_extra_seconds: Int,
}

pub data Agenda { today: time.Date, items: List<AgendaItem> }

// Gives the soonest first. One that's called off is listed until its day, so that nobody turns up.
export query coming(user: User, db: State, now: Now) -> Agenda {
  (viewer, today) = (access.viewer(db, user), state.today(now))
  rows = access.gigs_by_date(db, viewer).from(today.start_of_day()).to_list()
  Agenda { today, items: rows.map(((id, gig)) => item_for(db, viewer, id, gig, now)) }
}

fn item_for(db: State, viewer: Viewer, id: Str, gig: Gig, now: Moment) -> AgendaItem {
  roll = replies.roll_of(db, viewer, id, now)
  routines = access.routines(db, viewer).map(row => row.1)
  yeses = access.yeses(db, viewer, id)
  ready_seconds = playable_seconds(routines, yeses)
  AgendaItem {
    gig: gigs.shown(id, gig, now),
    question: replies.question(db, viewer, id, gig),
    yes_count: roll.count(entry => entry.answer == :yes),
    no_count: roll.count(entry => entry.answer == :no),
    silent_count: roll.count(entry => entry.answer is none),
    ready_seconds,
    my_extra_seconds: playable_seconds(routines, yeses + [viewer.id]) - ready_seconds,
  }
}
