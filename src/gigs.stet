// The gigs that the crew is asked to dance at.
import calls { Edit, Seen }
import time
import server/backend { Now, Staff, Tx, User }
import ./access
import ./state { Gig, State }

pub type Details = state.GigDetails
pub type Status = open | over | called_off
pub data ShownGig { key id: Text, details: Details, status: Status }

// `next` is what to pass as `before` for the following page, if there is one.
pub data GigPage { gigs: List<ShownGig>, next: Text? }

const page_size = 20

pub fn shown(id: Str, gig: Gig, now: Moment) -> ShownGig {
  status: Status = if gig.is_called_off {
    :called_off
  } else if gig.is_open(now) {
    :open
  } else {
    :over
  }

  ShownGig { id, details: gig.details, status }
}

export query one(user: User, db: State, now: Now, id: Text) -> ShownGig {
  shown(id, access.gig(db, access.viewer(db, user), id), now)
}

// Gives the latest first.
export query past(user: User, db: State, now: Now, before: Text?) -> GigPage {
  earlier = access.gigs_by_date(db, access.viewer(db, user)).before(state.today(now).start_of_day())
  page = earlier.reversed().page(before else "", page_size, (id, gig) => shown(id, gig, now))
  GigPage { gigs: page.items, next: page.next }
}

export mutation post(_: Staff, edit db: State, edit tx: Tx, details: Details) -> Text {
  check_not_past(details.day, tx.now)
  id = tx.new_id()
  db.gigs.insert(id, Gig { details })
  id
}

export mutation update(
  staff: Staff,
  edit db: State,
  edit tx: Tx,
  id: Text,
  change: Edit<Details>,
) -> Details {
  gig = access.open_gig(db, access.leader(staff), id, tx.now)
  details = change.over(gig.details)
  check_not_past(details.day, tx.now)
  if details.day != gig.details.day and db.replies.count_under(id) > 0 {
    fail calls.invalid(
      "Dancers have answered for that day. Call this gig off and post a new one.",
      field: "day",
    )
  }

  db.gigs.put(id, Gig { details })
  details
}

export mutation call_off(staff: Staff, edit db: State, edit tx: Tx, seen: Seen<ShownGig>) {
  id = seen.value.id
  gig = access.open_gig(db, access.leader(staff), id, tx.now)
  seen.check_unchanged(shown(id, gig, tx.now))
  db.gigs.put(id, Gig { ..gig, is_called_off: true })
}

fn check_not_past(day: time.Date, now: Moment) {
  if day < state.today(now) {
    fail calls.invalid("That day has already passed.", field: "day")
  }
}
