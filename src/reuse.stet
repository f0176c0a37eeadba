// Lets a leader copy another gig's set list, with its running order and its casts.
import time
import extra/text_order
import server/backend { Staff }
import ./access
import ./state { State }

// A set list that can be reused. `gig` is its gig's title.
pub data Offer { gig_id: Text, key id: Text, name: Text, gig: Text, day: time.Date }

const most_offers = 20

// Gives the latest gig first, and a gig's lists by name.
export query offers(staff: Staff, db: State, gig_id: Text) -> List<Offer> {
  leader = access.leader(staff)
  var found = List<Offer>()
  for row in access.gigs_by_date(db, leader).reversed() {
    if found.size >= most_offers { break }
    (other_id, details) = (row.key(), row.value().details)
    if other_id == gig_id { continue }
    var lists = access.set_lists(db, leader, other_id)
    text_order.sort_by(edit lists, it => it.1.name)
    for (id, list) in lists {
      found.push(Offer {
        gig_id: other_id,
        id,
        name: list.name,
        gig: details.title,
        day: details.day,
      })
    }
  }

  found.truncate(most_offers)
  found
}
