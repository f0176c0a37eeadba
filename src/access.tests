import calls { Edit, Seen }
import server/access_test { Customer }
import server/scenarios { anonymous }
import server/two_worlds
import ./agenda
import ./call_sheets
import ./gigs
import ./helpers { change_gig, confirming, gig_on, invited, joined, say, signed_in }
import ./main { play }
import ./notes
import ./people
import ./replies
import ./routines

// This finds each export by itself, and fails if a dancer can see or change what's another's, or if
// anyone can use what their role may not. What the whole crew is meant to see is `:shared`.
test "each route keeps users apart" with scenarios {
  set_time_limit(5m)
  access_test.run(play, set_up_users, [
    :shared("/_calls/account/join"),
    :shared("/_calls/reset/*"),
    :shared("/_calls/agenda/coming"),
    :shared("/_calls/call_sheets/*"),
    :shared("/_calls/crew/*"),
    :shared("/_calls/outlook/of_gig"),
    :shared("/_calls/routines/list"),
    :shared("/_calls/gigs/one"),
    :shared("/_calls/gigs/past"),
    :shared("/_calls/replies/*"),
    :shared("/_calls/set_lists/of_gig"),
    :shared("/_calls/stakes/mine"),
    :shared("/_calls/unconfirmed/of_gig"),
    :shared_input("/_calls/notes/*", "gig_id"),
  ])
}

// The test above lets a `:shared` route send anything. These play a scene twice, changing only a
// secret, and fail if any route then sends an outsider something different.
test "only a leader can tell what a dancer's email address is" with scenarios {
  set_time_limit(5m)
  two_worlds.run(play, worlds => {
    (leader, (bo, _)) = (signed_in("leader"), invited("bo"))
    gig_id = leader.send(Server.gigs.post(gig_on(6)))
    _ = worlds.secretly_either(
      owner: leader,
      outsiders: [copy bo, anonymous()],
      () => leader.post_call(Server.people.invite("Ann", "ann@example.com", :dancer)),
      () => leader.post_call(Server.people.invite("Ann", "amy@example.com", :dancer)),
    )

    // The test can't make up a gig or an answer, so these writes are spelled out.
    asked = bo.send(Server.replies.my_question(gig_id))
    shown = bo.send(Server.gigs.one(gig_id))
    guess = gig_on(7, "ann@example.com")
    call = call_sheets.Call { starts: guess.starts, venue: guess.venue, parts: [] }
    for outsider in [anonymous(), copy bo] {
      _ = outsider.post_call(Server.replies.send(Seen.of(asked), :yes))
      _ = outsider.post_call(Server.notes.write(gig_id, Edit.of("", "ann@example.com")))
      _ = outsider.post_call(Server.call_sheets.confirm(gig_id, call))
      _ = outsider.post_call(Server.gigs.post(guess))
      _ = outsider.post_call(Server.gigs.update(gig_id, Edit.of(shown.details, guess)))
      _ = outsider.post_call(Server.gigs.call_off(Seen.of(shown)))
    }
  })
}

test "another dancer can't tell that a reply has a note" with scenarios {
  set_time_limit(5m)
  two_worlds.run(play, worlds => {
    ((ann, _), (bo, _)) = (invited("ann"), invited("bo"))
    gig_id = signed_in("leader").send(Server.gigs.post(gig_on(6)))
    say(ann, gig_id, :no)
    _ = worlds.secretly(
      owner: ann,
      outsiders: [copy bo, anonymous()],
      () => ann.post_call(Server.notes.write(gig_id, Edit.of("", "Funeral"))),
    )
    say(bo, gig_id, :yes)
    _ = bo.send(Server.notes.write(gig_id, Edit.of("", "Late")))
  })
}

test "another dancer can't tell whether a call has been confirmed" with scenarios {
  set_time_limit(5m)
  two_worlds.run(play, worlds => {
    (leader, (ann, _), (cy, _)) = (signed_in("leader"), invited("ann"), invited("cy"))
    gig_id = leader.send(Server.gigs.post(gig_on(6)))
    for dancer in [copy ann, copy cy] { say(dancer, gig_id, :yes) }
    change_gig(leader, gig_id, gigs.Details { ..gig_on(6), venue: "Dube Hall" })

    // Their calls are alike.
    got_it = confirming(cy, gig_id)
    _ = worlds.secretly(owner: cy, outsiders: [copy ann, anonymous()], () => cy.post_call(got_it))
    _ = ann.send(Server.call_sheets.mine(gig_id))
    _ = ann.send(Server.agenda.coming())
    ann.send(got_it)
  })
}

// What a newcomer may use comes after `except`, so that a route that's added later is refused too.
const only_for_the_crew =
  "/_calls/* except /_calls/account/* /_calls/reset/* /_calls/session /_calls/sign_out"

// This is called for each of two users, on one server. If the test can't make an export work, it
// prints a line to add here, and a release waits for that.
fn set_up_users(name: Str) -> Customer {
  (leader, newcomer, signed_out) = (signed_in("leader"), joined("new-{name}"), joined("old-{name}"))
  expect signed_out.post("/_calls/sign_out", "").status() == 204
  ((dancer, dancer_id), (removed, removed_id)) = (invited(name), invited("removed-{name}"))
  (leaver, leaver_id) = invited("left-{name}", :leader)
  gig = leader.send(Server.gigs.post(gig_on(6, "Gig for {name}")))
  for person in [copy dancer, copy removed, copy leaver] {
    say(person, gig, :yes)
    _ = person.send(Server.notes.write(gig, Edit.of("", "From {name}")))
  }

  // The test tries this after the leaver has gone, so it can't name them.
  both = "{dancer_id} {removed_id}"
  _ = leader.send(Server.routines.add(helpers.routine("Duet for {name}", 200, [both, both])))
  leader.send(Server.people.set_disabled(removed_id, true))
  leader.send(Server.people.invite("Asked by {name}", "asked-{name}@example.com", :dancer))

  Customer {
    people: [dancer],
    staff: [copy leader],  // They may see every user's data.
    staff_only: [
      "/_calls/people/*",
      "/_calls/routines/* except /_calls/routines/list",
      "/_calls/gigs/* except /_calls/gigs/one /_calls/gigs/past",
      "/_calls/set_lists/* except /_calls/set_lists/of_gig",
      "/_calls/reuse/*",
      "/_calls/swaps/*",
    ],
    refused: [
      (signed_out, "/_calls/account/me"),
      (newcomer, only_for_the_crew),
      (removed, only_for_the_crew),
    ],
    leavers: [(leaver, leader.new_call(Server.people.set_disabled(leaver_id, true)))],
  }
}
