import test_tabs { css }
import server/scenarios { wait }
import ./helpers { call_gig_off, change_gig, gig_on, invited, say, signed_in }
import ./main { play }
import ./sample_crews { small_crew }

test "only a leader posts, edits or calls off a gig" with scenarios {
  play(() => {
    (leader, (ann, _)) = (signed_in("leader"), invited("Ann"))
    id = leader.send(Server.gigs.post(gig_on(6)))
    expect ann.send(Server.gigs.one(id)) == ShownGig { id, details: gig_on(6), status: :open }
    expect ann.send(Server.gigs.post(gig_on(7))) fails e and e.kind is :forbidden
    expect change_gig(ann, id, gig_on(7)) fails e and e.kind is :forbidden
    expect call_gig_off(ann, id) fails e and e.kind is :forbidden

    call_gig_off(leader, id)
    expect ann.send(Server.gigs.one(id)).status is :called_off
    expect say(ann, id, :yes) fails e and e.message == "That gig has been called off."
    expect change_gig(leader, id, gig_on(7)) fails e
      and e.message == "That gig has been called off."
  })
}

test "a gig can move to another day only until someone has answered" with scenarios {
  play(() => {
    (leader, (ann, _)) = (signed_in("leader"), invited("Ann"))
    id = leader.send(Server.gigs.post(gig_on(6)))
    change_gig(leader, id, gig_on(7))
    say(ann, id, :yes)
    expect change_gig(leader, id, gig_on(13)) fails e and e.message.contains("post a new one")
    change_gig(leader, id, gig_on(7, "Block party"))
  })
}

test "a gig is over at midnight in Soweto, two hours before it is in UTC" with scenarios {
  play(() => {
    (leader, (ann, _)) = (signed_in("leader"), invited("Ann"))
    id = leader.send(Server.gigs.post(gig_on(1)))
    wait(12h + 58m)
    say(ann, id, :yes)
    expect ann.send(Server.gigs.past(none)).gigs.is_empty()

    wait(2m)
    expect ann.send(Server.gigs.past(none)).gigs.map(gig => gig.status) == [Status.over]
    expect say(ann, id, :no) fails e and e.message == "That gig is over."
    expect call_gig_off(leader, id) fails e and e.message == "That gig is over."
    expect leader.send(Server.gigs.post(gig_on(1))) fails e
      and e.message == "That day has already passed."
  })
}

test "past gigs come a page at a time, the latest first" with scenarios {
  play(() => {
    leader = signed_in("leader")
    _ = leader.send(Server.gigs.post(gig_on(2, "Latest")))
    for number in 1..=21 { _ = leader.send(Server.gigs.post(gig_on(1, "Gig {number}"))) }
    wait(48h)
    first = leader.send(Server.gigs.past(none))
    expect first.gigs.size == 20 and first.gigs[0].details.title == "Latest"
    expect leader.send(Server.gigs.past(first.next)).gigs.map(gig => gig.details.title)
      == ["Gig 2", "Gig 1"]
  })
}

// ## Through the page

test "a leader posts a gig, sees the replies, and calls it off" with scenarios, test_tabs {
  play(() => {
    ((ann, _), (bo, _)) = (invited("Ann"), invited("Bo"))
    tab = signed_in("leader").open_tab("/")
    tab.click("Post a gig")
    tab.type("What's the gig?", "Wedding")
    tab.type("Where", "Pimville")
    tab.type("Day", "2027-02-27")
    tab.type("On stage at", "09:05")
    tab.click("Ask the crew")
    expect tab.is_visible("That day has already passed.")
    tab.type("Day", "2027-03-06")
    tab.click("Ask the crew")

    hers = ann.open_tab(tab.address())
    expect hers.is_visible("Saturday 6 March 2027 · 09:05") and not hers.is_visible("Edit gig")
    hers.click("Yes, I'm in")
    bo.open_tab("/").click("No, I can't")
    tab.reload()
    tab.click("Replies")
    expect tab.texts(css(".roll h3, .roll b"))
      == ["Yes (1)", "Ann", "No (1)", "Bo", "Silent (1)", "Crew leader"]

    tab.click("Edit gig")
    tab.click("Call off")
    tab.click("Call it off")
    hers.reload()
    expect hers.is_visible("Called off") and not hers.is_visible("No, I can't")
    hers.visit("/gigs/new")
    expect hers.is_visible("Only the crew's leader can do this.")
  })
}

test "a gig that's called off before anyone has answered says so" with scenarios, test_tabs {
  play(() => {
    crew = small_crew()
    market = crew.leader.send(Server.gigs.post(gig_on(7, "Market")))
    call_gig_off(crew.leader, market)
    tab = crew.ann.open_tab("/gigs/{market}")
    expect tab.is_visible("Called off") and tab.is_visible("Nobody answered.")
    expect not tab.is_visible("Yes, I'm in") and not tab.is_visible("No, I can't")
  })
}

test "a link to a gig that doesn't exist leads back to the gigs" with scenarios, test_tabs {
  play(() => {
    tab = small_crew().ann.open_tab("/gigs/unknown")
    expect tab.is_visible("There's no such gig.")
    tab.click("Go to the gigs")
    expect tab.texts(css("article h2")) == ["Street bash"]
  })
}
