import calls { Edit }
import tasks
import test_tabs { css, open_tab }
import server/scenarios { anonymous, becomes_true, checkpoint }
import ./crew
import ./gigs
import ./helpers {
  crew_names, gig_on, id_of, invited, join_by_form, joined, mailed_code, routine, say, signed_in,
}
import ./main { play }
import ./notes
import ./outlook
import ./people
import ./reset
import ./roles { Role }
import ./routines
import ./sample_crews { small_crew }

test "a newcomer is in the crew from when they're let in until they're removed" with scenarios {
  play(() => {
    (leader, zodwa) = (signed_in("leader"), joined("Zodwa"))
    id = id_of(zodwa)
    expect zodwa.send(Server.crew.list()) fails e and e.message.contains("to let you in")
    expect zodwa.send(Server.people.let_in(id)) fails e and e.kind is :forbidden
    expect crew_names(leader) == ["Crew leader"]

    leader.send(Server.people.let_in(id))
    expect crew_names(zodwa) == ["Crew leader", "Zodwa"]
    leader.send(Server.people.set_disabled(id, true))
    expect zodwa.send(Server.crew.list()) fails e and e.kind is :signed_out
    expect crew_names(leader) == ["Crew leader"]
    leader.send(Server.people.set_disabled(id, false))
    expect crew_names(leader) == ["Crew leader", "Zodwa"]
  })
}

test "giving a newcomer a role lets them in too, but they can't give themselves one"
    with scenarios {
  play(() => {
    (leader, zodwa) = (signed_in("leader"), joined("Zodwa"))
    giving = Server.people.set_role(id_of(zodwa), :dancer)
    expect zodwa.send(giving) fails e and e.kind is :forbidden
    expect crew_names(leader) == ["Crew leader"]
    leader.send(giving)
    expect crew_names(zodwa) == ["Crew leader", "Zodwa"]
  })
}

fn role_of(id: Str) -> Role? {
  signed_in("leader").send(Server.people.list()).first_where(it => it.id == id)?.role
}

test "nobody comes back as more than a dancer, and a newcomer goes back to waiting" with scenarios {
  play(() => {
    (leader, id) = (signed_in("leader"), id_of(joined("Zodwa")))
    (role, role_when_back) =
      each((Role.waiting, Role.waiting), (Role.dancer, Role.dancer), (Role.leader, Role.dancer))

    // A screen that's out of date can still give a role to someone who has been removed.
    changes: List<calls.ExportCall<()>> = [
      Server.people.set_role(id, role),
      Server.people.set_disabled(id, true),
    ]
    for change in each(changes, changes.reversed()) { leader.send(change) }
    leader.send(Server.people.set_disabled(id, false))
    expect role_of(id) == role_when_back
  })
}

test "a late Bring back doesn't demote a leader who is in the crew" with scenarios {
  play(() => {
    (_, cy_id) = invited("Cy", :leader)
    signed_in("leader").send(Server.people.set_disabled(cy_id, false))
    expect role_of(cy_id) == :leader
  })
}

test "Let in and Turn away change nothing for someone who is no longer waiting" with scenarios {
  play(() => {
    (leader, id) = (signed_in("leader"), id_of(joined("Di")))
    (role, is_disabled) =
      each((Role.dancer, false), (Role.leader, false), (Role.waiting, true), (Role.dancer, true))
    leader.send(Server.people.set_role(id, role))
    leader.send(Server.people.set_disabled(id, is_disabled))
    accounts = leader.send(Server.people.list())
    expect leader.send(each(Server.people.let_in(id), Server.people.turn_away(id))) fails e
      and e.message.starts_with("Di has already been")
    expect leader.send(Server.people.list()) == accounts
  })
}

test "when one leader lets a newcomer in as another turns them away, just one does" with scenarios {
  play(() => {
    (leaders, id) = ([invited("Ann", :leader).0, signed_in("leader")], id_of(joined("Di")))
    decisions = [Server.people.let_in(id), Server.people.turn_away(id)]
    simulate(only: [], () => {
      is_done = tasks.map_index(2, i => leaders[i].post_call(decisions[i]).status() == 200)
      expect is_done[0] != is_done[1] and crew_names(leaders[0]).has("Di") == is_done[0]
    })
  })
}

test "someone who is invited is in the crew until that's taken back" with scenarios {
  play(() => {
    leader = signed_in("leader")
    leader.send(Server.people.invite("Ann", "ann@example.com", :dancer))
    expect crew_names(leader) == ["Ann", "Crew leader"]
    leader.send(Server.people.withdraw(leader.send(Server.crew.list())[0].id))
    expect crew_names(leader) == ["Crew leader"]
  })
}

test "a dancer can't see or change anyone's account" with scenarios {
  play(() => {
    ((ann, _), (_, bo_id)) = (invited("ann"), invited("bo"))
    inviting = Server.people.invite("cy", "cy@example.com", :dancer)
    expect ann.send(inviting) fails e and e.kind is :forbidden
    expect ann.send(Server.people.list()) fails e and e.kind is :forbidden
    expect ann.send(Server.people.set_role(bo_id, :waiting)) fails e and e.kind is :forbidden
    expect ann.send(Server.people.set_disabled(bo_id, true)) fails e and e.kind is :forbidden
  })
}

test "a leader can remove another, even the first, but not themselves" with scenarios {
  play(() => {
    ((ann, ann_id), first) = (invited("ann", :leader), signed_in("leader"))
    ann.send(Server.people.set_disabled(id_of(first), true))
    expect first.send(Server.people.list()) fails e and e.kind is :signed_out
    expect ann.send(Server.people.set_disabled(ann_id, true)) fails e and e.kind is :forbidden
  })
}

test "when two leaders demote each other at once, one is left" with scenarios {
  play(() => {
    leaders = [invited("ann", :leader).0, signed_in("leader")]
    ids = leaders.map(id_of)
    simulate(only: [], () => {
      _ = tasks.map_index(2, i => leaders[i].post_call(Server.people.set_role(ids[1 - i], :dancer)))
      expect leaders.count(it => it.send(Server.account.me()).is_leader) == 1
    })
  })
}

// ## Through the page

test "a newcomer's screen opens up when the leader lets them in" with scenarios, test_tabs {
  play(() => {
    tab = open_tab("/")
    join_by_form(tab, "Zodwa")
    expect tab.has_text(css("main"), "Now ask the crew's leader to let you in.")
    leaders = signed_in("leader").open_tab("/")
    leaders.click("1 newcomer is waiting to be let in.")
    leaders.click("Let Zodwa in")
    expect becomes_true(15s, () => tab.is_visible("Coming up"))
  })
}

test "a leader invites another leader, demotes them and removes them" with scenarios, test_tabs {
  play(() => {
    (tab, since) = (signed_in("leader").open_tab("/people"), checkpoint())
    tab.type("Their name", "ann")
    tab.type("Their email", "ann@example.com")
    tab.type("Their role", "leader")
    tab.click("Invite")
    expect tab.texts(css("td .badge")) == ["Leader", "Invited", "Leader"]
    anonymous().send(Server.reset.set_password(mailed_code("ann", since), "a-password"))

    ann = signed_in("ann")
    expect ann.send(Server.people.list()).size == 2
    tab.click("Change ann")
    tab.click("Make a dancer")
    expect ann.send(Server.people.list()) fails e and e.kind is :forbidden
    tab.click("Change ann")
    tab.click("Remove from the crew")
    tab.click("Remove")
    expect ann.send(Server.crew.list()) fails e and e.kind is :signed_out
    expect tab.texts(css("td .badge")) == ["Removed", "Leader"]
  })
}

test "a leader who is brought back is a dancer, with their yes and their part"
    with scenarios, test_tabs {
  play(() => {
    (leader, (ann, _), (cy, cy_id)) = (signed_in("leader"), invited("Ann"), invited("Cy", :leader))
    _ = leader.send(Server.routines.add(routine("Solo", 65, [cy_id])))
    gig = leader.send(Server.gigs.post(gig_on(6)))
    say(cy, gig, :yes)
    say(ann, gig, :no)
    _ = ann.send(Server.notes.write(gig, Edit.of("", "Funeral")))
    leader.send(Server.people.set_disabled(cy_id, true))
    expect leader.send(Server.outlook.of_gig(gig))?.ready_seconds == 0

    tab = leader.open_tab("/people")
    tab.click("Change Cy")
    tab.click("Bring back")
    expect tab.texts(css("td .badge")) == ["Dancer", "Leader", "Dancer"]
    expect leader.send(Server.outlook.of_gig(gig))?.ready_seconds == 65
    back = signed_in("Cy")
    expect back.send(Server.people.list()) fails e and e.kind is :forbidden
    expect back.send(Server.gigs.post(gig_on(7))) fails e and e.kind is :forbidden
    expect back.send(Server.notes.of_gig(gig)).is_empty()

    tab.click("Change Cy")
    tab.click("Make a leader")
    expect back.send(Server.people.list()).size == 3
    _ = back.send(Server.gigs.post(gig_on(7)))
    expect back.send(Server.notes.of_gig(gig)).map(it => Text(it.text)) == ["Funeral"]
  })
}

test "taking back an invitation takes them out of the ranking, and frees their name"
    with scenarios, test_tabs {
  play(() => {
    sample = small_crew()
    tab = sample.leader.open_tab("/people")
    tab.type("Their name", "Ed")
    tab.type("Their email", "ed@example.com")
    tab.click("Invite")
    expect tab.has_text(css("tbody tr:last-child"), "Invited")
    board = sample.leader.open_tab("/gigs/{sample.gig}")
    expect board.texts(css(".ranking b")) == ["Crew leader", "Ed"]
    taking_the_name = Server.account.rename(Edit.of("Cy", "Ed"))
    expect sample.cy.send(taking_the_name) fails e and e.code == "name_taken"

    tab.click("Change Ed")
    tab.click("Take back the invitation")
    expect not tab.has_text(css("table"), "ed@example.com")
    board.reload()
    expect board.texts(css(".ranking b")) == ["Crew leader"]
    expect sample.cy.send(taking_the_name) == "Ed"
  })
}
