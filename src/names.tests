import calls { Edit }
import tasks
import test_tabs { css, in_row }
import server/scenarios { TestClient, start }
import ./account
import ./account { joined, signed_in }
import ./gigs
import ./gigs { gig_on }
import ./main { play }
import ./people
import ./people { crew_names, id_of, invited }
import ./replies
import ./replies { say }
import ./routines
import ./routines { routine }

const refusal = "Someone in the crew already has that name. Add a surname or a nickname."

fn rename(person: TestClient, name: Str) {
  _ = person.send(Server.account.rename(Edit.of(person.send(Server.account.me()).name, name)))
}

test "a rename or an invitation can't take the name of someone else in the crew" with scenarios {
  play(() => {
    (leader, _, (bo, _)) = (signed_in("leader"), invited("Ann"), invited("Bo"))
    expect rename(bo, " ann ") fails e and e.message == refusal
    expect leader.send(Server.people.invite("ANN", "new@example.com", :dancer)) fails e
      and e.message == refusal
    expect leader.send(Server.people.list()).size == 3

    for name in ["BO", "Ann M"] {
      rename(bo, name)
      expect crew_names(leader) == ["Ann", name, "Crew leader"]
    }
  })
}

test "someone can be invited again, but not under another's name" with scenarios {
  play(() => {
    leader = signed_in("leader")
    for name in ["Ann", "Ann", "ANN"] {
      leader.send(Server.people.invite(name, "ann@example.com", :dancer))
    }

    expect leader.send(Server.people.invite("crew leader", "ann@example.com", :dancer)) fails e
      and e.message == refusal
    expect crew_names(leader) == ["ANN", "Crew leader"]
  })
}

test "a leader who is added as the server starts gets a free name" with scenarios {
  play(() => {
    rename(invited("Ann").0, "CREW LEADER 3")
    for name in ["second", "third"] { start(["ADMIN_EMAIL={name}@example.com"]) }
    expect crew_names(signed_in("third"))
      == ["Crew leader", "Crew leader 2", "CREW LEADER 3", "Crew leader 4"]
  })
}

test "of three who go for one name at once, just one gets it" with scenarios {
  play(() => {
    (leader, (bo, _), ann_id) = (signed_in("leader"), invited("Bo"), id_of(joined("Ann")))
    simulate(only: [], () => {
      sent = tasks.map_index(3, i => match i {
        0 => bo.post_call(Server.account.rename(Edit.of("Bo", "Ann")))
        1 => leader.post_call(Server.people.set_role(ann_id, :dancer))
        else => leader.post_call(Server.people.invite("Ann", "amy@example.com", :dancer))
      })

      expect sent.count(it => it.status() == 200) == 1
        and sent.count(it => it.contains(refusal)) == 2
      expect crew_names(leader).count(it => it == "Ann") == 1
    })
  })
}

// ## Through the page

test "the forms for a rename and an invitation say that a name is taken" with scenarios, test_tabs {
  play(() => {
    _ = invited("Ann")
    tab = signed_in("leader").open_tab("/account")
    tab.type("What the crew calls you", "ann")
    tab.click("Save name")
    expect tab.is_visible(refusal)

    tab.visit("/people")
    tab.type("Their name", "ANN")
    tab.type("Their email", "new@example.com")
    tab.click("Invite")
    expect tab.is_visible(refusal)
  })
}

test "a newcomer with a taken name is let in under another" with scenarios, test_tabs {
  play(() => {
    leader = signed_in("leader")
    leader.send(Server.people.invite("Ann", "amy@example.com", :dancer))
    newcomer = joined("Ann")
    for name in ["Crew leader", "Ann"] { rename(newcomer, name) }

    tab = leader.open_tab("/people")
    tab.click("Let Ann in")
    expect tab.has_text(css("dialog"), "Someone in the crew is already called Ann")
    tab.type("Another name", "ann")
    tab.click("Let in")
    expect tab.has_text(css("dialog"), refusal)
    tab.click("Cancel")
    expect tab.count(css("dialog")) == 0 and crew_names(leader) == ["Ann", "Crew leader"]
    expect newcomer.send(Server.account.me()).name == "Ann"

    tab.click("Let Ann in")
    tab.type("Another name", "Ann K")
    tab.click("Let in")
    expect tab.count(css("dialog")) == 0 and crew_names(newcomer) == ["Ann", "Ann K", "Crew leader"]
    expect newcomer.send(Server.account.me()).name == "Ann K"
  })
}

test "someone whose name was taken comes back under another, with what was theirs"
    with scenarios, test_tabs {
  play(() => {
    (leader, (bo, bo_id), (di, di_id)) =
      (signed_in("leader"), invited("Bo"), invited("Di", each(:dancer, :leader)))
    _ = leader.send(Server.routines.add(routine("Duet", 65, [bo_id, di_id])))
    gig = leader.send(Server.gigs.post(gig_on(6)))
    say(di, gig, :yes)
    say(bo, gig, :no)
    leader.send(Server.people.set_disabled(di_id, true))
    rename(bo, "Di")

    tab = leader.open_tab("/people")
    for is_cancelled in [true, false] {
      tab.click(in_row("di@example.com", "Change Di"))
      tab.click("Bring back")
      tab.type("Another name", "Di M")
      tab.click(if is_cancelled { "Cancel" } else { "Bring back" })
      if is_cancelled {
        expect tab.texts(css("td .badge")) == ["Leader", "Dancer", "Removed"]
      }
    }

    expect tab.texts(css("td .badge")) == ["Leader", "Dancer", "Dancer"]
    roll = leader.send(Server.replies.roll(gig)).filter(it => it.answer is not none)
    expect roll.map(it => (it.dancer.id, it.dancer.name, it.answer?.name else ""))
      == [(bo_id, "Di", "no"), (di_id, "Di M", "yes")]
    parts = leader.send(Server.routines.list())[0].details.parts
    expect parts.map(it => it.known_by) == [[bo_id], [di_id]]
  })
}
