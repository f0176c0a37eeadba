import calls { Edit }
import random
import tasks
import test_tabs { css, in_row }
import server/scenarios { TestClient, start }
import ./account
import ./gigs
import ./helpers { crew_names, gig_on, id_of, invited, joined, routine, say, signed_in }
import ./main { play }
import ./people
import ./replies
import ./roles { Role }
import ./routines

const refusal = "Someone in the crew already has that name. Add a surname or a nickname."

fn rename(person: TestClient, name: Str) {
  _ = person.send(Server.account.rename(Edit.of(person.send(Server.account.me()).name, name)))
}

test "a rename or an invitation can't take the name of someone else in the crew" with scenarios {
  play(() => {
    (leader, _, (bo, _)) = (signed_in("leader"), invited("Ann"), invited("Bo"))
    expect rename(bo, " ann ") fails e and e.message == refusal
    expect leader.send(Server.people.invite("ANN", "new@example.com", :dancer)) fails e
      and e.message == refusal
    expect leader.send(Server.people.list()).size == 3

    for name in ["BO", "Ann M"] {
      rename(bo, name)
      expect crew_names(leader) == ["Ann", name, "Crew leader"]
    }
  })
}

test "someone can be invited again, but not under another's name" with scenarios {
  play(() => {
    leader = signed_in("leader")
    for name in ["Ann", "Ann", "ANN"] {
      leader.send(Server.people.invite(name, "ann@example.com", :dancer))
    }

    expect leader.send(Server.people.invite("crew leader", "ann@example.com", :dancer)) fails e
      and e.message == refusal
    expect crew_names(leader) == ["ANN", "Crew leader"]
  })
}

test "two who were saved with one name can keep it, or change its capitals" {
  var db = State {}
  for (id, name) in [("ann", "Ann"), ("amy", "Ann"), ("bo", "Bo")] {
    db.names.put(id, name)
    db.crew.put(id, Moment.epoch())
  }

  check_free(db, each("ann", "amy"), each("Ann", "ANN", "Ann M"))
  expect check_free(db, "bo", "Ann") fails e and e.message == refusal
}

test "a leader who is added as the server starts gets a free name" with scenarios {
  play(() => {
    rename(invited("Ann").0, "CREW LEADER 3")
    for name in ["second", "third"] { start(["ADMIN_EMAIL={name}@example.com"]) }
    expect crew_names(signed_in("third"))
      == ["Crew leader", "Crew leader 2", "CREW LEADER 3", "Crew leader 4"]
  })
}

test "of three who go for one name at once, just one gets it" with scenarios {
  play(() => {
    (leader, (bo, _), ann_id) = (signed_in("leader"), invited("Bo"), id_of(joined("Ann")))
    simulate(only: [], () => {
      sent = tasks.map_index(3, i => match i {
        0 => bo.post_call(Server.account.rename(Edit.of("Bo", "Ann")))
        1 => leader.post_call(Server.people.set_role(ann_id, :dancer))
        else => leader.post_call(Server.people.invite("Ann", "amy@example.com", :dancer))
      })

      expect sent.count(it => it.status() == 200) == 1
        and sent.count(it => it.contains(refusal)) == 2
      expect crew_names(leader).count(it => it == "Ann") == 1
    })
  })
}

test "a new name is only for someone who is entering the crew" with scenarios {
  play(() => {
    (leader, (_, bo_id)) = (signed_in("leader"), invited("Bo"))
    leader.send(Server.people.set_role(bo_id, :dancer, "Bo K"))
    leader.send(Server.people.set_disabled(bo_id, false, "Bo M"))
    expect crew_names(leader) == ["Bo", "Crew leader"]
  })
}

// ## Drawn histories

// A plain model of an account, from the rules in NOTES.md.
data Account { id: Text, name: Text, role: Role = :waiting, is_removed: Bool = false }

fn Account.is_in_crew(self) -> Bool { not @is_removed and @role is not :waiting }

fn has_two_of_a_name(accounts: [Account]) -> Bool {
  taken = accounts.filter(it => it.is_in_crew()).map(it => it.name.trim().lower_ascii())
  taken.any(name => taken.count(it => it == name) > 1)
}

const spellings: List<Text> = ["Ann", " ann ", "ANN", "Bo", "bo ", "Ann M"]

test "a change to an account is refused just when it would put two of a name in the crew" (
  seed: u32,
) with scenarios {
  set_time_limit(2m)
  play(() => {
    (leader, logins) = (signed_in("leader"), ["Ann", "Bo", "Cy"])
    var rng = random.new(seed)
    var accounts = logins.map(name => Account { id: id_of(joined(name)), name })
    var clients = logins.map(name => signed_in(name))
    for _ in 0..70 {
      (at, name) = (rng.below(3), spellings[rng.below(spellings.size)])
      (was, new_name) =
        (copy accounts[at], if rng.below(2) == 0 { UserName.of(name) } else { none })
      var wanted = copy accounts
      (kind, is_waiting) = (rng.below(5), was.role is :waiting and not was.is_removed)
      sent = if kind == 0 and not was.is_removed {
        wanted[at].name = name
        clients[at].post_call(Server.account.rename(Edit.of(was.name, name)))
      } else if kind == 1 {
        wanted[at].role = Role.all[rng.below(3)]
        leader.post_call(Server.people.set_role(was.id, wanted[at].role, new_name))
      } else if kind == 2 {
        if is_waiting { wanted[at].role = :dancer }
        leader.post_call(Server.people.let_in(was.id, new_name))
      } else if kind == 3 {
        if is_waiting { wanted[at].is_removed = true }
        leader.post_call(Server.people.turn_away(was.id))
      } else {
        wanted[at].is_removed = not was.is_removed
        if was.is_removed and was.role is :leader { wanted[at].role = :dancer }
        leader.post_call(Server.people.set_disabled(was.id, not was.is_removed, new_name))
      }

      if wanted[at].is_in_crew() and not was.is_in_crew() {
        wanted[at].name = new_name else was.name
      }

      if kind is 2 | 3 and not is_waiting {
        expect sent.contains("has already been")
      } else if has_two_of_a_name(wanted) {
        expect sent.contains(refusal)
      } else {
        expect sent.status() == 200
        accounts = wanted
        if was.is_removed and not accounts[at].is_removed { clients[at] = signed_in(logins[at]) }
      }

      shown = leader.send(Server.people.list()).filter(it => it.may_change)
      expect accounts == shown.map(it => Account {
        id: it.id,
        name: it.name,
        role: it.role,
        is_removed: it.is_disabled,
      })

      expect crew_names(leader).size == 1 + accounts.count(it => it.is_in_crew())
    }
  })
}

// ## Through the page

test "the forms for a rename and an invitation say that a name is taken" with scenarios, test_tabs {
  play(() => {
    _ = invited("Ann")
    tab = signed_in("leader").open_tab("/account")
    tab.type("What the crew calls you", "ann")
    tab.click("Save name")
    expect tab.is_visible(refusal)

    tab.visit("/people")
    tab.type("Their name", "ANN")
    tab.type("Their email", "new@example.com")
    tab.click("Invite")
    expect tab.is_visible(refusal)
  })
}

test "a newcomer with a taken name is let in under another" with scenarios, test_tabs {
  play(() => {
    leader = signed_in("leader")
    leader.send(Server.people.invite("Ann", "amy@example.com", :dancer))
    newcomer = joined("Ann")
    for name in ["Crew leader", "Ann"] { rename(newcomer, name) }

    tab = leader.open_tab("/people")
    tab.click("Let Ann in")
    expect tab.has_text(css("dialog"), "Someone in the crew is already called Ann")
    tab.type("Another name", "ann")
    tab.click("Let in")
    expect tab.has_text(css("dialog"), refusal)
    tab.click("Cancel")
    expect tab.count(css("dialog")) == 0 and crew_names(leader) == ["Ann", "Crew leader"]
    expect newcomer.send(Server.account.me()).name == "Ann"

    tab.click("Let Ann in")
    tab.type("Another name", "Ann K")
    tab.click("Let in")
    expect tab.count(css("dialog")) == 0 and crew_names(newcomer) == ["Ann", "Ann K", "Crew leader"]
    expect newcomer.send(Server.account.me()).name == "Ann K"

    tab.click("Change Ann K")
    tab.click("Remove from the crew")
    tab.click("Remove")
    expect tab.count(css("dialog")) == 0 and crew_names(leader) == ["Ann", "Crew leader"]
  })
}

test "someone whose name was taken comes back under another, with what was theirs"
    with scenarios, test_tabs {
  play(() => {
    (leader, (bo, bo_id), (di, di_id)) =
      (signed_in("leader"), invited("Bo"), invited("Di", each(:dancer, :leader)))
    _ = leader.send(Server.routines.add(routine("Duet", 65, [bo_id, di_id])))
    gig = leader.send(Server.gigs.post(gig_on(6)))
    say(di, gig, :yes)
    say(bo, gig, :no)
    leader.send(Server.people.set_disabled(di_id, true))
    rename(bo, "Di")

    tab = leader.open_tab("/people")
    for is_cancelled in [true, false] {
      tab.click(in_row("di@example.com", "Change Di"))
      tab.click("Bring back")
      tab.type("Another name", "Di M")
      tab.click(if is_cancelled { "Cancel" } else { "Bring back" })
      if is_cancelled {
        expect tab.texts(css("td .badge")) == ["Leader", "Dancer", "Removed"]
      }
    }

    expect tab.texts(css("td .badge")) == ["Leader", "Dancer", "Dancer"]
    roll = leader.send(Server.replies.roll(gig)).filter(it => it.answer is not none)
    expect roll.map(it => (it.dancer.id, it.dancer.name, it.answer?.name else ""))
      == [(bo_id, "Di", "no"), (di_id, "Di M", "yes")]
    parts = leader.send(Server.routines.list())[0].details.parts
    expect parts.map(it => it.known_by) == [[bo_id], [di_id]]
  })
}
