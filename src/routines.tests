import test_tabs { css }
import server/scenarios
import ./helpers { id_of, invited, joined, pick_dancer, rewrite, routine, signed_in }
import ./main { play }
import ./people

test "a leader records, edits and deletes routines, and a dancer only reads them" with scenarios {
  play(() => {
    (leader, (ann, ann_id)) = (signed_in("leader"), invited("ann"))
    kofifi = routine("Kofifi", 225, [ann_id])
    id = leader.send(Server.routines.add(kofifi))
    shown = ShownRoutine { id, details: kofifi }
    expect ann.send(Server.routines.list()) == [shown]

    longer = routine("Kofifi", 300, [ann_id])
    expect ann.send(Server.routines.add(longer)) fails e and e.kind is :forbidden
    expect ann.send(Server.routines.update(id, Edit.of(kofifi, longer))) fails e
      and e.kind is :forbidden
    expect ann.send(Server.routines.delete(Seen.of(shown))) fails e and e.kind is :forbidden

    rewrite(leader, id, longer)
    expect leader.send(Server.routines.delete(Seen.of(shown))) fails e
      and e.code == "changed_elsewhere"
    leader.send(Server.routines.delete(Seen.of(ShownRoutine { id, details: longer })))
    expect ann.send(Server.routines.list()).is_empty()
  })
}

test "a routine that makes no sense is refused, with the reason" with scenarios {
  play(() => {
    (leader, (_, ann), newcomer) = (signed_in("leader"), invited("ann"), id_of(joined("bo")))
    _ = leader.send(Server.routines.add(routine("Kofifi", 200, [ann])))
    var twins = routine("Twins", 200, [ann, ann])
    twins.parts[1].name = "part 1"
    var same_ids = routine("Clones", 200, [ann, ann])
    same_ids.parts[1].id = 0

    mistakes = [
      (routine("kofifi", 200, [ann]), "Another routine already has that name."),
      (routine("Blink", 0, [ann]), "Say how long the routine is."),
      (twins, "Give each part a name of its own."),
      (same_ids, "Give each part a name of its own."),
      (routine("Echo", 200, ["{ann} {ann}"]), "Someone is listed twice for Part 1."),
      (routine("Guest", 200, [newcomer]), "Someone who's listed for Part 1 isn't in the crew."),
    ]
    for (details, reason) in mistakes {
      expect leader.send(Server.routines.add(details)) fails e and e.message == reason
    }
  })
}

test "someone who leaves is off their parts until they're brought back" with scenarios {
  play(() => {
    (leader, (leaver, ann)) = (signed_in("leader"), invited("ann"))
    id = leader.send(Server.routines.add(routine("Kofifi", 200, [ann])))
    leader.send(Server.people.set_disabled(ann, true))
    expect leader.send(Server.routines.to_edit(id)).details.parts[0].known_by.is_empty()
    expect leaver.send(Server.routines.add(routine("Taxi", 200, [""]))) fails e
      and e.kind is :signed_out
    leader.send(Server.people.set_disabled(ann, false))
    expect leader.send(Server.routines.to_edit(id)).details.parts[0].known_by == [ann]
  })
}

test "someone who is brought back still knows their part, though the routine was edited"
    with scenarios {
  play(() => {
    (leader, (_, ann), (_, bo)) = (signed_in("leader"), invited("ann"), invited("bo"))
    id = leader.send(Server.routines.add(routine("Kofifi", 200, [ann])))
    leader.send(Server.people.set_disabled(ann, true))
    rewrite(leader, id, routine("Kofifi", 230, [bo, bo]))
    leader.send(Server.people.set_disabled(ann, false))
    expect leader.send(Server.routines.to_edit(id)).details
      == routine("Kofifi", 230, ["{bo} {ann}", bo])
  })
}

// ## Through the page

test "a leader fills in a routine, and the crew sees who knows each part"
    with scenarios, test_tabs {
  play(() => {
    ((ann, _), _) = (invited("Ann"), invited("Bo"))
    tab = signed_in("leader").open_tab("/routines")
    expect tab.has_text(css("main"), "No routines yet.")
    tab.click("Add a routine")
    tab.type("Name", "Kofifi")
    tab.type("Minutes", "4")
    tab.type("Seconds", "65")
    pick_dancer(tab, 1, "Bo")
    pick_dancer(tab, 1, "Ann")
    for number, name in ["Left", "Spare", "Right"] {
      tab.click("Add a part")
      tab.type("Name of part {number + 2}", name)
    }

    pick_dancer(tab, 2, "Bo")
    tab.click("Remove part 3")
    tab.click("Save")
    expect tab.is_visible("Enter 0 to 59 seconds.")
    tab.type("Seconds", "5")
    tab.click("Save")
    expect tab.address() == "/routines"

    _ = signed_in("leader").send(Server.routines.add(routine("Taxi", 118, [""])))
    hers = ann.open_tab("/routines")
    expect hers.is_visible("2 routines, 6:03 min in all")
    expect hers.texts(css(".length")) == ["4:05", "1:58"]
    expect hers.texts(css("dt")) == ["Lead", "Left", "Right", "Part 1"]
    expect hers.texts(css("dd > *"))
      == ["Ann", "Bo", "Bo", "No cover", "Nobody knows it", "Nobody knows it"]
    expect hers.texts(css(".mine")) == ["Ann"]
    expect not hers.is_visible("Add a routine") and not hers.is_visible("Edit Kofifi")
  })
}

test "two leaders edit a routine at once, and neither change is lost" with scenarios, test_tabs {
  play(() => {
    (first, (second, ann)) = (signed_in("leader"), invited("Ann", :leader))
    id = first.send(Server.routines.add(routine("Kofifi", 200, [""])))
    (one, other) = (first.open_tab("/routines/{id}/edit"), second.open_tab("/routines/{id}/edit"))
    one.type("Minutes", "5")
    pick_dancer(other, 1, "Ann")
    one.click("Save")
    other.click("Save")
    expect other.address() == "/routines/{id}/edit"
    other.click("Save")
    expect first.send(Server.routines.to_edit(id)).details == routine("Kofifi", 320, [ann])

    other.click("Edit Kofifi")
    other.click("Delete")
    other.click("Delete it")
    expect other.has_text(css("main"), "No routines yet.")
  })
}
