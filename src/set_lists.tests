import tasks
import test_tabs { css }
import server/scenarios { becomes_true, kill, move_clock, start, wait }
import ./agenda
import ./gigs
import ./helpers {
  call_gig_off, delete_routine, gig_on, id_of, invited, lists_at, rewrite, routine, save_list, say,
  signed_in,
}
import ./main { play }
import ./people
import ./replies
import ./routines
import ./sample_crews { SampleCrew, booked_crew, sample_crew, small_crew }
import ./swaps

fn marks(crew: SampleCrew) -> List<Bool> { lists_at(crew.di, crew.gig).map(list => list.is_broken) }

test "a withdrawal marks just the lists that it breaks, until the gap is filled" with scenarios {
  play(() => {
    crew = booked_crew()
    say(crew.ann, crew.leader.send(Server.gigs.post(gig_on(7))), :no)
    expect marks(crew) == [false, false]

    say(crew.ann, crew.gig, :no)
    kill()
    start([])
    expect marks(crew) == [true, false]
    expect lists_at(crew.di, crew.gig)[0].numbers[1].missed
      == [Missed { name: "Ann", has_left: false }]
    say(crew.bo, crew.gig, :no)
    expect marks(crew) == [true, true]

    say(crew.bo, crew.gig, :yes)
    say(crew.ann, crew.gig, :yes)
    expect marks(crew) == [false, false]
  })
}

test "removing a dancer marks a list, and so does editing a routine" with scenarios {
  play(() => {
    crew = booked_crew()
    crew.leader.send(Server.people.set_disabled(id_of(crew.ann), true))
    expect marks(crew) == [true, false]
    expect lists_at(crew.di, crew.gig)[0].numbers[1].missed
      == [Missed { name: "Ann", has_left: true }]
    rewrite(crew.leader, crew.solo, routine("Solo", 65, [id_of(crew.di)]))
    expect marks(crew) == [true, true]
      and lists_at(crew.di, crew.gig)[1].numbers[0].missed.is_empty()
  })
}

test "a list that's saved during a withdrawal is either refused or marked" with scenarios {
  play(() => {
    crew = sample_crew()
    say(crew.bo, crew.gig, :yes)
    pulling_out =
      Server.replies.send(Seen.of(crew.bo.send(Server.replies.my_question(crew.gig))), :no)
    saving = Server.set_lists.add(crew.gig, Plan { routine_ids: [crew.solo] })
    simulate(only: [], () => {
      sent = tasks.map_index(2, i => if i == 0 {
        crew.leader.post_call(saving)
      } else {
        crew.bo.post_call(pulling_out)
      })

      expect sent[1].status() == 200
      expect marks(crew) == List.filled(if sent[0].status() == 200 { 1 } else { 0 }, true)
    })
  })
}

test "two who cover for each other can both pull out at once, even as the leader swaps them"
    with scenarios {
  play(() => {
    (leader, (ann, ann_id), (bo, bo_id)) = (signed_in("leader"), invited("Ann"), invited("Bo"))
    solo = leader.send(Server.routines.add(routine("Solo", 65, ["{ann_id} {bo_id}"])))
    gig = leader.send(Server.gigs.post(gig_on(6)))
    dancers = [ann, bo]
    for dancer in dancers { say(dancer, gig, :yes) }
    _ = save_list(leader, gig, "Main set", [solo])
    pulling_out =
      Server.replies.send(Seen.of(dancers[0].send(Server.replies.my_question(gig))), :no)
    simulate(only: [], () => {
      sent = tasks.map_index(3, i => if i < 2 {
        dancers[i].post_call(pulling_out)
      } else {
        leader.post_call(Server.swaps.make(gig, solo, 0, bo_id))
      })

      expect sent[0].status() == 200 and sent[1].status() == 200
      expect sent[2].status() == 200 or sent[2].contains("can't take that part")
      list = lists_at(leader, gig)[0]
      expect list.is_broken and list.numbers[0].spots[0].dancer is none
    })
  })
}

test "a withdrawal and its mark are saved together, even if the server crashes" with scenarios {
  play(() => {
    crew = booked_crew()
    asked = crew.ann.send(Server.replies.my_question(crew.gig))
    _ = simulate(() => crew.ann.post_call(Server.replies.send(Seen.of(asked), :no)))
    is_out = crew.ann.send(Server.replies.my_question(crew.gig)).my_answer == :no
    expect marks(crew) == [is_out, false]
  })
}

test "a list that makes no sense is refused, with the reason" with scenarios {
  play(() => {
    crew = booked_crew()
    expect save_list(crew.leader, crew.gig, "Late", []) fails e
      and e.message == "Add at least one routine."
    expect save_list(crew.leader, crew.gig, "Late", [crew.solo, crew.solo]) fails e
      and e.message.contains("only once")
    expect save_list(crew.leader, crew.gig, "Late", [crew.taxi]) fails e
      and e.message.starts_with("Taxi can't be cast")
    expect save_list(crew.leader, crew.gig, "Late", ["unknown"]) fails e and e.kind is :not_found
    expect save_list(crew.leader, crew.gig, "encore", [crew.solo]) fails e
      and e.message.contains("with that name")
    expect delete_routine(crew.leader, crew.solo) fails e and e.message.contains("Street bash")
  })
}

test "a broken list can be edited, but not by a dancer or once the gig is off" with scenarios {
  play(() => {
    crew = booked_crew()
    say(crew.ann, crew.gig, :no)
    saved = lists_at(crew.di, crew.gig)[0].saved
    plan = Plan { routine_ids: [crew.duet, crew.solo] }
    reorder = Server.set_lists.update(crew.gig, saved.id, Edit.of(saved.plan, plan))
    _ = crew.leader.send(reorder)
    expect lists_at(crew.di, crew.gig)[0].numbers.map(it => it.is_broken) == [true, false]

    is_off = each(false, true)
    if is_off { call_gig_off(crew.leader, crew.gig) }
    (caller, reason) = if is_off { (crew.leader, "called off") } else { (crew.bo, "permission") }
    expect caller.send(reorder) fails e and e.message.contains(reason)
    expect caller.send(Server.set_lists.add(crew.gig, plan)) fails e and e.message.contains(reason)
    expect caller.send(Server.set_lists.delete(Seen.of(saved))) fails e
      and e.message.contains(reason)
  })
}

test "a past gig's lists stay as they were, whatever happens to the routines" with scenarios {
  play(() => {
    crew = booked_crew()
    say(crew.ann, crew.gig, each(:yes, :no))
    as_danced = lists_at(crew.di, crew.gig)
    wait(144h)
    delete_routine(crew.leader, crew.solo)
    rewrite(crew.leader, crew.duet, routine("Trio", 200, ["", "", ""]))
    crew.leader.send(Server.people.set_disabled(id_of(crew.ann), true))
    expect lists_at(crew.di, crew.gig) == as_danced
  })
}

test "a deleted routine marks its lists, if the clock is set back and reopens the gig"
    with scenarios {
  play(() => {
    crew = booked_crew()
    move_clock(144h)
    delete_routine(crew.leader, crew.solo)
    move_clock(-144h)
    say(crew.bo, crew.gig, :no)
    expect marks(crew) == [true, true]
    expect lists_at(crew.di, crew.gig)[1].numbers[0].spots.map(spot => spot.dancer) == [none]
  })
}

test "a gig that reopens when the clock is set back has true marks at once" with scenarios {
  play(() => {
    crew = booked_crew()
    move_clock(144h)
    crew.leader.send(Server.people.set_disabled(id_of(crew.ann), true))
    move_clock(-144h)
    expect marks(crew) == [true, false]
    expect lists_at(crew.di, crew.gig)[0].numbers[1].missed
      == [Missed { name: "Ann", has_left: true }]
    expect crew.di.send(Server.agenda.coming()).items[0].broken_lists == ["Main set"]
  })
}

// ## Through the page

test "a leader builds a set list, sees it break, and mends it" with scenarios, test_tabs {
  set_time_limit(2m)  // Moving a row needs a layout, so this runs in Chromium.
  play(() => {
    crew = sample_crew()
    for dancer in [copy crew.ann, copy crew.bo, copy crew.di] { say(dancer, crew.gig, :yes) }
    tab = crew.leader.open_tab("/gigs/{crew.gig}")
    tab.click("Set lists (0)")
    tab.click("New set list")
    expect tab.texts(css(".spare button")) == ["Duet · 2:10", "Solo · 1:05", "Taxi · 5:20"]
    tab.click("Add Duet")
    tab.click("Add Taxi")
    expect tab.texts(css("output")) == ["7:30 of 10:00 min"]
    tab.click("Move Taxi")
    tab.press("arrowup")
    tab.press("space")
    tab.click("Save")
    expect tab.texts(css(".set-list h3")) == ["1. Taxi", "2. Duet"]
    expect tab.texts(css(".set-list .formation b")) == ["Ann", "Di", "Bo", "Ann"]
    expect tab.texts(css(".total, .set-list .badge")) == ["7:30 min", "Fully cast"]

    say(crew.di, crew.gig, :no)
    expect becomes_true(15s, () => tab.is_visible("Main set is broken. Taxi: Di pulled out."))
    expect tab.texts(css(".total, .set-list .badge"))
      == ["7:30 min, of which 2:10 can be danced", "Broken"]

    tab.click("Edit Main set")
    expect tab.count(css(".chosen .badge")) == 1
    tab.click("Take out Taxi")
    tab.click("Save")
    expect tab.texts(css(".total, .set-list .badge")) == ["2:10 min", "Fully cast"]

    tab.click("Edit Main set")
    tab.click("Delete")
    tab.click("Delete it")
    expect tab.is_visible("Set lists (0)")
  })
}

test "a routine that can't be cast is marked in the form, and isn't offered once it's taken out"
    with scenarios, test_tabs {
  play(() => {
    crew = small_crew()
    say(crew.ann, crew.gig, :no)
    tab = crew.leader.open_tab("/gigs/{crew.gig}?pane=sets")
    expect tab.is_visible("Main set is broken.")
    tab.click("Edit Main set")
    expect tab.texts(css(".chosen :is(b, .badge)")) == ["Solo", "Duet", "Can't be cast"]
    tab.click("Take out Duet")
    expect tab.is_visible("Ready to add") and tab.count(css(".spare button")) == 0

    tab.click("Save")
    expect tab.texts(css(".set-list :is(h2, .badge, h3)")) == ["Main set", "Fully cast", "1. Solo"]
    expect not tab.screen().contains("is broken")
  })
}

test "a leader is told if a withdrawal overtakes their save" with scenarios, test_tabs {
  play(() => {
    crew = sample_crew()
    say(crew.bo, crew.gig, :yes)
    tab = crew.leader.open_tab("/gigs/{crew.gig}/sets/new")
    tab.click("Add Solo")
    tab.set_network(:late_request(2s))
    tab.click("Save")
    say(crew.bo, crew.gig, :no)
    expect becomes_true(
      10s,
      () => tab.is_visible("Solo can't be cast from those who have said yes."),
    )
    expect lists_at(crew.di, crew.gig).is_empty()
  })
}

test "a routine that's deleted while a list is being made can be taken out of it"
    with scenarios, test_tabs {
  set_time_limit(2m)  // Taking a row out needs a layout, so this runs in Chromium.
  play(() => {
    crew = booked_crew()
    say(crew.di, crew.gig, :yes)
    tab = crew.leader.open_tab("/gigs/{crew.gig}/sets/new")
    tab.type("Name", "Late")
    tab.click("Add Taxi")
    tab.click("Add Duet")
    delete_routine(crew.leader, crew.taxi)
    tab.click("Save")
    expect tab.is_visible("That routine has been deleted.")
    expect tab.texts(css(".chosen b")) == ["A deleted routine", "Duet"]
    tab.click("Take out A deleted routine")
    tab.click("Save")
    expect lists_at(crew.di, crew.gig)[2].saved.plan.routine_ids == [crew.duet]
  })
}

type Upset = withdrawal | removal | rewrite | deletion | calling_off | day_passing

test "whatever happens meanwhile, a list's form shows all that it would save, or says why it can't"
    with scenarios, test_tabs {
  set_time_limit(5m)  // It runs in Chromium, once for each choice.
  play(() => {
    crew = booked_crew()
    say(crew.di, crew.gig, :yes)
    path = each("new", "{lists_at(crew.di, crew.gig)[1].saved.id}/edit")
    tab = crew.leader.open_tab("/gigs/{crew.gig}/sets/{path}")
    if path == "new" { tab.click("Add Solo") }
    tab.click("Add Taxi")
    upset: Upset = each(:withdrawal, :removal, :rewrite, :deletion, :calling_off, :day_passing)
    match upset {
      :withdrawal => say(crew.di, crew.gig, :no)
      :removal => crew.leader.send(Server.people.set_disabled(id_of(crew.di), true))
      :rewrite => rewrite(crew.leader, crew.taxi, routine("Taxi", 320, [""]))
      :deletion => delete_routine(crew.leader, crew.taxi)
      :calling_off => call_gig_off(crew.leader, crew.gig)
      :day_passing => move_clock(144h)
    }

    wait(10s)
    if upset is :calling_off | :day_passing {
      expect tab.has_text(css("main"), "its set lists can't change") and not tab.is_visible("Save")
      return
    }

    expect tab.count(css(".chosen")) == 2 and tab.count(css(".chosen .badge")) == 1
    tab.click(css(".chosen:has(.badge) button"))
    tab.type("Name", "Late")
    tab.click("Save")
    lists = lists_at(crew.leader, crew.gig)
    expect lists.last()?.saved.plan == Plan { name: "Late", routine_ids: [crew.solo] }
  })
}

test "a past gig shows its set lists, with nothing to edit" with scenarios, test_tabs {
  play(() => {
    crew = booked_crew()
    wait(144h)
    tab = crew.leader.open_tab("/gigs/{crew.gig}")
    expect tab.is_visible("This gig is over") and not tab.is_visible("Edit Main set")
    expect tab.texts(css(".set-list h3")) == ["1. Solo", "2. Duet", "1. Solo"]
  })
}

test "a mark that isn't from a withdrawal says what it is from" with scenarios, test_tabs {
  play(() => {
    crew = booked_crew()
    crew.leader.send(Server.people.set_disabled(id_of(crew.ann), true))
    rewrite(crew.leader, crew.solo, routine("Solo", 65, [id_of(crew.di)]))
    expect crew.bo.open_tab("/gigs/{crew.gig}").texts(css(".alert")) == [
      "Main set is broken. Solo: Its parts have changed. Duet: Ann left the crew.",
      "Encore is broken. Solo: Its parts have changed.",
    ]
  })
}
