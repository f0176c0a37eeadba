import calls { Edit, Seen }
import tasks
import test_server { every_time }
import test_tabs { css }
import server/scenarios { TestClient, kill, move_clock, start, wait }
import ./gigs
import ./helpers {
  call_gig_off, change_gig, confirming, has_confirmed, id_of, invited, move_gig, news,
  rename_routine, rewrite, save_list, say, sheet_of, signed_in,
}
import ./main { play }
import ./notes
import ./people
import ./replies
import ./routines
import ./routines { Part }
import ./sample_crews { SmallCrew, called_crew, confirmed_crew, in_orlando }
import ./set_lists

fn lost_by(dancer: TestClient, gig_id: Str) -> List<Text> {
  (sheet_of(dancer, gig_id) else never).differences.map(it => {
    :lost(part) = it else never
    "{part.title} {part.name}"
  })
}

fn parts_of(dancer: TestClient, gig_id: Str) -> Text? {
  sheet_of(dancer, gig_id)
    .map(it => it.call.parts.map(part => "{part.title} {part.name}").join(", "))
}

test "a call has each of the dancer's parts once, even in a broken routine" with scenarios {
  play(() => {
    crew = called_crew()
    _ = save_list(crew.leader, crew.gig, "Encore", [crew.solo])
    expect parts_of(crew.bo, crew.gig) == "Solo Lead, Duet Front"
    expect parts_of(crew.ann, crew.gig) == "Duet Back" and parts_of(crew.cy, crew.gig) == ""
    say(crew.ann, crew.gig, :no)
    expect parts_of(crew.bo, crew.gig) == "Solo Lead, Duet Front"
  })
}

test "only a yes to an open gig has a call" with scenarios {
  play(() => {
    (crew, di) = (called_crew(), signed_in("Di"))
    say(di, crew.gig, :no)
    expect sheet_of(di, crew.gig) is none and sheet_of(crew.leader, crew.gig) is none
    if each(true, false) { call_gig_off(crew.leader, crew.gig) } else { wait(144h) }
    expect sheet_of(crew.ann, crew.gig) is none
  })
}

test "a call catches up at once if the clock is set back and reopens the gig" with scenarios {
  play(() => {
    crew = called_crew()
    move_clock(144h)
    crew.leader.send(Server.people.set_disabled(id_of(crew.bo), true))
    move_clock(-144h)
    expect parts_of(crew.cy, crew.gig) == "Duet Front"
  })
}

// ## Confirming

test "a first yes confirms the time and venue, and another confirms nothing" with scenarios {
  play(() => {
    (crew, di) = (called_crew(), signed_in("Di"))
    expect has_confirmed(di, crew.gig) and not has_confirmed(crew.ann, crew.gig)
    move_gig(crew.leader, crew.gig, "Dube Hall")
    say(di, crew.gig, :yes)
    expect sheet_of(di, crew.gig)?.differences == [:venue("Dube Hall", "Orlando")]
    say(di, crew.gig, :no)
    say(di, crew.gig, :yes)
    expect has_confirmed(di, crew.gig)
  })
}

test "confirming lasts, can be repeated, and leaves replies, notes and casts alone" with scenarios {
  play(() => {
    crew = called_crew()
    _ = crew.ann.send(Server.notes.write(crew.gig, Edit.of("", "Late")))
    earlier = all_else(crew)
    got_it = confirming(crew.ann, crew.gig)
    for _ in 0..2 {
      wait(1m)
      crew.ann.send(got_it)
      kill()
      start([])
      expect has_confirmed(crew.ann, crew.gig) and not has_confirmed(crew.bo, crew.gig)
      expect all_else(crew) == earlier
    }
  })
}

fn all_else(crew: SmallCrew) -> List<Text> {
  [
    crew.ann.post_call(Server.replies.my_question(crew.gig)).body,
    crew.ann.post_call(Server.replies.roll(crew.gig)).body,
    crew.ann.post_call(Server.notes.of_gig(crew.gig)).body,
    crew.ann.post_call(Server.set_lists.of_gig(crew.gig)).body,
  ]
}

test "a call is refused once it isn't theirs, but not over a new name" with scenarios {
  play(() => {
    crew = called_crew()
    got_it = confirming(crew.ann, crew.gig)
    expect crew.bo.send(got_it) fails e and e.message.contains("Look again")
    expect crew.leader.send(got_it) fails e and e.message.contains("no call")
    move_gig(crew.leader, crew.gig, "Dube Hall")
    expect crew.ann.send(got_it) fails e and e.message.contains("Look again")

    move_gig(crew.leader, crew.gig, "Orlando")
    rename_routine(crew.leader, crew.duet, "Pair", "Rear")
    expect not has_confirmed(crew.ann, crew.gig)
    crew.ann.send(got_it)
    expect has_confirmed(crew.ann, crew.gig)
  })
}

test "nobody who is out, or whose gig has closed, can confirm" with scenarios {
  play(() => {
    crew = called_crew()
    got_it = confirming(crew.ann, crew.gig)
    reason = each("no call", "called off", "is over")
    match reason {
      "no call" => say(crew.ann, crew.gig, :no)
      "called off" => call_gig_off(crew.leader, crew.gig)
      else => wait(144h)
    }

    expect crew.ann.send(got_it) fails e and e.message.contains(reason)
  })
}

test "a lost part goes by its new name, or by the confirmed one once it's deleted" with scenarios {
  play(() => {
    crew = confirmed_crew()
    var made_up = sheet_of(crew.ann, crew.gig)?.call else never
    made_up.parts[0].name = "Star"
    crew.ann.send(Server.call_sheets.confirm(crew.gig, made_up))

    var duet = crew.leader.send(Server.routines.to_edit(crew.duet)).details
    duet.parts[1] = Part { id: 1, name: "Rear" }
    rewrite(crew.leader, crew.duet, routines.Details { ..duet, title: "Pair" })
    expect lost_by(crew.ann, crew.gig) == ["Pair Rear"]
    rewrite(crew.leader, crew.duet, routines.Details { ..duet, parts: [duet.parts[0]] })
    expect lost_by(crew.ann, crew.gig) == ["Duet Back"]
  })
}

test "whichever of a confirmation, a no and a new venue comes first, none is misread"
    with scenarios {
  play(() => {
    (leader, (ann, _), (bo, _)) = (signed_in("leader"), invited("Ann"), invited("Bo"))
    gig = leader.send(Server.gigs.post(in_orlando()))
    for dancer in [copy ann, copy bo] { say(dancer, gig, :yes) }
    in_dube = gigs.Details { ..in_orlando(), venue: "Dube Hall" }
    change_gig(leader, gig, in_dube)
    got_it = confirming(ann, gig)
    no = Server.replies.send(Seen.of(bo.send(Server.replies.my_question(gig))), :no)
    move = Server.gigs.update(gig, Edit.of(in_dube, gigs.Details { ..in_dube, venue: "Jabulani" }))
    simulate(only: [], () => {
      sent = tasks.map_index(4, i => match i {
        0 => ann.post_call(got_it)
        1 => bo.post_call(got_it)
        2 => bo.post_call(no)
        else => leader.post_call(move)
      })

      expect sent[2].status() == 200 and sent[3].status() == 200
      expect sent[0].status() == 200 or sent[0].contains("Look again")
      was: Text = if sent[0].status() == 200 { "Dube Hall" } else { "Orlando" }
      expect ann.send(Server.call_sheets.mine(gig))?.differences == [:venue("Jabulani", was)]
      expect bo.send(Server.call_sheets.mine(gig)) is none
    })
  })
}

// ## Through the page

test "a dancer reads their call under the answer buttons" with scenarios, test_tabs {
  play(() => {
    crew = called_crew()
    _ = save_list(crew.leader, crew.gig, "Encore", [crew.solo])
    tab = crew.ann.open_tab("/gigs/{crew.gig}")
    expect tab.texts(css(".answer + .call :is(h2, .where, h3)"))
      == ["Your call", "15:00 · Orlando", "Main set", "Encore"]
    expect tab.texts(css(".cues :is(span, b)"))
      == ["1. Solo", "Sit out", "2. Duet", "Back", "1. Solo", "Sit out"]

    say(crew.bo, crew.gig, :no)
    wait(5s)
    expect tab.texts(css(".cues span")) == ["1. Solo", "Broken", "2. Duet", "1. Solo", "Broken"]

    tab.click("No, I can't")
    tab.click("Pull out")
    expect not tab.is_visible("Your call")
  })
}

test "a call has just the time and the venue until there's a set list" with scenarios, test_tabs {
  play(() => {
    leader = signed_in("leader")
    tab = leader.open_tab("/gigs/{leader.send(Server.gigs.post(in_orlando()))}")
    expect not tab.is_visible("Your call")
    tab.click("Yes, I'm in")
    expect tab.texts(css(".call p")) == ["15:00 · Orlando", "No set list yet."]
  })
}

test "Got it confirms what the screen shows, even a change that came while it was open"
    with scenarios, test_tabs {
  set_time_limit(2m)
  play(() => {
    crew = called_crew()
    tab = crew.ann.open_tab("/gigs/{crew.gig}")
    expect news(tab) == ["New: Duet, Back"] and not tab.is_visible("Confirmed")
    move_gig(crew.leader, crew.gig, "Dube Hall")
    wait(5s)
    expect news(tab) == ["Dube Hall, was Orlando", "New: Duet, Back"]

    tab.set_network(each(:ok, :lost_request(1), :lost_reply(1), :repeat(5s)))
    tab.click("Got it")
    wait(45s)
    expect tab.is_visible("Confirmed") and not tab.is_visible("Got it")
    expect has_confirmed(crew.ann, crew.gig) and not tab.screen().contains("Look again")
  })
}

test "a dancer who presses Got it and then No is out, however bad the line"
    with scenarios, test_tabs {
  set_time_limit(2m)
  play(() => {
    crew = called_crew()
    tab = crew.ann.open_tab("/gigs/{crew.gig}")
    tab.set_network(
      each(
        :offline,
        :late_request(45s),
        :late_reply(45s),
        :lost_request(every_time),
        :lost_reply(every_time),
      )
    )
    tab.click("Got it")
    tab.click("No, I can't")
    tab.click("Pull out")
    wait(each(3s, 3m))
    tab.set_network(:ok)
    wait(2m)
    expect crew.ann.send(Server.replies.my_question(crew.gig)).my_answer == :no
    expect tab.is_visible("You've said you can't.")
  })
}
