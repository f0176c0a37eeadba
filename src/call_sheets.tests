import calls { Edit, Seen }
import tasks
import test_server { every_time }
import test_tabs { css }
import server/scenarios { TestClient, kill, move_clock, start, wait }
import ./gigs
import ./helpers { call_gig_off, change_gig, gig_on, id_of, invited, news, rewrite, say, signed_in }
import ./main { play }
import ./notes
import ./people
import ./replies
import ./routines
import ./routines { Part }
import ./set_lists
import ./set_lists { Plan }

// `gig`, `solo`, `duet` and `main_set` are ids.
pub data CalledCrew {
  leader: TestClient,
  ann: TestClient,
  bo: TestClient,
  cy: TestClient,
  di: TestClient,
  gig: Text,
  solo: Text,
  duet: Text,
  main_set: Text,
}

pub fn in_orlando() -> gigs.Details { gigs.Details { ..gig_on(6), venue: "Orlando" } }

// The main set is Solo and then Duet. Bo has Lead and Front, and Ann has Back. Cy, who knows Front,
// and Di have said yes too.
pub fn called_crew() -> CalledCrew {
  leader = signed_in("leader")
  ((ann, a), (bo, b), (cy, c), (di, _)) =
    (invited("Ann"), invited("Bo"), invited("Cy"), invited("Di"))
  lead = Part { id: 0, name: "Lead", known_by: [b] }
  front = Part { id: 0, name: "Front", known_by: [b, c] }
  back = Part { id: 1, name: "Back", known_by: [a] }
  solo = record(leader, routines.Details { title: "Solo", minutes: 1, seconds: 5, parts: [lead] })
  duet = record(leader, routines.Details {
    title: "Duet",
    minutes: 2,
    seconds: 10,
    parts: [front, back],
  })

  gig = leader.send(Server.gigs.post(in_orlando()))
  for dancer in [copy ann, copy bo] { say(dancer, gig, :yes) }
  main_set = leader.send(Server.set_lists.add(gig, Plan { routine_ids: [solo, duet] }))
  for dancer in [copy cy, copy di] { say(dancer, gig, :yes) }
  CalledCrew { leader, ann, bo, cy, di, gig, solo, duet, main_set }
}

fn record(leader: TestClient, details: routines.Details) -> Text {
  leader.send(Server.routines.add(details))
}

pub fn CalledCrew.add_encore(self) -> Text {
  @leader.send(Server.set_lists.add(@gig, Plan { name: "Encore", routine_ids: [@solo] }))
}

pub fn CalledCrew.sheet_of(self, dancer: TestClient) -> CallSheet? {
  dancer.send(Server.call_sheets.mine(@gig))
}

// What "Got it" would send from the dancer's screen as it is now.
pub fn CalledCrew.got_it(self, dancer: TestClient) -> calls.ExportCall<()> {
  Server.call_sheets.confirm(@gig, @sheet_of(dancer)?.call else never)
}

pub fn confirmed_crew() -> CalledCrew {
  crew = called_crew()
  for dancer in [copy crew.ann, copy crew.bo] { dancer.send(crew.got_it(dancer)) }
  crew
}

pub fn CalledCrew.move_to(self, venue: Str) {
  change_gig(@leader, @gig, gigs.Details { ..in_orlando(), venue })
}

pub fn CalledCrew.is_confirmed(self, dancer: TestClient) -> Bool {
  @sheet_of(dancer) is some(sheet) and sheet.differences.is_empty()
}

// Gives the routine a title, and its last part a name.
pub fn CalledCrew.rename(self, routine_id: Str, title: Str, last_part: Str) {
  var details = @leader.send(Server.routines.to_edit(routine_id)).details
  details.title = title
  details.parts[details.parts.size - 1].name = last_part
  rewrite(@leader, routine_id, details)
}

fn CalledCrew.lost_by(self, dancer: TestClient) -> List<Text> {
  (@sheet_of(dancer) else never).differences.map(it => {
    :lost(part) = it else never
    "{part.title} {part.name}"
  })
}

fn CalledCrew.parts_of(self, dancer: TestClient) -> Text? {
  @sheet_of(dancer).map(it => it.call.parts.map(part => "{part.title} {part.name}").join(", "))
}

test "a call has each of the dancer's parts once, even in a broken routine" with scenarios {
  play(() => {
    crew = called_crew()
    _ = crew.add_encore()
    expect crew.parts_of(crew.bo) == "Solo Lead, Duet Front"
    expect crew.parts_of(crew.ann) == "Duet Back" and crew.parts_of(crew.cy) == ""
    say(crew.ann, crew.gig, :no)
    expect crew.parts_of(crew.bo) == "Solo Lead, Duet Front"
  })
}

test "only a yes to an open gig has a call" with scenarios {
  play(() => {
    crew = called_crew()
    say(crew.di, crew.gig, :no)
    expect crew.sheet_of(crew.di) is none and crew.sheet_of(crew.leader) is none
    if each(true, false) { call_gig_off(crew.leader, crew.gig) } else { wait(144h) }
    expect crew.sheet_of(crew.ann) is none
  })
}

test "a call catches up at once if the clock is set back and reopens the gig" with scenarios {
  play(() => {
    crew = called_crew()
    move_clock(144h)
    crew.leader.send(Server.people.set_disabled(id_of(crew.bo), true))
    move_clock(-144h)
    expect crew.parts_of(crew.cy) == "Duet Front"
  })
}

// ## Confirming

test "a first yes confirms the time and venue, and another confirms nothing" with scenarios {
  play(() => {
    crew = called_crew()
    expect crew.is_confirmed(crew.di) and not crew.is_confirmed(crew.ann)
    crew.move_to("Dube Hall")
    say(crew.di, crew.gig, :yes)
    expect crew.sheet_of(crew.di)?.differences == [:venue("Dube Hall", "Orlando")]
    say(crew.di, crew.gig, :no)
    say(crew.di, crew.gig, :yes)
    expect crew.is_confirmed(crew.di)
  })
}

test "confirming lasts, can be repeated, and leaves replies, notes and casts alone" with scenarios {
  play(() => {
    crew = called_crew()
    _ = crew.ann.send(Server.notes.write(crew.gig, Edit.of("", "Late")))
    earlier = all_else(crew)
    got_it = crew.got_it(crew.ann)
    for _ in 0..2 {
      wait(1m)
      crew.ann.send(got_it)
      kill()
      start([])
      expect crew.is_confirmed(crew.ann) and not crew.is_confirmed(crew.bo)
      expect all_else(crew) == earlier
    }
  })
}

fn all_else(crew: CalledCrew) -> List<Text> {
  [
    crew.ann.post_call(Server.replies.my_question(crew.gig)).body,
    crew.ann.post_call(Server.replies.roll(crew.gig)).body,
    crew.ann.post_call(Server.notes.of_gig(crew.gig)).body,
    crew.ann.post_call(Server.set_lists.of_gig(crew.gig)).body,
  ]
}

test "a call is refused once it isn't theirs, but not over a new name" with scenarios {
  play(() => {
    crew = called_crew()
    got_it = crew.got_it(crew.ann)
    expect crew.bo.send(got_it) fails e and e.message.contains("Look again")
    expect crew.leader.send(got_it) fails e and e.message.contains("no call")
    crew.move_to("Dube Hall")
    expect crew.ann.send(got_it) fails e and e.message.contains("Look again")

    crew.move_to("Orlando")
    crew.rename(crew.duet, "Pair", "Rear")
    expect not crew.is_confirmed(crew.ann)
    crew.ann.send(got_it)
    expect crew.is_confirmed(crew.ann)
  })
}

test "nobody who is out, or whose gig has closed, can confirm" with scenarios {
  play(() => {
    crew = called_crew()
    got_it = crew.got_it(crew.ann)
    reason = each("no call", "called off", "is over")
    match reason {
      "no call" => say(crew.ann, crew.gig, :no)
      "called off" => call_gig_off(crew.leader, crew.gig)
      else => wait(144h)
    }

    expect crew.ann.send(got_it) fails e and e.message.contains(reason)
  })
}

test "a lost part goes by its new name, or by the confirmed one once it's deleted" with scenarios {
  play(() => {
    crew = confirmed_crew()
    var made_up = crew.sheet_of(crew.ann)?.call else never
    made_up.parts[0].name = "Star"
    crew.ann.send(Server.call_sheets.confirm(crew.gig, made_up))

    var duet = crew.leader.send(Server.routines.to_edit(crew.duet)).details
    duet.parts[1] = Part { id: 1, name: "Rear" }
    rewrite(crew.leader, crew.duet, routines.Details { ..duet, title: "Pair" })
    expect crew.lost_by(crew.ann) == ["Pair Rear"]
    rewrite(crew.leader, crew.duet, routines.Details { ..duet, parts: [duet.parts[0]] })
    expect crew.lost_by(crew.ann) == ["Duet Back"]
  })
}

test "whichever of a confirmation, a no and a new venue comes first, none is misread"
    with scenarios {
  play(() => {
    (leader, (ann, _), (bo, _)) = (signed_in("leader"), invited("Ann"), invited("Bo"))
    gig = leader.send(Server.gigs.post(in_orlando()))
    for dancer in [copy ann, copy bo] { say(dancer, gig, :yes) }
    in_dube = gigs.Details { ..in_orlando(), venue: "Dube Hall" }
    change_gig(leader, gig, in_dube)
    got_it =
      Server.call_sheets.confirm(gig, ann.send(Server.call_sheets.mine(gig))?.call else never)
    no = Server.replies.send(Seen.of(bo.send(Server.replies.my_question(gig))), :no)
    move = Server.gigs.update(gig, Edit.of(in_dube, gigs.Details { ..in_dube, venue: "Jabulani" }))
    simulate(only: [], () => {
      sent = tasks.map_index(4, i => match i {
        0 => ann.post_call(got_it)
        1 => bo.post_call(got_it)
        2 => bo.post_call(no)
        else => leader.post_call(move)
      })

      expect sent[2].status() == 200 and sent[3].status() == 200
      expect sent[0].status() == 200 or sent[0].contains("Look again")
      was: Text = if sent[0].status() == 200 { "Dube Hall" } else { "Orlando" }
      expect ann.send(Server.call_sheets.mine(gig))?.differences == [:venue("Jabulani", was)]
      expect bo.send(Server.call_sheets.mine(gig)) is none
    })
  })
}

// ## Through the page

test "a dancer reads their call under the answer buttons" with scenarios, test_tabs {
  play(() => {
    crew = called_crew()
    _ = crew.add_encore()
    tab = crew.ann.open_tab("/gigs/{crew.gig}")
    expect tab.texts(css(".answer + .call :is(h2, .where, h3)"))
      == ["Your call", "15:00 · Orlando", "Main set", "Encore"]
    expect tab.texts(css(".cues :is(span, b)"))
      == ["1. Solo", "Sit out", "2. Duet", "Back", "1. Solo", "Sit out"]

    say(crew.bo, crew.gig, :no)
    wait(5s)
    expect tab.texts(css(".cues span")) == ["1. Solo", "Broken", "2. Duet", "1. Solo", "Broken"]

    tab.click("No, I can't")
    tab.click("Pull out")
    expect not tab.is_visible("Your call")
  })
}

test "a call has just the time and the venue until there's a set list" with scenarios, test_tabs {
  play(() => {
    leader = signed_in("leader")
    tab = leader.open_tab("/gigs/{leader.send(Server.gigs.post(in_orlando()))}")
    expect not tab.is_visible("Your call")
    tab.click("Yes, I'm in")
    expect tab.texts(css(".call p")) == ["15:00 · Orlando", "No set list yet."]
  })
}

test "Got it confirms what the screen shows, even a change that came while it was open"
    with scenarios, test_tabs {
  set_time_limit(2m)
  play(() => {
    crew = called_crew()
    tab = crew.ann.open_tab("/gigs/{crew.gig}")
    expect news(tab) == ["New: Duet, Back"] and not tab.is_visible("Confirmed")
    crew.move_to("Dube Hall")
    wait(5s)
    expect news(tab) == ["Dube Hall, was Orlando", "New: Duet, Back"]

    tab.set_network(each(:ok, :lost_request(1), :lost_reply(1), :repeat(5s)))
    tab.click("Got it")
    wait(45s)
    expect tab.is_visible("Confirmed") and not tab.is_visible("Got it")
    expect crew.is_confirmed(crew.ann) and not tab.screen().contains("Look again")
  })
}

test "a dancer who presses Got it and then No is out, however bad the line"
    with scenarios, test_tabs {
  set_time_limit(2m)
  play(() => {
    crew = called_crew()
    tab = crew.ann.open_tab("/gigs/{crew.gig}")
    tab.set_network(
      each(
        :offline,
        :late_request(45s),
        :late_reply(45s),
        :lost_request(every_time),
        :lost_reply(every_time),
      )
    )
    tab.click("Got it")
    tab.click("No, I can't")
    tab.click("Pull out")
    wait(each(3s, 3m))
    tab.set_network(:ok)
    wait(2m)
    expect crew.ann.send(Server.replies.my_question(crew.gig)).my_answer == :no
    expect tab.is_visible("You've said you can't.")
  })
}
