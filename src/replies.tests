import random
import tasks
import test_server { NetworkMode, every_time }
import test_tabs { BrowserTab, css }
import server/scenarios { TestClient, anonymous, kill, start, wait }
import ./gigs
import ./helpers {
  change_gig, gig_on, invited, joined, lists_at, move_gig, routine, save_list, say, signed_in,
}
import ./main { play }
import ./people
import ./routines
import ./sample_crews { called_crew, small_crew }

fn answers(viewer: TestClient, gig_id: Str) -> Text {
  entries = viewer.send(Server.replies.roll(gig_id))
  entries.map(entry => "{entry.dancer.name} {entry.answer?.name else "silent"}").join(", ")
}

test "dancers who answer at once each change their own reply, and it lasts through a restart"
    with scenarios {
  play(() => {
    leader = signed_in("leader")
    dancers = ["Ann", "Bo", "Di"].map(name => invited(name).0)
    (gig, other_gig) =
      (leader.send(Server.gigs.post(gig_on(6))), leader.send(Server.gigs.post(gig_on(7))))
    _ = tasks.map_index(3, i => say(dancers[i], gig, if i == 1 { :no } else { :yes }))
    kill()
    start([])
    expect answers(leader, gig) == "Ann yes, Bo no, Crew leader silent, Di yes"
    expect answers(leader, other_gig) == "Ann silent, Bo silent, Crew leader silent, Di silent"
  })
}

test "nobody outside the crew can answer, or see who has" with scenarios {
  play(() => {
    leader = signed_in("leader")
    gig = leader.send(Server.gigs.post(gig_on(6)))
    yes = Server.replies.send(Seen.of(leader.send(Server.replies.my_question(gig))), :yes)
    newcomer = joined("mal")
    expect newcomer.send(yes) fails e and e.kind is :forbidden
    expect answers(newcomer, gig) fails e and e.kind is :forbidden
    expect anonymous().send(yes) fails e and e.kind is :signed_out
  })
}

test "a yes is refused if the venue has changed, or the dancer has since said no" with scenarios {
  play(() => {
    (leader, (ann, _)) = (signed_in("leader"), invited("Ann"))
    gig = leader.send(Server.gigs.post(gig_on(6)))
    late_yes = Server.replies.send(Seen.of(ann.send(Server.replies.my_question(gig))), :yes)
    if each(true, false) {
      say(ann, gig, :no)
    } else {
      change_gig(leader, gig, gigs.Details { ..gig_on(6), venue: "Durban" })
    }

    expect ann.send(late_yes) fails e and e.message.contains("answer again")
  })
}

test "a yes that arrives late doesn't undo a newer no" with scenarios {
  play(() => {
    (leader, (ann, _)) = (signed_in("leader"), invited("Ann"))
    gig = leader.send(Server.gigs.post(gig_on(6)))
    say(ann, gig, :no)
    late_yes = Server.replies.send(Seen.of(ann.send(Server.replies.my_question(gig))), :yes)

    // It seems not to have worked, so she tries on another phone, and then thinks better of it.
    say(ann, gig, :yes)
    say(ann, gig, :no)
    expect ann.send(late_yes) fails e and e.message.contains("answer again")
    expect answers(leader, gig) == "Ann no, Crew leader silent"
  })
}

test "a dancer's newest answer stands, whichever earlier screen a late one comes from" (
  given: [Answer; 4],
  late: Answer,
) with scenarios {
  play(() => {
    leader = signed_in("leader")
    gig = leader.send(Server.gigs.post(gig_on(6)))
    var screens = List<Question>()
    for answer in given {
      screens.push(leader.send(Server.replies.my_question(gig)))
      say(leader, gig, answer)
      for shown in screens {
        sending = Server.replies.send(Seen.of(shown), late)
        if late is :no and answer is :no {
          _ = leader.send(sending)  // It has no yes to undo.
        } else {
          expect leader.send(sending) fails e and e.code == "changed_elsewhere"
        }
      }

      expect answers(leader, gig) == "Crew leader {answer.name}"
    }
  })
}

type Screen = phone | laptop
type Move = look(Screen) | press(Screen, Answer) | deliver(which: u8) | new_venue

// `order` counts every press, on either screen. `saves_shown` is how many answers had been saved
// when its screen last looked.
data Pressed { screen: Screen, answer: Answer, order: Int, shown: Question, saves_shown: Int }

// The weights leave several presses on their way at once.
fn any_move(edit rng: random.Rng) -> Move {
  screen = Screen.all[rng.below(2)]
  match rng.below(20) {
    0..=5 => :look(screen)
    6..=12 => :press(screen, Answer.all[rng.below(2)])
    13..=18 => :deliver(u8(rng.below(256)))
    else => :new_venue
  }
}

// The rule in NOTES.md, for someone who knows when each button was really pressed.
fn should_be_saved(arrival: Pressed, saved: [Pressed], venue: Str) -> Bool {
  is_current = arrival.saves_shown == saved.size
  if arrival.answer is :yes { return is_current and arrival.shown.venue == venue }
  last = saved.last() else return true
  is_in_the_way = last.order > arrival.order or (last.screen != arrival.screen and not is_current)
  not (last.answer is :yes and is_in_the_way)
}

test "in whatever order two screens' presses arrive, a no is only stopped by a newer or unseen yes" (
  seed: u32,
) with scenarios {
  set_time_limit(2m)
  play(() => {
    leader = signed_in("leader")
    gig = leader.send(Server.gigs.post(gig_on(6)))
    var rng = random.new(seed), venue: Text = gig_on(6).venue
    var screens = List.filled(2, (leader.send(Server.replies.my_question(gig)), 0))
    var on_the_way = List<Pressed>(), saved = List<Pressed>()
    for order in 0..60 {
      match any_move(edit rng) {
        :look(screen) =>
          screens[Int(screen)] = (leader.send(Server.replies.my_question(gig)), saved.size)
        :press(screen, answer) => {
          (shown, saves_shown) = screens[Int(screen)]
          on_the_way.push(Pressed { screen, answer, order, shown, saves_shown })
        }
        :deliver(which) => {
          if on_the_way.is_empty() { continue }
          arrival = on_the_way.remove(Int(which) % on_the_way.size)
          press = Press { screen_id: Int(arrival.screen), number: arrival.order }
          sending = Server.replies.send(Seen.of(arrival.shown), arrival.answer, press)
          if should_be_saved(arrival, saved, venue) {
            _ = leader.send(sending)
            is_a_change = saved.last()?.answer != arrival.answer
            if is_a_change { expect saved.all(it => it.order < arrival.order) }
            saved.push(arrival)
          } else {
            expect leader.send(sending) fails e
              and e.message.starts_with("You're still in") == (arrival.answer is :no)
          }

          expect leader.send(Server.replies.my_question(gig)).my_answer == saved.last()?.answer
        }
        :new_venue => {
          venue = "Hall {order}"
          change_gig(leader, gig, gigs.Details { ..gig_on(6), venue })
        }
      }
    }
  })
}

test "a past gig keeps its replies, whoever joins or leaves" with scenarios {
  play(() => {
    (leader, (ann, ann_id)) = (signed_in("leader"), invited("Ann"))
    gig = leader.send(Server.gigs.post(gig_on(1)))
    say(ann, gig, :yes)
    wait(24h)
    _ = invited("Bo")
    leader.send(Server.people.set_disabled(ann_id, true))
    expect answers(leader, gig) == "Ann yes"
  })
}

// ## Through the page

fn moved_to_durban() -> gigs.Details { gigs.Details { ..gig_on(6), venue: "Durban" } }

fn moved_to_six() -> gigs.Details {
  gigs.Details { ..gig_on(6), starts: time.TimeOfDay.of(18, 0, 0) else never }
}

// A tab that's offline misses changes, and sends what was pressed once it's back.
fn reconnect(tab: BrowserTab) {
  tab.set_network(:ok)
  wait(15s)
}

test "a dancer pulls out with one press after the time or place has changed"
    with scenarios, test_tabs {
  play(() => {
    (leader, (ann, ann_id)) = (signed_in("leader"), invited("Ann"))
    solo = leader.send(Server.routines.add(routine("Solo", 65, [ann_id])))
    gig = leader.send(Server.gigs.post(gig_on(6)))
    say(ann, gig, :yes)
    _ = save_list(leader, gig, "Main set", [solo])

    (details, news) = each((moved_to_durban(), "Durban"), (moved_to_six(), "18:00"))
    (tab, is_shown) =
      (ann.open_tab(if each(true, false) { "/gigs/{gig}" } else { "/" }), each(true, false))
    if not is_shown { tab.set_network(:offline) }
    change_gig(leader, gig, details)
    if is_shown { wait(10m) }
    expect tab.has_text(css("main"), news) == is_shown

    tab.click("No, I can't")
    tab.click("Pull out")
    reconnect(tab)
    expect answers(leader, gig) == "Ann no, Crew leader silent"
    expect lists_at(leader, gig)[0].is_broken
    expect tab.is_visible("You've said you can't.")
  })
}

test "a time that hasn't been shown stops a yes, but not a no" with scenarios, test_tabs {
  play(() => {
    (leader, (bo, _)) = (signed_in("leader"), invited("Bo"))
    gig = leader.send(Server.gigs.post(gig_on(6)))
    tab = bo.open_tab("/gigs/{gig}")
    tab.set_network(:offline)
    change_gig(leader, gig, moved_to_six())
    expect tab.has_text(css("main"), "15:00")

    (button, outcome) = each(("Yes, I'm in", "silent"), ("No, I can't", "no"))
    tab.click(button)
    reconnect(tab)
    expect answers(leader, gig) == "Bo {outcome}, Crew leader silent"
  })
}

test "a no that's pressed before a slow yes has shown is saved" with scenarios, test_tabs {
  play(() => {
    (leader, (bo, _)) = (signed_in("leader"), invited("Bo"))
    gig = leader.send(Server.gigs.post(gig_on(6)))
    tab = bo.open_tab("/gigs/{gig}")
    tab.set_network(each(:late_request(5s), :late_reply(5s)))
    tab.click("Yes, I'm in")
    expect tab.is_visible("Can you dance Saturday?")
    tab.click("No, I can't")
    wait(10s)
    expect answers(leader, gig) == "Bo no, Crew leader silent"
    expect tab.is_visible("You've said you can't.")
  })
}

test "a no outlasts an outage, and says nothing stale once it's saved" with scenarios, test_tabs {
  play(() => {
    leader = signed_in("leader")
    gig = leader.send(Server.gigs.post(gig_on(6)))
    tab = leader.open_tab("/")
    tab.set_network(each(:offline, :lost_request(every_time), :lost_reply(every_time)))
    if each(false, true) {
      tab.click("No, I can't")
      wait(31s)
    }

    tab.click("Yes, I'm in")
    tab.click("No, I can't")
    wait(3m)
    reconnect(tab)
    expect answers(leader, gig) == "Crew leader no"
    expect tab.is_visible("You've said you can't.") and not tab.screen().contains("still in")
  })
}

test "a no that's held up doesn't undo a later yes, and its phone says so"
    with scenarios, test_tabs {
  play(() => {
    (leader, (ann, _)) = (signed_in("leader"), invited("Ann"))
    gig = leader.send(Server.gigs.post(gig_on(6)))
    say(ann, gig, :yes)
    (first, second) = (ann.open_tab("/", browser: "first"), ann.open_tab("/", browser: "second"))
    first.set_network(:lost_request(3))
    first.click("No, I can't")
    second.click("No, I can't")
    wait(1s)
    second.click("Yes, I'm in")
    wait(30s)
    expect answers(leader, gig) == "Ann yes, Crew leader silent"
    expect first.screen().contains("You're still in, since")

    first.click("No, I can't")
    expect answers(leader, gig) == "Ann no, Crew leader silent"
    expect not first.screen().contains("still in")
  })
}

test "a no that has to ask doesn't undo a yes that was given while it asked"
    with scenarios, test_tabs {
  play(() => {
    crew = small_crew()
    tab = crew.ann.open_tab("/gigs/{crew.gig}")
    tab.click("No, I can't")
    say(crew.ann, crew.gig, :yes)
    wait(5s)
    tab.click("Pull out")
    expect tab.screen().contains("You're still in, since")
    tab.click("No, I can't")
    tab.click("Pull out")
    expect tab.is_visible("You've said you can't.")
  })
}

test "a new day that has stopped one press doesn't stop the no that follows a new venue"
    with scenarios, test_tabs {
  play(() => {
    (leader, (bo, _)) = (signed_in("leader"), invited("Bo"))
    gig = leader.send(Server.gigs.post(gig_on(6)))
    tab = bo.open_tab("/gigs/{gig}")
    change_gig(leader, gig, gig_on(7))
    wait(5s)
    tab.click(each("Yes, I'm in", "No, I can't"))
    expect answers(leader, gig) == "Bo silent, Crew leader silent"
    move_gig(leader, gig, "Durban")
    wait(5s)
    tab.click("No, I can't")
    expect answers(leader, gig) == "Bo no, Crew leader silent"
  })
}

test "a dancer's own no doesn't stop their next yes" with scenarios, test_tabs {
  play(() => {
    leader = signed_in("leader")
    gig = leader.send(Server.gigs.post(gig_on(6)))
    tab = leader.open_tab("/gigs/{gig}")
    tab.set_network(each(:ok, :offline, :late_request(5s), :late_reply(5s)))
    tab.click("No, I can't")
    reconnect(tab)
    tab.click("Yes, I'm in")
    expect answers(leader, gig) == "Crew leader yes"
  })
}

test "a day that has moved stops either answer once, even if it has been shown"
    with scenarios, test_tabs {
  play(() => {
    (leader, (bo, _)) = (signed_in("leader"), invited("Bo"))
    gig = leader.send(Server.gigs.post(gig_on(6)))
    (tab, is_shown) = (bo.open_tab("/gigs/{gig}"), each(true, false))
    if not is_shown { tab.set_network(:offline) }
    change_gig(leader, gig, gig_on(7))
    wait(5s)
    expect tab.has_text(css("main"), "Sunday") == is_shown

    (button, outcome) = each(("Yes, I'm in", "yes"), ("No, I can't", "no"))
    tab.click(button)
    reconnect(tab)
    expect answers(leader, gig) == "Bo silent, Crew leader silent"
    tab.click(button)
    expect answers(leader, gig) == "Bo {outcome}, Crew leader silent"
  })
}

// Once anything has been saved, Stet dims whatever has aria-busy, even if that says "false".
fn dimmed(tab: BrowserTab) -> List<Text> { tab.texts(css("[aria-busy], button:disabled")) }

test "a No is dimmed only while it's being sent, and nothing stays dimmed after a save"
    with scenarios, test_tabs {
  set_time_limit(2m)
  play(() => {
    crew = called_crew()
    _ = crew.leader.send(Server.gigs.post(gig_on(7, "Market")))
    (path, button) = each(
      ("/gigs/{crew.gig}", Text("Got it")),
      ("/gigs/{crew.gig}", Text("Save note")),
      ("/gigs/{crew.gig}", Text("Yes, I'm in")),
      (Text("/"), css(".gig:last-child .yes")),
    )
    (tab, no) = (crew.bo.open_tab(path), css("[data-gig-title='Street bash'] .no"))
    tab.set_network(:late_reply(1s))
    tab.tap(button)
    expect not dimmed(tab).has("No, I can't")
    wait(1s)
    expect dimmed(tab).is_empty()

    tab.tap(no)
    expect tab.is_visible("Pull out of this gig?") and dimmed(tab).is_empty()
    wait(1s)
    tab.set_network(:late_reply(1s))
    tab.tap("Pull out")
    expect dimmed(tab) == ["No, I can't"] and tab.attribute(no, "aria-busy") == "true"
    wait(2s)
    expect dimmed(tab).is_empty() and tab.is_visible("You've said you can't.")
  })
}

type Happening = yes | no | new_venue | new_time | pause

table Line.mode(self) -> NetworkMode {
  :good       => :ok
  :down       => :offline
  :slow_there => :late_request(45s)
  :slow_back  => :late_reply(45s)
  :lost_there => :lost_request(every_time)
  :lost_back  => :lost_reply(every_time)
}

type Line = good | down | slow_there | slow_back | lost_there | lost_back

test "a dancer whose last press is No ends up out, whatever came before and however bad the line" (
  before: [(Line, Happening); 3],
  last_line: Line,
  is_on_the_list: Bool,
  is_long_outage: Bool,
) with scenarios, test_tabs {
  set_time_limit(2m)
  play(() => {
    leader = signed_in("leader")
    gig = leader.send(Server.gigs.post(gig_on(6)))
    tab = leader.open_tab(if is_on_the_list { "/" } else { "/gigs/{gig}" })
    for (line, happening) in before {
      tab.set_network(line.mode(), optional: true)
      match happening {
        :yes => tab.click("Yes, I'm in")
        :no => tab.click("No, I can't")
        :new_venue => change_gig(leader, gig, moved_to_durban())
        :new_time => change_gig(leader, gig, moved_to_six())
        :pause => wait(50s)
      }

      wait(1s)
    }

    tab.set_network(last_line.mode(), optional: true)
    tab.click("No, I can't")
    wait(if is_long_outage { 3m } else { 3s })
    tab.set_network(:ok)
    wait(2m)
    expect answers(leader, gig) == "Crew leader no"
    expect tab.is_visible("You've said you can't.")
  })
}
