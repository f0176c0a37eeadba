// Calls from start to finish, as the leader and the dancers see them on their screens.
import calls { Seen }
import test_tabs { BrowserTab, css }
import time
import server/scenarios { TestClient, wait }
import ./gigs
import ./helpers {
  all_confirmed, change_gig, change_list, confirming, delete_routine, has_confirmed, id_of,
  lists_at, message_in, move_gig, news, rename_routine, rows_on, save_list, say, signed_in,
}
import ./main { play }
import ./people
import ./replies
import ./sample_crews { SmallCrew, called_crew, confirmed_crew, in_orlando }
import ./set_lists
import ./swaps

fn gig_screen(crew: SmallCrew, person: TestClient) -> BrowserTab {
  person.open_tab("/gigs/{crew.gig}")
}

// "Still to confirm", once the leader's screen has caught up.
fn rows(board: BrowserTab) -> Text {
  wait(5s)
  if board.is_visible(all_confirmed) { "all confirmed" } else { rows_on(board).join(" / ") }
}

fn is_main_set_marked(crew: SmallCrew) -> Bool { lists_at(crew.leader, crew.gig)[0].is_broken }

test "those who are given parts are asked to confirm them" with scenarios, test_tabs {
  play(() => {
    crew = called_crew()
    board = gig_screen(crew, crew.leader)
    expect rows(board) == "Bo / New: Solo, Lead / New: Duet, Front / Ann / New: Duet, Back"
    expect crew.leader.open_tab("/").is_visible("2 to confirm")
    expect has_confirmed(crew.cy, crew.gig) and has_confirmed(signed_in("Di"), crew.gig)

    hers = crew.ann.open_tab("/")
    expect hers.is_visible("Check your call")
    hers.click("Street bash")
    expect hers.texts(css(".cues :is(span, b)")) == ["1. Solo", "Sit out", "2. Duet", "Back"]
    expect news(hers) == ["New: Duet, Back"]
    hers.click("Got it")
    expect rows(board) == "Bo / New: Solo, Lead / New: Duet, Front"
  })
}

test "a swap is news to both dancers, until it's undone" with scenarios, test_tabs {
  play(() => {
    crew = confirmed_crew()
    board = gig_screen(crew, crew.leader)
    crew.leader.send(Server.swaps.make(crew.gig, crew.duet, 0, id_of(crew.cy)))
    expect rows(board) == "Cy / New: Duet, Front / Bo / No longer: Duet, Front"
    crew.leader.send(Server.swaps.make(crew.gig, crew.duet, 0, id_of(crew.bo)))
    expect rows(board) == "all confirmed"
  })
}

test "a new time is news to everyone, and breaks nothing" with scenarios, test_tabs {
  play(() => {
    crew = confirmed_crew()
    starts = time.TimeOfDay.of(18, 0, 0) else never
    change_gig(crew.leader, crew.gig, gigs.Details { ..in_orlando(), starts })
    board = gig_screen(crew, crew.leader)
    everyone = ["Bo", "Ann", "Cy", "Di"].map(name => "{name} / 18:00, was 15:00").join(" / ")
    expect rows(board) == everyone
    expect board.texts(css("dd.now")) == ["3:15"] and not is_main_set_marked(crew)

    his = gig_screen(crew, crew.bo)
    his.click("Yes, I'm in")
    expect news(his) == ["18:00, was 15:00"] and rows(board) == everyone
    message = message_in(board.leave_site(() => board.click("Remind Bo on WhatsApp")))
    expect message.contains("18:00, was 15:00") and message.ends_with("/gigs/{crew.gig}")
  })
}

test "names and running orders aren't news, but a deleted routine is" with scenarios, test_tabs {
  play(() => {
    crew = confirmed_crew()
    board = gig_screen(crew, crew.leader)
    rename_routine(crew.leader, crew.duet, "Pair", "Rear")
    change_list(crew.leader, crew.gig, crew.main_set, "Main set", [crew.duet, crew.solo])
    change_gig(crew.leader, crew.gig, gigs.Details { ..in_orlando(), briefing: "Wear red." })
    _ = save_list(crew.leader, crew.gig, "Encore", [crew.solo])
    expect rows(board) == "all confirmed"

    encore = lists_at(crew.leader, crew.gig)[1].saved
    crew.leader.send(Server.set_lists.delete(Seen.of(encore)))
    change_list(crew.leader, crew.gig, crew.main_set, "Main set", [crew.duet])
    delete_routine(crew.leader, crew.solo)
    expect rows(board) == "Bo / No longer: Solo, Lead"
  })
}

test "Got it is refused if the screen hadn't shown a new part" with scenarios, test_tabs {
  play(() => {
    crew = confirmed_crew()
    (board, his) = (gig_screen(crew, crew.leader), gig_screen(crew, crew.cy))
    move_gig(crew.leader, crew.gig, "Dube Hall")
    crew.ann.send(confirming(crew.ann, crew.gig))
    wait(5s)
    his.set_network(:offline)
    say(crew.bo, crew.gig, :no)
    expect news(his) == ["Dube Hall, was Orlando"]
    his.click("Got it")
    his.set_network(:ok)
    wait(15s)
    expect his.screen().contains("Look again") and not has_confirmed(crew.cy, crew.gig)
    expect news(his) == ["Dube Hall, was Orlando", "New: Duet, Front"]

    his.click("Got it")
    expect rows(board) == "Di / Dube Hall, was Orlando"
    expect not his.screen().contains("Look again")
  })
}

test "a no forgets a confirmation, whichever arrives first" with scenarios, test_tabs {
  play(() => {
    crew = confirmed_crew()
    move_gig(crew.leader, crew.gig, "Dube Hall")
    got_it = confirming(crew.ann, crew.gig)
    no = Server.replies.send(Seen.of(crew.ann.send(Server.replies.my_question(crew.gig))), :no)
    is_no_first = each(true, false)
    if not is_no_first { crew.ann.send(got_it) }
    _ = crew.ann.send(no)
    if is_no_first {
      expect crew.ann.send(got_it) fails e and e.message.contains("no call")
    }

    (board, hers) = (gig_screen(crew, crew.leader), gig_screen(crew, crew.ann))
    expect hers.is_visible("You've said you can't.") and is_main_set_marked(crew)
    expect board.texts(css(".unconfirmed b")) == ["Bo", "Cy", "Di"]
    hers.click("Yes, I'm in")
    expect hers.texts(css(".cues b")) == ["Sit out", "Back"] and news(hers) == ["New: Duet, Back"]
  })
}

test "what a removed dancer confirmed stands when they're brought back" with scenarios, test_tabs {
  play(() => {
    crew = confirmed_crew()
    (board, bo_id) = (gig_screen(crew, crew.leader), id_of(crew.bo))
    crew.leader.send(Server.people.set_disabled(bo_id, true))
    expect rows(board) == "Cy / New: Duet, Front"
    crew.leader.send(Server.people.set_disabled(bo_id, false))
    both = "Cy / New: Duet, Front / Bo / No longer: Duet, Front"
    expect rows(board) == both
    expect gig_screen(crew, signed_in("Bo")).texts(css(".cues b")) == ["Lead", "Sit out"]

    // The leader sends just what Cy's screen would, before and after saying yes.
    got_it = confirming(crew.cy, crew.gig)
    expect crew.leader.send(got_it) fails e and e.message.contains("no call")
    say(crew.leader, crew.gig, :yes)
    expect crew.leader.send(got_it) fails e and e.message.contains("Look again")
    expect rows(board) == both
  })
}
