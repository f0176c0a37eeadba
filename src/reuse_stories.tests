// Reusing a set list, as the leader sees it on their screen.
import calls { Seen }
import test_server { every_time }
import test_tabs { BrowserTab, css }
import server/scenarios { TestClient, move_clock, wait }
import ./gigs
import ./helpers {
  all_confirmed, call_gig_off, casts_at, delete_routine, gig_on, id_of, invited, is_in_sight,
  lists_at, rewrite, routine, save_list, say,
}
import ./main { play }
import ./routines
import ./sample_crews { small_crew, two_gigs }
import ./set_lists

fn sets_at(person: TestClient, gig_id: Str) -> BrowserTab {
  person.open_tab("/gigs/{gig_id}?pane=sets")
}

fn offer_at(leader: TestClient, gig_id: Str) -> BrowserTab {
  tab = sets_at(leader, gig_id)
  tab.click("Reuse a set list")
  tab
}

fn main_set() -> Text { css(".offer b", text: "Main set") }

// The words on the set lists' cards.
fn cards(tab: BrowserTab) -> Text {
  tab.texts(css(".set-list :is(h2, .total, .badge, h3, .formation b)")).join(" / ")
}

fn told(tab: BrowserTab) -> List<Text> {
  expect tab.count(css("dialog[open]")) == 0
  tab.texts(css("#copy-report, [role=alert]")).map(it => it.replace(" Dismiss", ""))
}

const as_at_the_bash = "Main set / 3:15 min / Fully cast / 1. Solo / Bo / 2. Duet / Cy / Ann"

test "a double tap makes one copy, which its dancers are still to confirm"
    with scenarios, test_tabs {
  set_time_limit(2m)
  play(() => {
    (crew, wedding) = two_gigs()
    tab = offer_at(crew.leader, wedding)
    tab.double_click(main_set())
    expect told(tab) == ["Copied Main set from Street bash, with 2 routines."]
    expect cards(tab) == as_at_the_bash
    expect tab.texts(css(".unconfirmed b")) == ["Ann", "Cy", "Bo"]
    expect sets_at(crew.leader, crew.gig).is_visible(all_confirmed)
  })
}

test "tapping again on a bad line makes one copy" with scenarios, test_tabs {
  set_time_limit(2m)
  play(() => {
    (crew, wedding) = two_gigs()
    tab = offer_at(crew.leader, wedding)
    tab.set_network(each(:offline, :late_request(5s), :late_reply(5s), :lost_reply(every_time)))
    tab.click(main_set())
    wait(1s)
    tab.click(main_set())
    tab.set_network(:ok)
    wait(1m)
    expect cards(tab) == as_at_the_bash
  })
}

test "a closed gig's list is copied with the routines as they are today" with scenarios, test_tabs {
  set_time_limit(2m)
  play(() => {
    (crew, wedding) = two_gigs()
    if each(true, false) { move_clock(144h) } else { call_gig_off(crew.leader, crew.gig) }
    duet = crew.leader.send(Server.routines.to_edit(crew.duet)).details
    rewrite(crew.leader, crew.duet, routines.Details { ..duet, title: "Pair", seconds: 30 })
    tab = offer_at(crew.leader, wedding)
    tab.click(main_set())
    expect cards(tab) == "Main set / 3:35 min / Fully cast / 1. Solo / Bo / 2. Pair / Cy / Ann"
    bash = sets_at(crew.leader, crew.gig)
    expect cards(bash) == as_at_the_bash and bash.texts(css(".length")) == ["1:05", "2:10"]
    expect not bash.is_visible("Reuse a set list")
  })
}

test "a copy gets a free name, and keeps the casts that this gig has" with scenarios, test_tabs {
  set_time_limit(2m)
  play(() => {
    (crew, wedding) = two_gigs()
    _ = save_list(crew.leader, wedding, "main set", [crew.duet])
    tab = offer_at(crew.leader, wedding)
    tab.click(main_set())
    wait(1m)
    expect told(tab) == [
      "Copied Main set from Street bash as Main set 2, with 2 routines."
        + " The cast is different here for Duet.",
    ]

    tab.click("Reuse a set list")
    tab.click(main_set())
    expect tab.texts(css(".set-list h2")) == ["main set", "Main set 2", "Main set 3"]
    expect casts_at(crew.leader, wedding) == [
      "main set: Duet Bo Ann",
      "Main set 2: Solo Bo, Duet Bo Ann",
      "Main set 3: Solo Bo, Duet Bo Ann",
    ]
    expect cards(sets_at(crew.leader, crew.gig)) == as_at_the_bash
  })
}

test "changing or deleting either list leaves the other alone" with scenarios, test_tabs {
  set_time_limit(2m)
  play(() => {
    (crew, wedding) = two_gigs()
    tab = offer_at(crew.leader, wedding)
    tab.click(main_set())
    tab.click("Change who dances Front in Duet")
    tab.click("Give it to Bo")
    tab.click("Edit Main set")
    tab.click("Take out Solo")
    tab.click("Save")
    say(crew.ann, wedding, :no)
    wait(5s)
    expect tab.is_visible("Main set is broken. Duet: Ann pulled out.")
    expect casts_at(crew.leader, wedding) == ["Main set: Duet Bo gap"]
    expect cards(sets_at(crew.leader, crew.gig)) == as_at_the_bash

    (gone, kept) = each((crew.gig, wedding), (wedding, crew.gig))
    before = lists_at(crew.leader, kept)
    crew.leader.send(Server.set_lists.delete(Seen.of(lists_at(crew.leader, gone)[0].saved)))
    expect lists_at(crew.leader, kept) == before
  })
}

test "a leader is offered each list with its gig and day, or told that there are none"
    with scenarios, test_tabs {
  set_time_limit(2m)
  play(() => {
    (crew, wedding) = two_gigs()
    bash = sets_at(crew.leader, crew.gig)
    bash.click("Reuse a set list")
    expect bash.is_visible("There are no set lists at other gigs.")
    bash.click("Close")
    expect told(bash).is_empty()

    _ = save_list(crew.leader, crew.gig, "Encore", [crew.solo])
    _ = crew.post_solo_gig(gig_on(7, "Market"), ["Short set"])
    expect offer_at(crew.leader, wedding).texts(css(".offer :is(b, small)")) == [
      "Short set", "Market · Sunday 7 March 2027",
      "Encore", "Street bash · Saturday 6 March 2027",
      "Main set", "Street bash · Saturday 6 March 2027",
    ]

    hers = sets_at(crew.ann, wedding)
    expect hers.is_visible("Set lists (0)") and not hers.is_visible("Reuse a set list")
    expect crew.ann.send(crew.reusing_at(wedding)) fails e and e.kind is :forbidden
  })
}

test "a choice that another leader has overtaken is refused" with scenarios, test_tabs {
  set_time_limit(2m)
  play(() => {
    (crew, wedding) = two_gigs()
    (other, _) = invited("Di", :leader)
    tab = offer_at(crew.leader, wedding)
    tab.set_network(:offline)
    reason = each("That set list has been deleted.", "That gig has been called off.")
    if reason.contains("deleted") {
      other.send(Server.set_lists.delete(Seen.of(lists_at(crew.leader, crew.gig)[0].saved)))
    } else {
      call_gig_off(other, wedding)
    }

    tab.click(main_set())
    tab.set_network(:ok)
    wait(1m)
    expect told(tab) == [reason]
    expect lists_at(crew.leader, wedding).is_empty()
  })
}

test "the leader is told what was left out, or why nothing was copied" with scenarios, test_tabs {
  set_time_limit(2m)
  play(() => {
    (crew, wedding) = two_gigs()
    move_clock(144h)
    why = each("has been deleted", "can't be cast from those who have said yes")
    if why.contains("deleted") {
      delete_routine(crew.leader, crew.solo)
    } else {
      say(crew.bo, wedding, :no)
    }

    tab = offer_at(crew.leader, wedding)
    tab.click(main_set())
    wait(1m)
    expect told(tab)
      == ["Copied Main set from Street bash, with 1 routine. Left out Solo, which {why}."]
    expect cards(tab) == "Main set / 2:10 min / Fully cast / 1. Duet / Cy / Ann"

    say(crew.ann, wedding, :no)
    wait(5s)
    tab.click("Reuse a set list")
    tab.click(main_set())
    expect told(tab) == ["No routine in Main set can be cast from those who have said yes."]
    expect tab.is_visible("Set lists (1)")
  })
}

test "the leader is told of every deleted routine in one sentence" with scenarios, test_tabs {
  set_time_limit(2m)
  play(() => {
    crew = small_crew()
    taxi = crew.leader.send(Server.routines.add(routine("Taxi", 320, [id_of(crew.cy)])))
    _ = save_list(crew.leader, crew.gig, "Long set", [crew.solo, crew.duet, taxi])
    call_gig_off(crew.leader, crew.gig)
    for id in [crew.solo, crew.duet] { delete_routine(crew.leader, id) }
    market = crew.leader.send(Server.gigs.post(gig_on(7, "Market")))
    say(crew.cy, market, :yes)

    tab = offer_at(crew.leader, market)
    tab.click(css(".offer b", text: "Long set"))
    expect told(tab) == [
      "Copied Long set from Street bash, with 1 routine."
        + " Left out Solo and Duet, which have been deleted.",
    ]
  })
}

test "on a phone, the leader sees the report and the copy without scrolling"
    with scenarios, test_tabs {
  set_time_limit(2m)
  play(() => {
    (crew, wedding) = two_gigs()
    tab = sets_at(crew.leader, wedding)
    tab.resize(390, 800)
    tab.click("Reuse a set list")
    tab.click(main_set())
    wait(1s)
    expect is_in_sight(tab, css("#copy-report")) and is_in_sight(tab, css(".set-list h2"))
    expect tab.is_focused(css("#copy-report"))
  })
}
