import test_tabs { css }
import server/scenarios { wait }
import ./gigs
import ./helpers {
  all_confirmed, call_gig_off, change_gig, id_of, invited, message_in, move_gig, rows_on, save_list,
  say, signed_in,
}
import ./main { play }
import ./sample_crews { SmallCrew, called_crew, confirmed_crew, in_orlando }
import ./swaps

fn order(crew: SmallCrew) -> List<Text> {
  (crew.leader.send(Server.unconfirmed.of_gig(crew.gig)) else never).map(it => it.dancer.name)
}

test "a routine's minutes count once, broken or not, and ties go by name" with scenarios {
  play(() => {
    crew = confirmed_crew()
    say(invited("abe").0, crew.gig, :yes)
    crew.leader.send(Server.swaps.make(crew.gig, crew.duet, 0, id_of(crew.cy)))
    move_gig(crew.leader, crew.gig, "Dube Hall")
    expect order(crew) == ["Ann", "Cy", "Bo", "abe", "Di"]

    // Solo twice would be as long as Duet.
    _ = save_list(crew.leader, crew.gig, "Encore", [crew.solo])
    say(crew.ann, crew.gig, :no)
    expect order(crew) == ["Cy", "Bo", "abe", "Di"]
  })
}

test "only a leader is told who is still to confirm, and only for an open gig" with scenarios {
  play(() => {
    crew = called_crew()
    expect crew.ann.send(Server.unconfirmed.of_gig(crew.gig)) is none
    expect order(crew) == ["Bo", "Ann"]
    if each(true, false) { call_gig_off(crew.leader, crew.gig) } else { wait(144h) }
    expect crew.leader.send(Server.unconfirmed.of_gig(crew.gig)) is none
  })
}

test "a leader confirms like anyone else, and has no button to remind themselves"
    with scenarios, test_tabs {
  play(() => {
    (leader, (ann, _)) = (signed_in("leader"), invited("Ann"))
    gig = leader.send(Server.gigs.post(in_orlando()))
    (tab, hers) = (leader.open_tab("/gigs/{gig}"), ann.open_tab("/gigs/{gig}"))
    expect not tab.is_visible(all_confirmed) and not tab.is_visible("Still to confirm")
    tab.click("Yes, I'm in")
    hers.click("Yes, I'm in")
    expect tab.is_visible(all_confirmed) and not hers.is_visible(all_confirmed)

    change_gig(leader, gig, gigs.Details { ..in_orlando(), venue: "Dube Hall" })
    wait(5s)
    expect rows_on(tab)
      == ["Ann", "Dube Hall, was Orlando", "Crew leader", "Dube Hall, was Orlando"]
    expect tab.count(css(".unconfirmed button")) == 1 and tab.is_visible("Remind Ann on WhatsApp")
    expect not tab.is_visible(all_confirmed) and not hers.is_visible("Still to confirm")
    tab.click("Got it")
    expect rows_on(tab) == ["Ann", "Dube Hall, was Orlando"]
  })
}

test "a reminder has the dancer's name, the gig, all that differs and the link"
    with scenarios, test_tabs {
  play(() => {
    crew = called_crew()
    move_gig(crew.leader, crew.gig, "Bar & Grill #2")
    tab = crew.leader.open_tab("/gigs/{crew.gig}")
    text = message_in(tab.leave_site(() => tab.click("Remind Bo on WhatsApp")))
    expect text.lines()[..4] == [
      "Heita Bo, please check your call for Street bash, Saturday 6 March 2027.",
      "Bar & Grill #2, was Orlando",
      "New: Solo, Lead",
      "New: Duet, Front",
    ]
    expect text.lines()[4].starts_with("Confirm here: http") and text.ends_with("/gigs/{crew.gig}")
  })
}
