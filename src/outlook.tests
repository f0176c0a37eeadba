// The answers here are worked out by hand from the routines in sample_crews.tests.
import test_tabs { BrowserTab, css }
import server/scenarios { becomes_true }
import ./gigs
import ./helpers { change_gig, gig_on, invited, say, signed_in }
import ./main { play }
import ./sample_crews { sample_crew }

fn ranking_on(tab: BrowserTab) -> Text { tab.texts(css(".ranking b, .ranking .gain")).join(" ") }

test "the gig's screen sorts the routines, and ranks the silent" with scenarios, test_tabs {
  play(() => {
    sample = sample_crew()
    say(sample.ann, sample.gig, :yes)
    tab = sample.bo.open_tab("/gigs/{sample.gig}")
    expect ranking_on(tab) == "+5:20 Di +3:15 Bo +2:10 Cy +0:00 Crew leader"
    expect tab.texts(css(".ranking small")) == [
      "Unlocks Taxi",
      "Unlocks Duet and Solo",
      "Brings Kofifi closer",
      "Unlocks Duet",
      "Brings Kofifi closer",
      "No routine is waiting on them",
    ]
    expect tab.is_visible("Your yes adds 3:15 min of show.")
    expect tab.texts(css(".meter dd")) == ["0:00", "12:20", "10:00"]
    expect tab.texts(css(".possible .needs"))
      == ["Needs Bo or Cy", "Needs Bo and Cy", "Needs Bo", "Needs Di"]

    say(sample.di, sample.gig, :no)
    tab.click("Yes, I'm in")
    expect ranking_on(tab) == "+3:45 Cy +0:00 Crew leader"
    expect tab.texts(css(".meter dd")) == ["3:15", "7:00", "10:00"]
    expect tab.is_visible("6:45 min short of the slot")
    expect tab.texts(css(".ready h3")) == ["Duet", "Solo"]
    expect tab.texts(css(".possible h3")) == ["Kofifi"]
    expect tab.texts(css(".out_of_reach h3")) == ["Taxi"]

    // Only Ann knows the duet's second part, so Bo has to take the first.
    expect tab.texts(css(".ready .formation b")) == ["Bo", "Ann", "Bo"]
    expect tab.texts(css(".possible .formation b")) == ["Ann", "Bo", "Gap"]
    expect tab.texts(css(".ready .formation small")) == ["Part 1", "Part 2", "Part 1"]
  })
}

test "the bar is drawn to scale, and follows other people's replies" with scenarios, test_tabs {
  play(() => {
    sample = sample_crew()
    for dancer in [copy sample.ann, copy sample.di] { say(dancer, sample.gig, :yes) }
    tab = sample.leader.open_tab("/gigs/{sample.gig}")

    // The bar stands for 740 seconds, of which 320 are ready and 600 are wanted.
    expect tab.attribute(css(".bar .now"), "width") == "43%"
    expect tab.attribute(css(".bar .best"), "width") == "100%"
    expect tab.attribute(css(".bar .slot"), "x1") == "81%"

    for dancer in [copy sample.bo, copy sample.cy, copy sample.leader] {
      say(dancer, sample.gig, :yes)
    }

    expect becomes_true(15s, () => tab.is_visible("Everyone has answered."))
    expect tab.is_visible("Enough to fill the slot")
  })
}

test "a gig's screen says so when there are no routines" with scenarios, test_tabs {
  play(() => {
    leader = signed_in("leader")
    tab = leader.open_tab("/gigs/{leader.send(Server.gigs.post(gig_on(6)))}")
    expect tab.texts(css(".meter dd")) == ["0:00", "0:00"]
    expect tab.has_text(css("main"), "The crew has no routines yet.")
  })
}

test "a nudge says what the dancer would unlock, and links to the gig" with scenarios, test_tabs {
  play(() => {
    sample = sample_crew()
    tab = sample.leader.open_tab("/gigs/{sample.gig}")
    expect not tab.is_visible("Nudge Crew leader on WhatsApp")
    nudge = tab.leave_site(() => tab.click("Nudge Bo on WhatsApp")).replace("%20", " ")
    expect nudge.starts_with("https://wa.me/?text=Heita Bo") and nudge.contains("we can do Solo.")
    expect nudge.contains("Saturday 6 March 2027") and nudge.ends_with("%2Fgigs%2F{sample.gig}")
    tab.back()
    expect tab.leave_site(() => tab.click("Share on WhatsApp")).ends_with(sample.gig)
  })
}

test "a long ranking shows its top five until it's opened" with scenarios, test_tabs {
  play(() => {
    (sample, _) = (sample_crew(), invited("Ed"))
    tab = sample.leader.open_tab("/gigs/{sample.gig}")
    expect tab.texts(css(".ranking b")) == ["Bo", "Ann", "Cy", "Di", "Crew leader"]
    expect tab.is_visible("Needs Bo, Ann, and Cy") and tab.is_visible("Needs 2 more dancers")
    tab.click("Show all 6")
    expect tab.texts(css(".ranking b")).last() == "Ed"
  })
}

test "a show that's exactly as long as the slot fills it" with scenarios, test_tabs {
  play(() => {
    sample = sample_crew()
    change_gig(sample.leader, sample.gig, gigs.Details { ..gig_on(6), slot_minutes: 7 })
    for dancer in [copy sample.ann, copy sample.bo, copy sample.cy] {
      say(dancer, sample.gig, :yes)
    }

    expect sample.di.open_tab("/gigs/{sample.gig}").is_visible("Enough to fill the slot")
  })
}
