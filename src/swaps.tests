import test_tabs { css }
import server/scenarios { wait }
import ./helpers { id_of, say }
import ./main { play }
import ./sample_crews { booked_crew }

test "a leader chooses who dances a part, and that lasts" with scenarios, test_tabs {
  play(() => {
    sample = booked_crew()
    say(sample.cy, sample.gig, :yes)
    tab = sample.leader.open_tab("/gigs/{sample.gig}?pane=sets")
    tab.click("Change who dances Part 2 in Duet")
    expect tab.is_visible("Nobody else who has said yes can take this part.")
    tab.press("escape")

    // Ann knows the part too, but she's needed for the other.
    tab.click("Change who dances Part 1 in Duet")
    expect tab.texts(css(".candidates button")) == ["Give it to Cy"]
    tab.click("Give it to Cy")
    say(sample.di, sample.gig, :no)

    his = sample.bo.open_tab("/gigs/{sample.gig}?pane=sets")
    expect his.texts(css(".formation b")) == ["Bo", "Cy", "Ann", "Bo"]
    expect his.texts(css(".mine")) == ["Bo", "Bo"] and his.count(css(".formation button")) == 0
    his.visit("/gigs/{sample.gig}?pane=routines")
    expect his.texts(css(".ready .formation b")) == ["Cy", "Ann", "Ann", "Bo", "Cy", "Bo"]
  })
}

test "the server refuses each swap that the page doesn't offer" with scenarios {
  play(() => {
    sample = booked_crew()
    say(sample.di, sample.gig, :yes)

    // Ann is needed elsewhere, Cy hasn't said yes, and Di doesn't know the part.
    for dancer in [copy sample.ann, copy sample.cy, copy sample.di] {
      swap = Server.swaps.make(sample.gig, sample.duet, 0, id_of(dancer))
      expect sample.leader.send(swap) fails e and e.message.contains("can't take that part")
    }

    say(sample.cy, sample.gig, :yes)
    to_cy = Server.swaps.make(sample.gig, sample.duet, 0, id_of(sample.cy))
    expect sample.cy.send(to_cy) fails e and e.kind is :forbidden
    wait(144h)
    expect sample.leader.send(to_cy) fails e and e.message == "That gig is over."
  })
}
