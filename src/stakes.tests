import test_tabs { css }
import server/scenarios
import ./helpers { save_list, say }
import ./main { play }
import ./sample_crews { booked_crew }

test "a dancer is warned of what they'd break, and can still pull out" with scenarios, test_tabs {
  play(() => {
    crew = booked_crew()
    expect crew.bo.send(Server.stakes.mine(crew.gig)).would_break == ["Main set", "Encore"]
    tab = crew.ann.open_tab("/")
    tab.click("No, I can't")
    expect tab.has_text(css("dialog"), "so this breaks Main set.")
    tab.click("Stay in")
    expect tab.is_visible("You're in. Sharp!") and tab.texts(css(".badge")) == ["Check your call"]

    tab.click("No, I can't")
    tab.click("Pull out")
    expect tab.is_visible("You've said you can't.")
    expect tab.texts(css(".badge")) == ["Main set is broken"]
  })
}

test "a list doesn't rely on a dancer whom another can cover" with scenarios {
  play(() => {
    crew = booked_crew()
    _ = save_list(crew.leader, crew.gig, "Warm-up", [crew.duet])
    expect crew.bo.send(Server.stakes.mine(crew.gig)).would_break.has("Warm-up")
    say(crew.cy, crew.gig, :yes)
    expect crew.bo.send(Server.stakes.mine(crew.gig)).would_break == ["Main set", "Encore"]
    expect crew.cy.send(Server.stakes.mine(crew.gig)).would_break.is_empty()
  })
}
