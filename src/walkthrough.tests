// Follows the example in README.md, so change the two together.
import test_tabs { BrowserTab, css, open_tab }
import server/scenarios { becomes_true, checkpoint }
import ./helpers { mailed_code, pick_dancer, sign_in_by_form }
import ./main { play }

fn start_routine(tab: BrowserTab, title: Str, minutes: Str, seconds: Str) {
  tab.click("Routines")
  tab.click("Add a routine")
  tab.type("Name", title)
  tab.type("Minutes", minutes)
  tab.type("Seconds", seconds)
  pick_dancer(tab, 1, "Crew leader")
}

test "a new leader gets from signing in to a ranking and a broken set list"
    with scenarios, test_tabs {
  set_time_limit(2m)
  play(() => {
    (tab, since) = (open_tab("/"), checkpoint())
    sign_in_by_form(tab, "leader", "a-password")
    tab.click("Accounts")
    tab.type("Their name", "Ann")
    tab.type("Their email", "ann@example.com")
    tab.click("Invite")

    start_routine(tab, "Solo", "1", "5")
    tab.click("Save")
    start_routine(tab, "Duet", "2", "10")
    tab.click("Add a part")
    tab.type("Name of part 2", "Back")
    pick_dancer(tab, 2, "Ann")
    tab.click("Save")

    tab.click("Gigs")
    tab.click("Post a gig")
    tab.type("What's the gig?", "Street bash")
    tab.type("Where", "Orlando")
    tab.type("Day", "2027-03-06")
    tab.type("On stage at", "15:00")
    tab.click("Ask the crew")
    tab.click("Yes, I'm in")
    expect tab.texts(css(".ready h3")) == ["Solo"]
    expect tab.texts(css(".ranking :is(.gain, b, small)")) == ["+2:10", "Ann", "Unlocks Duet"]

    hers = open_tab("/reset#{mailed_code("Ann", since)}", browser: "private")
    hers.type("Password", "a-password")
    hers.click("Set password")
    hers.click("Sign in with it")
    sign_in_by_form(hers, "ann", "a-password")
    hers.click("Yes, I'm in")

    tab.click("Set lists (0)")
    tab.click("New set list")
    tab.click("Add Solo")
    tab.click("Add Duet")
    tab.click("Save")
    expect tab.texts(css(".total, .set-list .badge")) == ["3:15 min", "Fully cast"]

    expect becomes_true(15s, () => hers.is_visible("Check your call"))
    hers.click("No, I can't")
    hers.click("Pull out")
    expect becomes_true(15s, () => tab.is_visible("Main set is broken. Duet: Ann pulled out."))
  })
}
