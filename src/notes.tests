import test_tabs { css }
import server/scenarios { becomes_true, wait }
import ./helpers { say }
import ./main { play }
import ./replies
import ./sample_crews { called_crew, sample_crew, small_crew }

test "the leader reads a dancer's note, which goes with a yes after a no"
    with scenarios, test_tabs {
  play(() => {
    crew = sample_crew()
    address = "/gigs/{crew.gig}?pane=replies"
    hers = crew.ann.open_tab(address)
    expect not hers.is_visible("Note for the leader only")
    hers.click("No, I can't")
    hers.type("Note for the leader only", "Funeral")
    hers.click("Save note")
    expect hers.is_visible("Your note is saved.")
    expect crew.leader.open_tab(address).texts(css("[aria-label=No] q")) == ["Funeral"]
    expect not crew.bo.open_tab(address).has_text(css("body"), "Funeral")

    hers.click("Yes, I'm in")
    expect hers.value("Note for the leader only") == ""
    expect crew.leader.send(Server.notes.of_gig(crew.gig)).is_empty()
  })
}

test "pulling out keeps the note, and a dancer is told when a yes removes it"
    with scenarios, test_tabs {
  play(() => {
    crew = called_crew()
    address = "/gigs/{crew.gig}?pane=replies"
    his = crew.cy.open_tab(address)
    his.type("Note for the leader only", "Funeral, sorry")
    his.click("Save note")
    his.click("No, I can't")
    expect crew.leader.open_tab(address).texts(css("[aria-label=No] q")) == ["Funeral, sorry"]
    expect his.value("Note for the leader only") == "Funeral, sorry"
    expect not crew.ann.open_tab(address).received_text().contains("Funeral")

    if each(true, false) { his.click("Gigs") }
    his.set_network(each(:ok, :lost_reply(1)))
    his.click("Yes, I'm in")
    expect becomes_true(5s, () => his.is_visible(removal))
    expect crew.leader.send(Server.notes.of_gig(crew.gig)).is_empty()
  })
}

const removal = "You're in for Street bash, so your note has been removed."

test "a dancer who has no note is told nothing about one" with scenarios, test_tabs {
  play(() => {
    his = called_crew().bo.open_tab("/")
    his.click("No, I can't")
    his.click("Pull out")
    wait(1s)
    his.click("Yes, I'm in")
    expect his.is_visible("You're in. Sharp!") and not his.screen().contains("note")
  })
}

test "the note's form can be saved again, and says why a note is refused"
    with scenarios, test_tabs {
  play(() => {
    crew = small_crew()
    his = crew.cy.open_tab("/gigs/{crew.gig}")
    for text in ["Late", "Very late"] {
      his.type("Note for the leader only", text)
      his.click("Save note")
      expect crew.leader.send(Server.notes.of_gig(crew.gig)).map(it => it.text) == [text]
    }

    his.type("Note for the leader only", "Late. ".repeat(30))
    his.click("Save note")
    expect his.texts(css(".note .field-error")) == ["Keep this to 120 characters."]

    // His screen hasn't shown what he wrote on another.
    his.type("Note for the leader only", "On time")
    his.set_network(:offline)
    _ = crew.cy.send(Server.notes.write(crew.gig, Edit.of("Very late", "Early")))
    his.click("Save note")
    his.set_network(:ok)
    wait(15s)
    his.click("Keep mine")
    his.click("Save note")
    expect crew.leader.send(Server.notes.of_gig(crew.gig)).map(it => it.text) == ["On time"]
  })
}

test "giving the same answer again keeps its note and its time" with scenarios {
  play(() => {
    crew = sample_crew()
    say(crew.ann, crew.gig, :no)
    _ = crew.ann.send(Server.notes.write(crew.gig, Edit.of("", "Working")))
    roll = crew.leader.send(Server.replies.roll(crew.gig))
    wait(1h)
    say(crew.ann, crew.gig, :no)
    expect crew.leader.send(Server.notes.of_gig(crew.gig)).map(it => it.text) == ["Working"]
    expect crew.leader.send(Server.replies.roll(crew.gig)) == roll
  })
}

test "a note needs an answer and an open gig, and a blank one removes it" with scenarios {
  play(() => {
    crew = sample_crew()
    writing = Server.notes.write(crew.gig, Edit.of("", "Working"))
    expect crew.ann.send(writing) fails e and e.message == "Answer yes or no first."
    say(crew.ann, crew.gig, :no)
    _ = crew.ann.send(writing)
    _ = crew.ann.send(Server.notes.write(crew.gig, Edit.of("Working", " ")))
    expect crew.leader.send(Server.notes.of_gig(crew.gig)).is_empty()
    wait(144h)
    expect crew.ann.send(writing) fails e and e.message == "That gig is over."
  })
}
