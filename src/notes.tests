import test_tabs { css }
import server/scenarios { wait }
import ./main { play }
import ./replies
import ./replies { say }
import ./sample_crew { sample_crew }

test "the leader reads a dancer's note, which goes when the answer changes"
    with scenarios, test_tabs {
  play(() => {
    crew = sample_crew()
    address = "/gigs/{crew.gig}?pane=replies"
    hers = crew.ann.open_tab(address)
    expect not hers.is_visible("Note for the leader only")
    hers.click("No, I can't")
    hers.type("Note for the leader only", "Funeral")
    hers.click("Save note")
    expect hers.is_visible("Your note is saved.")
    expect crew.leader.open_tab(address).texts(css("[aria-label=No] q")) == ["Funeral"]
    expect not crew.bo.open_tab(address).has_text(css("body"), "Funeral")

    hers.click("Yes, I'm in")
    expect hers.value("Note for the leader only") == ""
    expect crew.leader.send(Server.notes.of_gig(crew.gig)).is_empty()
  })
}

test "giving the same answer again keeps its note and its time" with scenarios {
  play(() => {
    crew = sample_crew()
    say(crew.ann, crew.gig, :no)
    _ = crew.ann.send(Server.notes.write(crew.gig, Edit.of("", "Working")))
    roll = crew.leader.send(Server.replies.roll(crew.gig))
    wait(1h)
    say(crew.ann, crew.gig, :no)
    expect crew.leader.send(Server.notes.of_gig(crew.gig)).map(it => it.text) == ["Working"]
    expect crew.leader.send(Server.replies.roll(crew.gig)) == roll
  })
}

test "a note needs an answer and an open gig, and a blank one removes it" with scenarios {
  play(() => {
    crew = sample_crew()
    writing = Server.notes.write(crew.gig, Edit.of("", "Working"))
    expect crew.ann.send(writing) fails e and e.message == "Answer yes or no first."
    say(crew.ann, crew.gig, :no)
    _ = crew.ann.send(writing)
    _ = crew.ann.send(Server.notes.write(crew.gig, Edit.of("Working", " ")))
    expect crew.leader.send(Server.notes.of_gig(crew.gig)).is_empty()
    wait(144h)
    expect crew.ann.send(writing) fails e and e.message == "That gig is over."
  })
}
