import calls { Edit }
import test_tabs { BrowserTab, css }
import server/scenarios { becomes_true, wait }
import ./account
import ./gigs
import ./helpers {
  call_gig_off, change_gig, change_list, confirming, gig_on, move_gig, say, signed_in,
}
import ./main { play }
import ./sample_crews { called_crew, sample_crew }

test "a dancer sees what their yes is worth, and answers from the first screen"
    with scenarios, test_tabs {
  play(() => {
    crew = sample_crew()
    say(crew.bo, crew.gig, :yes)
    say(crew.cy, crew.gig, :yes)
    say(crew.di, crew.gig, :no)
    (hers, leaders) = (crew.ann.open_tab("/"), crew.leader.open_tab("/"))
    expect hers.texts(css(".tally > *")) == ["2 yes", "1 no", "2 silent", "1:05 min ready"]
    expect hers.is_visible("Your yes adds 5:55 min of show.")

    hers.click("Yes, I'm in")
    expect hers.is_visible("You're in. Sharp!") and not hers.has_text(css("main"), "Your yes adds")
    expect becomes_true(
      15s,
      () => leaders.texts(css(".tally > *")) == ["3 yes", "1 no", "1 silent", "7:00 min ready"],
    )
  })
}

test "an answer is saved, whatever the network does" with scenarios, test_tabs {
  play(() => {
    tab = sample_crew().ann.open_tab("/")
    tab.set_network(each(:lost_request(1), :lost_reply(1), :repeat(5s)))
    tab.click("No, I can't")
    wait(45s)
    expect tab.texts(css("[aria-pressed=true]")) == ["No, I can't"]
    expect not tab.has_text(css("body"), "answer again")
  })
}

test "gigs are listed soonest first, until their day is over" with scenarios, test_tabs {
  play(() => {
    leader = signed_in("leader")
    tab = leader.open_tab("/")
    expect tab.has_text(css("main"), "No gigs coming up.")
    for (day, title) in [(6, "Wedding"), (1, "Rally")] {
      _ = leader.send(Server.gigs.post(gig_on(day, title)))
    }

    call_gig_off(leader, leader.send(Server.gigs.post(gig_on(2, "Launch"))))
    tab.reload()
    expect tab.texts(css("article h2")) == ["Rally", "Launch", "Wedding"]
    expect tab.texts(css(".countdown")) == ["Today", "Called off", "In 5 days"]
    expect tab.texts(css(".stub > *")).join(" ") == "Mon 1 Mar Tue 2 Mar Sat 6 Mar"
    expect tab.is_visible("Can you dance Saturday?")
    expect tab.count("Yes, I'm in") == 2

    tab.close()
    wait(14h)
    later = leader.open_tab("/")
    expect later.texts(css("article h2")) == ["Launch", "Wedding"]
    later.click("Past gigs")
    expect later.texts(css(".list a")) == ["Rally"]
  })
}

test "the first screen says whose call is to be checked, on just that gig"
    with scenarios, test_tabs {
  play(() => {
    crew = called_crew()
    say(crew.ann, crew.leader.send(Server.gigs.post(gig_on(7))), :yes)
    say(crew.leader, crew.gig, :yes)
    (hers, leaders) = (crew.ann.open_tab("/"), crew.leader.open_tab("/"))
    expect hers.texts(css(".gig:first-child .badge")) == ["Check your call"]
    expect hers.count(css(".badge")) == 1 and leaders.texts(css(".badge")) == ["2 to confirm"]

    move_gig(crew.leader, crew.gig, "Dube Hall")
    crew.ann.send(confirming(crew.ann, crew.gig))
    wait(5s)
    expect hers.count(css(".badge")) == 0
    expect leaders.texts(css(".badge")) == ["Check your call", "4 to confirm"]
  })
}

// ## Fitting a card

// Whether all that's in each card is inside it, with none of its words cut off.
fn cards_hold_their_words(tab: BrowserTab) -> Bool {
  cards = tab.bounding_boxes(css(".card"))
  are_inside = tab.bounding_boxes(css(".card *")).all(box => cards.any(card => {
    card.x <= box.x
      and box.x + box.width <= card.x + card.width
      and card.y <= box.y
      and box.y + box.height <= card.y + card.height
  }))

  are_inside and not tab.overflows_horizontally(css("html, .card, .card :is(div, p, span, button)"))
}

test "a gig's card shows is broken and the minutes in full, however long the list's name"
    with scenarios, test_tabs {
  play(() => {
    crew = called_crew()
    name = each(Text("Main set, after the speeches and cake"), "W".repeat(60))
    change_list(crew.leader, crew.gig, crew.main_set, name, [crew.solo, crew.duet])
    say(crew.ann, crew.gig, :no)
    phone = crew.bo.open_tab("/")
    for width in [390, 320] {
      phone.resize(width, 800)
      expect phone.is_visible("{name} is broken") and phone.is_visible("1:05 min ready")
      expect cards_hold_their_words(phone)
    }
  })
}

// The first two have nowhere to break.
const wide_pieces: List<Text> = ["W", "@", "💃", "舞", "Wm ", "Sophiatown-"]

fn longest(piece: Str, limit: Int) -> Text { piece.repeat(limit / piece.char_count()) }

test "a card holds the longest names that are allowed, at any width from 320"
    with scenarios, test_tabs {
  set_time_limit(2m)
  play(() => {
    (crew, piece) = (called_crew(), wide_pieces[each(0..wide_pieces.size)])
    details = gigs.Details { ..gig_on(6, longest(piece, 60)), venue: longest(piece, 120) }
    say(crew.leader, crew.gig, :yes)
    change_gig(crew.leader, crew.gig, details)
    change_list(crew.leader, crew.gig, crew.main_set, longest(piece, 60), [crew.solo, crew.duet])
    _ = crew.bo.send(Server.account.rename(Edit.of("Bo", longest(piece, 40))))
    say(crew.ann, crew.gig, :no)

    tab = crew.leader.open_tab("/")
    for path in ["/", "/routines"] {
      tab.visit(path)
      for width in [320, 360, 390, 412, 600, 832, 833, 1280] {
        tab.resize(width, 800)
        expect cards_hold_their_words(tab)
      }
    }
  })
}
