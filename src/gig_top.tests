// The top of a gig's screen, as it's laid out on a phone and on a desktop.
import test_tabs { css }
import server/scenarios { TestClient }
import ./gigs
import ./helpers { gig_on, invited, is_in_sight, routine, save_list, say, signed_in }
import ./main { play }
import ./routines

data LongShow { leader: TestClient, ann: TestClient, bo: TestClient, gig: Text, ids: List<Text> }

// Every routine in the main set needs both Ann and Bo.
fn long_show(routine_count: Int) -> LongShow {
  (leader, (ann, a), (bo, b)) = (signed_in("leader"), invited("Ann"), invited("Bo"))
  ids = List.filled_by(
    routine_count,
    i => leader.send(Server.routines.add(routine("Sophiatown shuffle {i + 1}", 130, [a, b]))),
  )
  details = gigs.Details { ..gig_on(6), briefing: "Wear red, and meet at the taxi rank at two." }
  gig = leader.send(Server.gigs.post(details))
  for dancer in [copy ann, copy bo] { say(dancer, gig, :yes) }
  _ = save_list(leader, gig, "Main set", ids)
  LongShow { leader, ann, bo, gig, ids }
}

test "a phone shows each broken list and both answers without scrolling, however long the call"
    with scenarios, test_tabs {
  set_time_limit(2m)
  play(() => {
    show = long_show(each(8, 30))
    _ = save_list(show.leader, show.gig, "Encore", show.ids)
    say(show.ann, show.gig, :no)
    phone = show.bo.open_tab("/gigs/{show.gig}")
    phone.resize(390, 800)
    expect phone.count(css(".cues li")) == 2 * show.ids.size
    for target in ["Main set is broken.", "Encore is broken."] {
      expect is_in_sight(phone, css(".alert b", text: target))
    }

    expect is_in_sight(phone, "Yes, I'm in") and is_in_sight(phone, "No, I can't")
    expect not phone.overflows_horizontally(css("html"))
  })
}

test "on a desktop, a call spreads across the poster" with scenarios, test_tabs {
  play(() => {
    show = long_show(5)
    desktop = show.bo.open_tab("/gigs/{show.gig}")
    desktop.resize(1280, 800)
    (poster, call) = (desktop.bounding_box(css(".poster")), desktop.bounding_box(css(".call")))
    expect call.width > poster.width * 0.9 and poster.y + poster.height < 800.0
    cues = desktop.bounding_boxes(css(".cues li"))
    expect cues[4].x > cues[0].x + cues[0].width
    for target in ["No, I can't", "Save note"] {
      box = desktop.bounding_box(target)
      expect box.x > poster.x + poster.width / 2.0 and box.y + box.height < call.y
    }
  })
}
