// Letting newcomers in and turning them away, by touch on a phone.
import test_tabs { BoundingBox, BrowserTab, css }
import server/scenarios { TestClient, wait }
import ./account { joined, signed_in }
import ./main { play }
import ./people
import ./people { crew_names, id_of, invited }

fn accounts_on_a_phone(leader: TestClient, width: Int = 390) -> BrowserTab {
  phone = leader.open_tab("/people")
  phone.resize(width, 800)
  phone
}

// Taps whatever is now in the middle of where `spot` was.
fn tap_at(phone: BrowserTab, spot: BoundingBox) {
  page = phone.bounding_box(css("html"))
  phone.finger_down(css("html"), spot.x + spot.width / 2.0, spot.y + spot.height / 2.0 - page.y)
  phone.finger_up()
}

fn tap_twice(phone: BrowserTab, button: Str, request: Duration, gap: Duration) {
  spot = phone.bounding_box(button)
  phone.set_network(:late_reply(request))
  tap_at(phone, spot)
  wait(gap)
  tap_at(phone, spot)
  wait(3s)
}

fn waiting_names(leader: TestClient) -> List<Text> {
  everyone = leader.send(Server.people.list())
  everyone.filter(it => it.role is :waiting and not it.is_disabled).map(it => it.name)
}

test "a second tap on a slow Let in doesn't remove the newcomer" with scenarios, test_tabs {
  set_time_limit(2m)
  play(() => {
    (leader, di) = (signed_in("leader"), joined("Di"))
    phone = accounts_on_a_phone(leader, each(360, 375, 320, 390, 412))
    tap_twice(phone, "Let Di in", 1s, 700ms)
    expect crew_names(di) == ["Crew leader", "Di"]
    expect phone.is_visible("Di was let in.")
  })
}

test "a second tap doesn't reach the next newcomer" with scenarios, test_tabs {
  play(() => {
    (leader, _, _) = (signed_in("leader"), joined("Di"), joined("Ed"))
    phone = accounts_on_a_phone(leader)
    (button, news) = each(("Let Di in", "Di was let in."), ("Turn Di away", "Di was turned away."))
    tap_twice(phone, button, 400ms, 550ms)
    expect waiting_names(leader) == ["Ed"]
    expect crew_names(leader).has("Di") == (button == "Let Di in")
    expect phone.is_visible(news)

    phone.tap("Let Ed in")
    expect crew_names(leader).has("Ed")
  })
}

test "Turn away is refused for someone whom another leader has let in" with scenarios, test_tabs {
  play(() => {
    (leader, (other, _), di) = (signed_in("leader"), invited("Lindi", :leader), joined("Di"))
    phone = accounts_on_a_phone(leader)
    phone.set_network(:offline)
    other.open_tab("/people").click("Let Di in")
    phone.tap("Turn Di away")
    phone.set_network(:ok)
    wait(15s)
    expect crew_names(di) == ["Crew leader", "Di", "Lindi"]
    expect phone.has_text(css("body"), "Di has already been let in")
  })
}
