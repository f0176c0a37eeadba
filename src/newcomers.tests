// Letting newcomers in and turning them away, by touch on a phone.
import random
import test_tabs { BoundingBox, BrowserTab, css }
import server/scenarios { TestClient, wait }
import ./helpers { crew_names, id_of, invited, joined, signed_in }
import ./main { play }
import ./people
import ./sample_crews { small_crew }

fn accounts_on_a_phone(leader: TestClient, width: Int = 390) -> BrowserTab {
  phone = leader.open_tab("/people")
  phone.resize(width, 800)
  phone
}

// Taps whatever is now in the middle of where `spot` was.
fn tap_at(phone: BrowserTab, spot: BoundingBox) {
  surface = css(if phone.count(css("dialog")) > 0 { "dialog" } else { "html" })
  origin = phone.bounding_box(surface)
  (x, y) = (spot.x + spot.width / 2.0, spot.y + spot.height / 2.0)
  phone.finger_down(surface, x - origin.x, y - origin.y)
  phone.finger_up()
}

fn tap_twice(phone: BrowserTab, button: Str, request: Duration, gap: Duration) {
  spot = phone.bounding_box(button)
  phone.set_network(:late_reply(request))
  tap_at(phone, spot)
  wait(gap)
  tap_at(phone, spot)
  wait(3s)
}

fn waiting_names(leader: TestClient) -> List<Text> {
  everyone = leader.send(Server.people.list())
  everyone.filter(it => it.role is :waiting and not it.is_disabled).map(it => it.name)
}

test "a second tap on a slow Let in doesn't remove the newcomer" with scenarios, test_tabs {
  set_time_limit(2m)
  play(() => {
    (leader, di) = (signed_in("leader"), joined("Di"))
    phone = accounts_on_a_phone(leader, each(360, 375, 320, 390, 412))
    tap_twice(phone, "Let Di in", 1s, 700ms)
    expect crew_names(di) == ["Crew leader", "Di"]
    expect phone.is_visible("Di was let in.")
  })
}

test "a second tap doesn't reach the next newcomer" with scenarios, test_tabs {
  play(() => {
    (leader, _, _) = (signed_in("leader"), joined("Di"), joined("Ed"))
    phone = accounts_on_a_phone(leader)
    (button, news) = each(("Let Di in", "Di was let in."), ("Turn Di away", "Di was turned away."))
    tap_twice(phone, button, 400ms, 550ms)
    expect waiting_names(leader) == ["Ed"]
    expect crew_names(leader).has("Di") == (button == "Let Di in")
    expect phone.is_visible(news)

    phone.tap("Let Ed in")
    expect crew_names(leader).has("Ed")
  })
}

test "Turn away is refused for someone whom another leader has let in" with scenarios, test_tabs {
  play(() => {
    (leader, (other, _), di) = (signed_in("leader"), invited("Lindi", :leader), joined("Di"))
    phone = accounts_on_a_phone(leader)
    phone.set_network(:offline)
    other.open_tab("/people").click("Let Di in")
    phone.tap("Turn Di away")
    phone.set_network(:ok)
    wait(15s)
    expect crew_names(di) == ["Crew leader", "Di", "Lindi"]
    expect phone.has_text(css("body"), "Di has already been let in")
  })
}

// The heading of the newcomers' card, and what its rows say became of them.
fn outcomes(tab: BrowserTab) -> List<Text> { tab.texts(css(".card h2, .decision .badge")) }

test "a newcomer's row stays, and says where they stand, until a reload" with scenarios, test_tabs {
  play(() => {
    (crew, _, _) = (small_crew(), joined("Di"), joined("Ed"))
    tab = crew.leader.open_tab("/people")
    expect outcomes(tab) == ["Waiting to be let in"]
    tab.click("Let Di in")
    tab.click("Turn Ed away")
    expect outcomes(tab) == ["Nobody is waiting", "In the crew", "Turned away"]

    tab.click("Change Di")
    tab.click("Remove from the crew")
    tab.click("Remove")
    expect outcomes(tab) == ["Nobody is waiting", "Removed", "Turned away"]
    expect tab.texts(css("td .badge"))
      == ["Dancer", "Dancer", "Leader", "Dancer", "Removed", "Removed"]
    tab.reload()
    expect outcomes(tab).is_empty() and tab.count(css(".newcomer")) == 0
  })
}

test "someone who was turned away can't be let in, and is brought back to wait"
    with scenarios, test_tabs {
  play(() => {
    (crew, ed_id) = (small_crew(), id_of(joined("Ed")))
    crew.leader.send(Server.people.turn_away(ed_id))
    expect crew.leader.send(Server.people.let_in(ed_id)) fails e
      and e.message == "Ed has already been turned away or removed."

    tab = crew.leader.open_tab("/people")
    tab.click("Change Ed")
    tab.click("Bring back")
    expect outcomes(tab) == ["Waiting to be let in"] and tab.is_visible("Let Ed in")
    expect crew_names(crew.leader) == ["Ann", "Bo", "Crew leader", "Cy"]
  })
}

// ## Drawn taps

type Standing = waiting | in_crew | out

fn standings(leader: TestClient, ids: [Text]) -> List<Standing> {
  everyone = leader.send(Server.people.list())
  ids.map(id => {
    person = everyone.first_where(it => it.id == id) else never
    if person.is_disabled { expect person.role is :waiting }
    if person.is_disabled { :out } else if person.role is :waiting { :waiting } else { :in_crew }
  })
}

// The leader aims at where each button was as the screen opened. The other leader may get there
// first, and this screen may not have shown that.
test "Let in and Turn away decide only about whoever was aimed at, and only while they're waiting" (
  seed: u32,
) with scenarios, test_tabs {
  set_time_limit(2m)
  play(() => {
    (leader, (other, _)) = (signed_in("leader"), invited("Lindi", :leader))
    names = ["Di", "Ed", "Nomathemba", "Gu"]
    ids = names.map(name => id_of(joined(name)))
    var rng = random.new(seed), wanted = List.filled(names.size, Standing.waiting)
    phone = accounts_on_a_phone(leader, 320 + rng.below(100))
    spots =
      names.map(name => ["Let {name} in", "Turn {name} away"].map(it => phone.bounding_box(it)))
    for _ in 0..5 {
      is_behind = rng.below(3) == 0
      if is_behind { phone.set_network(:offline, optional: true) }

      rival = rng.below(2 * names.size)
      if wanted.get(rival) == :waiting {
        wanted[rival] = if rng.below(2) == 0 { :in_crew } else { :out }
        other.send(
          if wanted[rival] is :in_crew {
            Server.people.let_in(ids[rival])
          } else {
            Server.people.turn_away(ids[rival])
          }
        )

        wait(1ms * rng.below(3_000))
      }

      (at, button, request) = (rng.below(names.size), rng.below(2), rng.below(1_500))
      if not is_behind {
        phone.set_network(:late_reply(1ms * request), optional: true)
      }

      tap_at(phone, spots[at][button])
      wait(1ms * rng.below(request + 1_000))
      tap_at(phone, spots[at][button])
      phone.set_network(:ok)
      wait(15s)

      if wanted[at] is :waiting {
        wanted[at] = if button == 0 { :in_crew } else { :out }
      }

      expect standings(leader, ids) == wanted
      expect phone.count(css("[aria-expanded=true]")) == 0
    }
  })
}

test "a second tap neither closes the question about a name, nor reaches what was behind it"
    with scenarios, test_tabs {
  set_time_limit(2m)
  play(() => {
    (leader, others) = (signed_in("leader"), ["Bo", "Cy", "Di"])
    leader.send(Server.people.invite("Ann", "amy@example.com", :dancer))
    for name in others { _ = joined(name) }
    _ = joined("Ann")
    phone = accounts_on_a_phone(leader)
    behind = phone.bounding_boxes(css(".list button"))
    (gap, spot) = (each(200ms, 700ms, 1_300ms), phone.bounding_box("Let Ann in"))
    tap_twice(phone, "Let Ann in", 400ms, gap)
    expect not phone.bounding_box(css("dialog")).overlaps(spot)
    phone.type("Another name", "Ann K")

    expect behind.any(it => it.overlaps(phone.bounding_box("Let in")))
    tap_twice(phone, "Let in", 400ms, gap)
    expect crew_names(leader) == ["Ann", "Ann K", "Crew leader"]
    expect waiting_names(leader) == others.map(it => Text(it))
    expect phone.is_visible("Ann K was let in.")
  })
}
