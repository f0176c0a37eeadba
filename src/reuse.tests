import calls { Seen }
import tasks
import server/scenarios { TestClient, move_clock }
import ./gigs
import ./helpers {
  call_gig_off, casts_at, delete_routine, gig_on, id_of, invited, lists_at, rewrite, save_list, say,
  signed_in,
}
import ./main { play }
import ./people
import ./replies
import ./routines
import ./sample_crews { SmallCrew, two_gigs }

// ## The offer

fn offered_at(leader: TestClient, gig_id: Str) -> List<Text> {
  leader.send(Server.reuse.offers(gig_id)).map(it => "{it.name}, {it.gig}, {it.day.day}")
}

test "the other gigs' lists are offered, by the latest gig and then by name" with scenarios {
  play(() => {
    (crew, wedding) = two_gigs()
    _ = save_list(crew.leader, wedding, "Own set", [crew.solo])
    _ = save_list(crew.leader, crew.gig, "encore", [crew.solo])
    call_gig_off(crew.leader, crew.post_solo_gig(gig_on(20, "Fair"), ["Zulu set"]))
    morning = time.TimeOfDay.of(9, 0, 0) else never
    _ = crew.post_solo_gig(gig_on(6, "Twin"), ["Warm-up", "Finale"])
    _ = crew.post_solo_gig(gigs.Details { ..gig_on(6, "Market"), starts: morning }, ["Early set"])
    _ = crew.post_solo_gig(gig_on(8, "Quiet"), [])
    move_clock(each(0h, 168h))
    expect offered_at(crew.leader, wedding) == [
      "Zulu set, Fair, 20",
      "Finale, Twin, 6",
      "Warm-up, Twin, 6",
      "encore, Street bash, 6",
      "Main set, Street bash, 6",
      "Early set, Market, 6",
    ]

    expect crew.ann.send(Server.reuse.offers(wedding)) fails e and e.kind is :forbidden
  })
}

test "only the first 20 are offered, even if that's part of a gig" with scenarios {
  play(() => {
    (crew, wedding) = two_gigs()
    names = ["G", "F", "E", "D", "C", "B", "A"]
    for day in [7, 8, 9] { _ = crew.post_solo_gig(gig_on(day, "Market"), names) }
    offered = offered_at(crew.leader, wedding)
    expect offered.size == 20 and offered[0] == "A, Market, 9" and offered[19] == "F, Market, 7"
  })
}

// ## The copy's name

test "a name that's taken gets the first free number from 2" {
  expect free_name("Main set", ["Encore", "Main set 2"]) == "Main set"
  expect free_name("Main set ", ["MAIN SET"]) == "Main set 2"
  expect free_name("Main set", ["main set", "main set 2", "Main set 4"]) == "Main set 3"
  expect free_name("Set 2", ["Set 2"]) == "Set 2 2"
}

test "a long name is shortened to fit its number, between letters" {
  (fits, long) = ("é".repeat(58), "é".repeat(60))
  expect numbered(fits, 2) == "{fits} 2" and numbered(long, 9) == "{fits} 9"
  expect numbered(long, 10) == "{"é".repeat(57)} 10"
  stem = "a".repeat(57)
  expect numbered("{stem}{each(" bc", "e\u{301}s", "🇿🇦")}", 2) == "{stem} 2"
  expect free_name(long, [long, "{fits} 2"]) == "{fits} 3"
}

test "however often a name is reused, each copy has its own" (name: Title) {
  var taken: List<Title> = [name]
  for _ in 0..11 { taken.push(free_name(name, taken)) }
  expect Set.of(taken.map(it => unicode.name_key(it))).size == 12
}

// ## The copy

fn reuse_at(crew: SmallCrew, gig_id: Str) -> List<(Text, Fate)> {
  crew.leader.send(crew.reusing_at(gig_id)).outcomes.map(it => (it.title, it.fate))
}

test "a copy has the original's name, order and dancers" with scenarios {
  play(() => {
    (crew, wedding) = two_gigs()
    original = lists_at(crew.leader, crew.gig)
    expect reuse_at(crew, wedding) == [("Solo", :same_cast), ("Duet", :same_cast)]
    expect casts_at(crew.leader, wedding) == ["Main set: Solo Bo, Duet Cy Ann"]
    expect lists_at(crew.leader, crew.gig) == original
  })
}

test "a part whose dancer can't take it here goes to someone else" with scenarios {
  play(() => {
    (crew, wedding) = two_gigs()
    move_clock(168h)
    match each("out", "removed", "forgot") {
      "out" => say(crew.cy, wedding, :no)
      "removed" => crew.leader.send(Server.people.set_disabled(id_of(crew.cy), true))
      else => {
        var details = crew.leader.send(Server.routines.to_edit(crew.duet)).details
        details.parts[0].known_by = [id_of(crew.bo)]
        rewrite(crew.leader, crew.duet, details)
      }
    }

    expect reuse_at(crew, wedding) == [("Solo", :same_cast), ("Duet", :other_cast)]
    expect casts_at(crew.leader, wedding) == ["Main set: Solo Bo, Duet Bo Ann"]
    expect casts_at(crew.leader, crew.gig) == ["Main set: Solo Bo, Duet Cy Ann"]
  })
}

test "a broken list is whole at a gig where it can be danced" with scenarios {
  play(() => {
    (crew, wedding) = two_gigs()
    say(crew.ann, crew.gig, :no)
    expect reuse_at(crew, wedding) == [("Solo", :same_cast), ("Duet", :other_cast)]
    expect casts_at(crew.leader, wedding) == ["Main set: Solo Bo, Duet Cy Ann"]
    expect casts_at(crew.leader, crew.gig) == ["Main set: Solo Bo, Duet Cy gap"]
  })
}

test "dancers follow their parts, if those have been reordered since" with scenarios {
  play(() => {
    (crew, wedding) = two_gigs()
    move_clock(168h)
    var details = crew.leader.send(Server.routines.to_edit(crew.duet)).details
    details.parts = details.parts.reversed()
    rewrite(crew.leader, crew.duet, details)
    expect reuse_at(crew, wedding) == [("Solo", :same_cast), ("Duet", :same_cast)]
    expect casts_at(crew.leader, wedding) == ["Main set: Solo Bo, Duet Ann Cy"]
  })
}

test "a routine that can't be danced here is left out, even if a list here has it" with scenarios {
  play(() => {
    (crew, wedding) = two_gigs()
    if each(false, true) { _ = save_list(crew.leader, wedding, "Encore", [crew.duet]) }

    say(crew.ann, wedding, :no)
    expect reuse_at(crew, wedding) == [("Solo", :same_cast), ("Duet", :unplayable)]
    expect casts_at(crew.leader, wedding).last() == "Main set: Solo Bo"

    say(crew.bo, wedding, :no)
    before = lists_at(crew.leader, wedding)
    expect reuse_at(crew, wedding) fails e
      and e.message.starts_with("No routine in Main set can be cast")
    expect lists_at(crew.leader, wedding) == before
  })
}

test "a routine that has been deleted is left out" with scenarios {
  play(() => {
    (crew, wedding) = two_gigs()
    solos = save_list(crew.leader, crew.gig, "Solos", [crew.solo])
    move_clock(168h)
    delete_routine(crew.leader, crew.solo)
    expect reuse_at(crew, wedding) == [("Solo", :deleted), ("Duet", :same_cast)]
    expect crew.leader.send(Server.reuse.copy_list(wedding, crew.gig, solos)) fails e
      and e.message == "Every routine in Solos has been deleted."
    expect casts_at(crew.leader, wedding) == ["Main set: Duet Cy Ann"]
  })
}

test "a list isn't reused by a dancer, at its own gig or at one that's over" with scenarios {
  play(() => {
    (crew, wedding) = two_gigs()
    expect crew.ann.send(crew.reusing_at(wedding)) fails e and e.kind is :forbidden
    expect crew.leader.send(Server.reuse.copy_list(crew.gig, crew.gig, crew.main_set)) fails e
      and e.message == "Choose a set list from another gig."
    move_clock(336h)
    expect signed_in("leader").send(crew.reusing_at(wedding)) fails e
      and e.message == "That gig is over."
    expect lists_at(crew.leader, wedding).is_empty() and lists_at(crew.leader, crew.gig).size == 1
  })
}

test "two leaders can reuse a list at once, as a dancer pulls out" with scenarios {
  play(() => {
    (crew, wedding) = two_gigs()
    leaders = [copy crew.leader, invited("Di", :leader).0]
    asked = crew.cy.send(Server.replies.my_question(wedding))
    simulate(only: [], () => {
      sent = tasks.map_index(3, i => if i < 2 {
        leaders[i].post_call(crew.reusing_at(wedding))
      } else {
        crew.cy.post_call(Server.replies.send(Seen.of(asked), :no))
      })

      expect sent.all(it => it.status() == 200)
      expect casts_at(crew.leader, wedding).sorted()
        == ["Main set 2: Solo Bo, Duet Bo Ann", "Main set: Solo Bo, Duet Bo Ann"]
    })
  })
}

test "a copy and its casts are saved together, even if the server crashes" with scenarios {
  play(() => {
    (crew, wedding) = two_gigs()
    _ = simulate(() => crew.leader.post_call(crew.reusing_at(wedding)))
    casts = casts_at(crew.leader, wedding)
    expect casts.is_empty() or casts == ["Main set: Solo Bo, Duet Cy Ann"]
  })
}
