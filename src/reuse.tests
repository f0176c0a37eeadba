import calls { Seen }
import tasks
import server/scenarios { TestClient, move_clock }
import ./gigs
import ./helpers {
  call_gig_off, casts_at, confirming, delete_routine, gig_on, id_of, invited, lists_at, rewrite,
  save_list, say, signed_in,
}
import ./main { play }
import ./people
import ./replies
import ./routines
import ./routines { Part }
import ./swaps

// The gigs, the routines and `main_set` are ids.
pub data TwoGigs {
  leader: TestClient,
  ann: TestClient,
  bo: TestClient,
  cy: TestClient,
  bash: Text,
  wedding: Text,
  solo: Text,
  duet: Text,
  main_set: Text,
}

// Ann, Bo and Cy are in for both gigs. The bash's main set is Solo and then Duet, with Bo in Lead,
// Cy in Front and Ann in Back, and they've confirmed that. Bo knows Front too.
pub fn two_gigs() -> TwoGigs {
  leader = signed_in("leader")
  ((ann, a), (bo, b), (cy, c)) = (invited("Ann"), invited("Bo"), invited("Cy"))
  lead = Part { id: 0, name: "Lead", known_by: [b] }
  front = Part { id: 0, name: "Front", known_by: [b, c] }
  back = Part { id: 1, name: "Back", known_by: [a] }
  solo = leader.send(Server.routines.add(routines.Details {
    title: "Solo",
    minutes: 1,
    seconds: 5,
    parts: [lead],
  }))

  duet = leader.send(Server.routines.add(routines.Details {
    title: "Duet",
    minutes: 2,
    seconds: 10,
    parts: [front, back],
  }))

  bash = leader.send(Server.gigs.post(gig_on(6)))
  wedding = leader.send(Server.gigs.post(gig_on(13, "Wedding")))
  dancers = [copy ann, copy bo, copy cy]
  for dancer in dancers {
    say(dancer, bash, :yes)
    say(dancer, wedding, :yes)
  }

  main_set = save_list(leader, bash, "Main set", [solo, duet])
  leader.send(Server.swaps.make(bash, duet, 0, c))
  for dancer in dancers { dancer.send(confirming(dancer, bash)) }
  TwoGigs { leader, ann, bo, cy, bash, wedding, solo, duet, main_set }
}

// Posts a gig that Bo is in for, with a list of just his solo under each name.
pub fn TwoGigs.post(self, details: gigs.Details, names: [Str]) -> Text {
  id = @leader.send(Server.gigs.post(details))
  say(@bo, id, :yes)
  for name in names { _ = save_list(@leader, id, name, [@solo]) }
  id
}

// ## The offer

fn TwoGigs.offered(self) -> List<Text> {
  @leader.send(Server.reuse.offers(@wedding)).map(it => "{it.name}, {it.gig}, {it.day.day}")
}

test "the other gigs' lists are offered, by the latest gig and then by name" with scenarios {
  play(() => {
    crew = two_gigs()
    _ = save_list(crew.leader, crew.wedding, "Own set", [crew.solo])
    _ = save_list(crew.leader, crew.bash, "encore", [crew.solo])
    call_gig_off(crew.leader, crew.post(gig_on(20, "Fair"), ["Zulu set"]))
    morning = time.TimeOfDay.of(9, 0, 0) else never
    _ = crew.post(gig_on(6, "Twin"), ["Warm-up", "Finale"])
    _ = crew.post(gigs.Details { ..gig_on(6, "Market"), starts: morning }, ["Early set"])
    _ = crew.post(gig_on(8, "Quiet"), [])
    move_clock(each(0h, 168h))
    expect crew.offered() == [
      "Zulu set, Fair, 20",
      "Finale, Twin, 6",
      "Warm-up, Twin, 6",
      "encore, Street bash, 6",
      "Main set, Street bash, 6",
      "Early set, Market, 6",
    ]

    expect crew.ann.send(Server.reuse.offers(crew.wedding)) fails e and e.kind is :forbidden
  })
}

test "only the first 20 are offered, even if that's part of a gig" with scenarios {
  play(() => {
    crew = two_gigs()
    names = ["G", "F", "E", "D", "C", "B", "A"]
    for day in [7, 8, 9] { _ = crew.post(gig_on(day, "Market"), names) }
    offered = crew.offered()
    expect offered.size == 20 and offered[0] == "A, Market, 9" and offered[19] == "F, Market, 7"
  })
}

// ## The copy's name

test "a name that's taken gets the first free number from 2" {
  expect free_name("Main set", ["Encore", "Main set 2"]) == "Main set"
  expect free_name("Main set ", ["MAIN SET"]) == "Main set 2"
  expect free_name("Main set", ["main set", "main set 2", "Main set 4"]) == "Main set 3"
  expect free_name("Set 2", ["Set 2"]) == "Set 2 2"
}

test "a long name is shortened to fit its number, between letters" {
  (fits, long) = ("é".repeat(58), "é".repeat(60))
  expect numbered(fits, 2) == "{fits} 2" and numbered(long, 9) == "{fits} 9"
  expect numbered(long, 10) == "{"é".repeat(57)} 10"
  stem = "a".repeat(57)
  expect numbered("{stem}{each(" bc", "e\u{301}s", "🇿🇦")}", 2) == "{stem} 2"
  expect free_name(long, [long, "{fits} 2"]) == "{fits} 3"
}

test "however often a name is reused, each copy has its own" (name: Title) {
  var taken: List<Title> = [name]
  for _ in 0..11 { taken.push(free_name(name, taken)) }
  expect Set.of(taken.map(it => unicode.name_key(it))).size == 12
}

// ## The copy

pub fn TwoGigs.reusing(self) -> calls.ExportCall<Copied> {
  Server.reuse.copy_list(@wedding, @bash, @main_set)
}

fn TwoGigs.reuse(self) -> List<(Text, Fate)> {
  @leader.send(@reusing()).outcomes.map(it => (it.title, it.fate))
}

test "a copy has the original's name, order and dancers" with scenarios {
  play(() => {
    crew = two_gigs()
    original = lists_at(crew.leader, crew.bash)
    expect crew.reuse() == [("Solo", :same_cast), ("Duet", :same_cast)]
    expect casts_at(crew.leader, crew.wedding) == ["Main set: Solo Bo, Duet Cy Ann"]
    expect lists_at(crew.leader, crew.bash) == original
  })
}

test "a part whose dancer can't take it here goes to someone else" with scenarios {
  play(() => {
    crew = two_gigs()
    move_clock(168h)
    match each("out", "removed", "forgot") {
      "out" => say(crew.cy, crew.wedding, :no)
      "removed" => crew.leader.send(Server.people.set_disabled(id_of(crew.cy), true))
      else => {
        var details = crew.leader.send(Server.routines.to_edit(crew.duet)).details
        details.parts[0].known_by = [id_of(crew.bo)]
        rewrite(crew.leader, crew.duet, details)
      }
    }

    expect crew.reuse() == [("Solo", :same_cast), ("Duet", :other_cast)]
    expect casts_at(crew.leader, crew.wedding) == ["Main set: Solo Bo, Duet Bo Ann"]
    expect casts_at(crew.leader, crew.bash) == ["Main set: Solo Bo, Duet Cy Ann"]
  })
}

test "a broken list is whole at a gig where it can be danced" with scenarios {
  play(() => {
    crew = two_gigs()
    say(crew.ann, crew.bash, :no)
    expect crew.reuse() == [("Solo", :same_cast), ("Duet", :other_cast)]
    expect casts_at(crew.leader, crew.wedding) == ["Main set: Solo Bo, Duet Cy Ann"]
    expect casts_at(crew.leader, crew.bash) == ["Main set: Solo Bo, Duet Cy gap"]
  })
}

test "dancers follow their parts, if those have been reordered since" with scenarios {
  play(() => {
    crew = two_gigs()
    move_clock(168h)
    var details = crew.leader.send(Server.routines.to_edit(crew.duet)).details
    details.parts = details.parts.reversed()
    rewrite(crew.leader, crew.duet, details)
    expect crew.reuse() == [("Solo", :same_cast), ("Duet", :same_cast)]
    expect casts_at(crew.leader, crew.wedding) == ["Main set: Solo Bo, Duet Ann Cy"]
  })
}

test "a routine that can't be danced here is left out, even if a list here has it" with scenarios {
  play(() => {
    crew = two_gigs()
    if each(false, true) {
      _ = save_list(crew.leader, crew.wedding, "Encore", [crew.duet])
    }

    say(crew.ann, crew.wedding, :no)
    expect crew.reuse() == [("Solo", :same_cast), ("Duet", :unplayable)]
    expect casts_at(crew.leader, crew.wedding).last() == "Main set: Solo Bo"

    say(crew.bo, crew.wedding, :no)
    before = lists_at(crew.leader, crew.wedding)
    expect crew.reuse() fails e and e.message.starts_with("No routine in Main set can be cast")
    expect lists_at(crew.leader, crew.wedding) == before
  })
}

test "a routine that has been deleted is left out" with scenarios {
  play(() => {
    crew = two_gigs()
    solos = save_list(crew.leader, crew.bash, "Solos", [crew.solo])
    move_clock(168h)
    delete_routine(crew.leader, crew.solo)
    expect crew.reuse() == [("Solo", :deleted), ("Duet", :same_cast)]
    expect crew.leader.send(Server.reuse.copy_list(crew.wedding, crew.bash, solos)) fails e
      and e.message == "Every routine in Solos has been deleted."
    expect casts_at(crew.leader, crew.wedding) == ["Main set: Duet Cy Ann"]
  })
}

test "a list isn't reused by a dancer, at its own gig or at one that's over" with scenarios {
  play(() => {
    crew = two_gigs()
    expect crew.ann.send(crew.reusing()) fails e and e.kind is :forbidden
    expect crew.leader.send(Server.reuse.copy_list(crew.bash, crew.bash, crew.main_set)) fails e
      and e.message == "Choose a set list from another gig."
    move_clock(336h)
    expect signed_in("leader").send(crew.reusing()) fails e and e.message == "That gig is over."
    expect lists_at(crew.leader, crew.wedding).is_empty()
      and lists_at(crew.leader, crew.bash).size == 1
  })
}

test "two leaders can reuse a list at once, as a dancer pulls out" with scenarios {
  play(() => {
    crew = two_gigs()
    leaders = [copy crew.leader, invited("Di", :leader).0]
    asked = crew.cy.send(Server.replies.my_question(crew.wedding))
    simulate(only: [], () => {
      sent = tasks.map_index(3, i => if i < 2 {
        leaders[i].post_call(crew.reusing())
      } else {
        crew.cy.post_call(Server.replies.send(Seen.of(asked), :no))
      })

      expect sent.all(it => it.status() == 200)
      expect casts_at(crew.leader, crew.wedding).sorted()
        == ["Main set 2: Solo Bo, Duet Bo Ann", "Main set: Solo Bo, Duet Bo Ann"]
    })
  })
}

test "a copy and its casts are saved together, even if the server crashes" with scenarios {
  play(() => {
    crew = two_gigs()
    _ = simulate(() => crew.leader.post_call(crew.reusing()))
    casts = casts_at(crew.leader, crew.wedding)
    expect casts.is_empty() or casts == ["Main set: Solo Bo, Duet Cy Ann"]
  })
}
