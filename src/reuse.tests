import server/scenarios { TestClient, move_clock }
import ./account { signed_in }
import ./call_sheets
import ./gigs
import ./gigs { call_gig_off, gig_on }
import ./main { play }
import ./people { invited }
import ./replies { say }
import ./routines
import ./routines { Part }
import ./set_lists
import ./set_lists { Plan }
import ./swaps

// The gigs, the routines and `main_set` are ids.
pub data TwoGigs {
  leader: TestClient,
  ann: TestClient,
  bo: TestClient,
  cy: TestClient,
  bash: Text,
  wedding: Text,
  solo: Text,
  duet: Text,
  main_set: Text,
}

// Ann, Bo and Cy are in for both gigs. The bash's main set is Solo and then Duet, with Bo in Lead,
// Cy in Front and Ann in Back, and they've confirmed that. Bo knows Front too.
pub fn two_gigs() -> TwoGigs {
  leader = signed_in("leader")
  ((ann, a), (bo, b), (cy, c)) = (invited("Ann"), invited("Bo"), invited("Cy"))
  lead = Part { id: 0, name: "Lead", known_by: [b] }
  front = Part { id: 0, name: "Front", known_by: [b, c] }
  back = Part { id: 1, name: "Back", known_by: [a] }
  solo = leader.send(Server.routines.add(routines.Details {
    title: "Solo",
    minutes: 1,
    seconds: 5,
    parts: [lead],
  }))

  duet = leader.send(Server.routines.add(routines.Details {
    title: "Duet",
    minutes: 2,
    seconds: 10,
    parts: [front, back],
  }))

  bash = leader.send(Server.gigs.post(gig_on(6)))
  wedding = leader.send(Server.gigs.post(gig_on(13, "Wedding")))
  dancers = [copy ann, copy bo, copy cy]
  for dancer in dancers {
    say(dancer, bash, :yes)
    say(dancer, wedding, :yes)
  }

  main_set = leader.send(Server.set_lists.add(bash, Plan { routine_ids: [solo, duet] }))
  leader.send(Server.swaps.make(bash, duet, 0, c))
  for dancer in dancers {
    call = dancer.send(Server.call_sheets.mine(bash))?.call else never
    dancer.send(Server.call_sheets.confirm(bash, call))
  }

  TwoGigs { leader, ann, bo, cy, bash, wedding, solo, duet, main_set }
}

pub fn TwoGigs.save(self, gig_id: Str, name: Str, routine_ids: List<Text>) -> Text {
  @leader.send(Server.set_lists.add(gig_id, Plan { name, routine_ids }))
}

// Posts a gig that Bo is in for, with a list of just his solo under each name.
pub fn TwoGigs.post(self, details: gigs.Details, names: [Str]) -> Text {
  id = @leader.send(Server.gigs.post(details))
  say(@bo, id, :yes)
  for name in names { _ = @save(id, name, [@solo]) }
  id
}

// ## The offer

fn TwoGigs.offered(self) -> List<Text> {
  @leader.send(Server.reuse.offers(@wedding)).map(it => "{it.name}, {it.gig}, {it.day.day}")
}

test "the other gigs' lists are offered, by the latest gig and then by name" with scenarios {
  play(() => {
    crew = two_gigs()
    _ = crew.save(crew.wedding, "Own set", [crew.solo])
    _ = crew.save(crew.bash, "encore", [crew.solo])
    call_gig_off(crew.leader, crew.post(gig_on(20, "Fair"), ["Zulu set"]))
    morning = time.TimeOfDay.of(9, 0, 0) else never
    _ = crew.post(gig_on(6, "Twin"), ["Warm-up", "Finale"])
    _ = crew.post(gigs.Details { ..gig_on(6, "Market"), starts: morning }, ["Early set"])
    _ = crew.post(gig_on(8, "Quiet"), [])
    move_clock(each(0h, 168h))
    expect crew.offered() == [
      "Zulu set, Fair, 20",
      "Finale, Twin, 6",
      "Warm-up, Twin, 6",
      "encore, Street bash, 6",
      "Main set, Street bash, 6",
      "Early set, Market, 6",
    ]

    expect crew.ann.send(Server.reuse.offers(crew.wedding)) fails e and e.kind is :forbidden
  })
}

test "only the first 20 are offered, even if that's part of a gig" with scenarios {
  play(() => {
    crew = two_gigs()
    names = ["G", "F", "E", "D", "C", "B", "A"]
    for day in [7, 8, 9] { _ = crew.post(gig_on(day, "Market"), names) }
    offered = crew.offered()
    expect offered.size == 20 and offered[0] == "A, Market, 9" and offered[19] == "F, Market, 7"
  })
}
