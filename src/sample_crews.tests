// The two crews that scenes start from, each at a few stages. Use the small one, unless a scene
// needs silent dancers to rank, or routines that compete for dancers. helpers.tests acts on either.
import calls
import server/scenarios { TestClient }
import ./gigs
import ./helpers { confirming, gig_on, id_of, invited, routine, save_list, say, signed_in }
import ./reuse
import ./routines
import ./routines { Details, Part }
import ./swaps

// ## The small crew

// `gig`, the routines and `main_set` are ids.
pub data SmallCrew {
  leader: TestClient,
  ann: TestClient,
  bo: TestClient,
  cy: TestClient,
  gig: Text,
  solo: Text,
  duet: Text,
  main_set: Text,
}

pub fn in_orlando() -> gigs.Details { gigs.Details { ..gig_on(6), venue: "Orlando" } }

// Ann, Bo and Cy are in for Saturday's street bash, whose main set is Solo and then Duet. Bo has
// Lead and Front, and Ann has Back. Cy knows Front too. Nobody has pressed "Got it".
pub fn small_crew() -> SmallCrew {
  leader = signed_in("leader")
  ((ann, a), (bo, b), (cy, c)) = (invited("Ann"), invited("Bo"), invited("Cy"))
  lead = Part { id: 0, name: "Lead", known_by: [b] }
  front = Part { id: 0, name: "Front", known_by: [b, c] }
  back = Part { id: 1, name: "Back", known_by: [a] }
  solo_details = Details { title: "Solo", minutes: 1, seconds: 5, parts: [lead] }
  duet_details = Details { title: "Duet", minutes: 2, seconds: 10, parts: [front, back] }
  solo = leader.send(Server.routines.add(solo_details))
  duet = leader.send(Server.routines.add(duet_details))

  gig = leader.send(Server.gigs.post(in_orlando()))
  for dancer in [copy ann, copy bo] { say(dancer, gig, :yes) }
  main_set = save_list(leader, gig, "Main set", [solo, duet])
  say(cy, gig, :yes)
  SmallCrew { leader, ann, bo, cy, gig, solo, duet, main_set }
}

// The small crew, with Di in too. She knows no parts, and is `signed_in("Di")`.
pub fn called_crew() -> SmallCrew {
  crew = small_crew()
  say(invited("Di").0, crew.gig, :yes)
  crew
}

// The same, once Ann and Bo have confirmed their parts.
pub fn confirmed_crew() -> SmallCrew {
  crew = called_crew()
  for dancer in [copy crew.ann, copy crew.bo] { dancer.send(confirming(dancer, crew.gig)) }
  crew
}

// The small crew, and the id of a wedding that all three are in for a week later. At the bash, the
// leader has given Front to Cy, and everyone has confirmed.
pub fn two_gigs() -> (SmallCrew, Text) {
  crew = small_crew()
  wedding = crew.leader.send(Server.gigs.post(gig_on(13, "Wedding")))
  crew.leader.send(Server.swaps.make(crew.gig, crew.duet, 0, id_of(crew.cy)))
  for dancer in [copy crew.ann, copy crew.bo, copy crew.cy] {
    say(dancer, wedding, :yes)
    dancer.send(confirming(dancer, crew.gig))
  }

  (crew, wedding)
}

// Posts a gig that Bo is in for, with a list of just his solo under each name.
pub fn SmallCrew.post_solo_gig(self, details: gigs.Details, names: [Str]) -> Text {
  id = @leader.send(Server.gigs.post(details))
  say(@bo, id, :yes)
  for name in names { _ = save_list(@leader, id, name, [@solo]) }
  id
}

// The call that copies the bash's main set to another gig.
pub fn SmallCrew.reusing_at(self, gig_id: Str) -> calls.ExportCall<reuse.Copied> {
  Server.reuse.copy_list(gig_id, @gig, @main_set)
}

// ## The sample crew, which has four dancers and four routines

// `gig` and the routines are ids.
pub data SampleCrew {
  leader: TestClient,
  ann: TestClient,
  bo: TestClient,
  cy: TestClient,
  di: TestClient,
  gig: Text,
  duet: Text,
  kofifi: Text,
  solo: Text,
  taxi: Text,
}

// Nobody has answered yet for Saturday's street bash, which has a slot of 10 minutes.
pub fn sample_crew() -> SampleCrew {
  leader = signed_in("leader")
  ((ann, a), (bo, b), (cy, c), (di, d)) =
    (invited("Ann"), invited("Bo"), invited("Cy"), invited("Di"))
  duet = leader.send(Server.routines.add(routine("Duet", 130, ["{a} {b} {c}", a])))     // 2:10
  kofifi = leader.send(Server.routines.add(routine("Kofifi", 225, [a, b, "{b} {c}"])))  // 3:45
  solo = leader.send(Server.routines.add(routine("Solo", 65, [b])))                     // 1:05
  taxi = leader.send(Server.routines.add(routine("Taxi", 320, ["{a} {b}", d])))         // 5:20
  gig = leader.send(Server.gigs.post(gigs.Details { ..gig_on(6), slot_minutes: 10 }))
  SampleCrew { leader, ann, bo, cy, di, gig, duet, kofifi, solo, taxi }
}

// The same, once Ann and Bo are in. The main set is Solo and Duet, and the encore is Solo.
pub fn booked_crew() -> SampleCrew {
  crew = sample_crew()
  say(crew.ann, crew.gig, :yes)
  say(crew.bo, crew.gig, :yes)
  _ = save_list(crew.leader, crew.gig, "Main set", [crew.solo, crew.duet])
  _ = save_list(crew.leader, crew.gig, "Encore", [crew.solo])
  crew
}
