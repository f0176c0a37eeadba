// A crew for scenes to start from.
import server/scenarios { TestClient }
import ./gigs
import ./helpers { gig_on, invited, routine, signed_in }
import ./routines

// `gig` and the routines are ids.
pub data SampleCrew {
  leader: TestClient,
  ann: TestClient,
  bo: TestClient,
  cy: TestClient,
  di: TestClient,
  gig: Text,
  duet: Text,
  kofifi: Text,
  solo: Text,
  taxi: Text,
}

// Nobody has answered yet for Saturday's street bash, which has a slot of 10 minutes.
pub fn sample_crew() -> SampleCrew {
  leader = signed_in("leader")
  ((ann, a), (bo, b), (cy, c), (di, d)) =
    (invited("Ann"), invited("Bo"), invited("Cy"), invited("Di"))
  duet = leader.send(Server.routines.add(routine("Duet", 130, ["{a} {b} {c}", a])))     // 2:10
  kofifi = leader.send(Server.routines.add(routine("Kofifi", 225, [a, b, "{b} {c}"])))  // 3:45
  solo = leader.send(Server.routines.add(routine("Solo", 65, [b])))                     // 1:05
  taxi = leader.send(Server.routines.add(routine("Taxi", 320, ["{a} {b}", d])))         // 5:20
  gig = leader.send(Server.gigs.post(gigs.Details { ..gig_on(6), slot_minutes: 10 }))
  SampleCrew { leader, ann, bo, cy, di, gig, duet, kofifi, solo, taxi }
}
