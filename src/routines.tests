import server/scenarios { TestClient }
import ./account { joined, signed_in }
import ./casting { parts_known_by }
import ./main { play }
import ./people
import ./people { id_of, invited }

// Each of `parts` lists the ids of the dancers who know one part.
pub fn routine(title: Str, seconds: Int, parts: [Str]) -> Details {
  Details { title, minutes: seconds / 60, seconds: seconds % 60, parts: parts_known_by(parts) }
}

pub fn rewrite(leader: TestClient, id: Str, details: Details) {
  saved = leader.send(Server.routines.to_edit(id)).details
  _ = leader.send(Server.routines.update(id, Edit.of(saved, details)))
}

test "a leader records, edits and deletes routines, and a dancer only reads them" with scenarios {
  play(() => {
    (leader, (ann, ann_id)) = (signed_in("leader"), invited("ann"))
    kofifi = routine("Kofifi", 225, [ann_id])
    id = leader.send(Server.routines.add(kofifi))
    shown = ShownRoutine { id, details: kofifi }
    expect ann.send(Server.routines.list()) == [shown]

    longer = routine("Kofifi", 300, [ann_id])
    expect ann.send(Server.routines.add(longer)) fails e and e.kind is :forbidden
    expect ann.send(Server.routines.update(id, Edit.of(kofifi, longer))) fails e
      and e.kind is :forbidden
    expect ann.send(Server.routines.delete(Seen.of(shown))) fails e and e.kind is :forbidden

    rewrite(leader, id, longer)
    expect leader.send(Server.routines.delete(Seen.of(shown))) fails e
      and e.code == "changed_elsewhere"
    leader.send(Server.routines.delete(Seen.of(ShownRoutine { id, details: longer })))
    expect ann.send(Server.routines.list()).is_empty()
  })
}

test "a routine that makes no sense is refused, with the reason" with scenarios {
  play(() => {
    (leader, (_, ann), newcomer) = (signed_in("leader"), invited("ann"), id_of(joined("bo")))
    _ = leader.send(Server.routines.add(routine("Kofifi", 200, [ann])))
    var twins = routine("Twins", 200, [ann, ann])
    twins.parts[1].name = "part 1"

    mistakes = [
      (routine("kofifi", 200, [ann]), "Another routine already has that name."),
      (routine("Blink", 0, [ann]), "Say how long the routine is."),
      (twins, "Give each part a name of its own."),
      (routine("Echo", 200, ["{ann} {ann}"]), "Someone is listed twice for Part 1."),
      (routine("Guest", 200, [newcomer]), "Someone who's listed for Part 1 isn't in the crew."),
    ]
    for (details, reason) in mistakes {
      expect leader.send(Server.routines.add(details)) fails e and e.message == reason
    }
  })
}

test "someone who leaves is off their parts until they're brought back" with scenarios {
  play(() => {
    (leader, (_, ann)) = (signed_in("leader"), invited("ann"))
    id = leader.send(Server.routines.add(routine("Kofifi", 200, [ann])))
    leader.send(Server.people.set_disabled(ann, true))
    expect leader.send(Server.routines.to_edit(id)).details.parts[0].known_by.is_empty()
    leader.send(Server.people.set_disabled(ann, false))
    expect leader.send(Server.routines.to_edit(id)).details.parts[0].known_by == [ann]
  })
}
