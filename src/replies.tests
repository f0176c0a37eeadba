import tasks
import server/scenarios { TestClient, anonymous, kill, start, wait }
import ./account { joined, signed_in }
import ./gigs
import ./gigs { change_gig, gig_on }
import ./main { play }
import ./people
import ./people { invited }

pub fn say(dancer: TestClient, gig_id: Str, answer: Answer) {
  asked = dancer.send(Server.replies.my_question(gig_id))
  dancer.send(Server.replies.send(Seen.of(asked), answer))
}

fn answers(viewer: TestClient, gig_id: Str) -> Text {
  entries = viewer.send(Server.replies.roll(gig_id))
  entries.map(entry => "{entry.dancer.name} {entry.answer?.name else "silent"}").join(", ")
}

test "dancers who answer at once each change their own reply, and it lasts through a restart"
    with scenarios {
  play(() => {
    leader = signed_in("leader")
    dancers = ["Ann", "Bo", "Di"].map(name => invited(name).0)
    (gig, other_gig) =
      (leader.send(Server.gigs.post(gig_on(6))), leader.send(Server.gigs.post(gig_on(7))))
    _ = tasks.map_index(3, i => say(dancers[i], gig, if i == 1 { :no } else { :yes }))
    kill()
    start([])
    expect answers(leader, gig) == "Ann yes, Bo no, Crew leader silent, Di yes"
    expect answers(leader, other_gig) == "Ann silent, Bo silent, Crew leader silent, Di silent"
  })
}

test "nobody outside the crew can answer, or see who has" with scenarios {
  play(() => {
    leader = signed_in("leader")
    gig = leader.send(Server.gigs.post(gig_on(6)))
    yes = Server.replies.send(Seen.of(leader.send(Server.replies.my_question(gig))), :yes)
    newcomer = joined("mal")
    expect newcomer.send(yes) fails e and e.kind is :forbidden
    expect answers(newcomer, gig) fails e and e.kind is :forbidden
    expect anonymous().send(yes) fails e and e.kind is :signed_out
  })
}

test "a yes is refused if the venue has changed, or the dancer has since said no" with scenarios {
  play(() => {
    (leader, (ann, _)) = (signed_in("leader"), invited("Ann"))
    gig = leader.send(Server.gigs.post(gig_on(6)))
    late_yes = Server.replies.send(Seen.of(ann.send(Server.replies.my_question(gig))), :yes)
    if each(true, false) {
      say(ann, gig, :no)
    } else {
      change_gig(leader, gig, gigs.Details { ..gig_on(6), venue: "Durban" })
    }

    expect ann.send(late_yes) fails e and e.message.contains("answer again")
  })
}

test "a yes that arrives late doesn't undo a newer no" with scenarios {
  play(() => {
    (leader, (ann, _)) = (signed_in("leader"), invited("Ann"))
    gig = leader.send(Server.gigs.post(gig_on(6)))
    say(ann, gig, :no)
    late_yes = Server.replies.send(Seen.of(ann.send(Server.replies.my_question(gig))), :yes)

    // It seems not to have worked, so she tries on another phone, and then thinks better of it.
    say(ann, gig, :yes)
    say(ann, gig, :no)
    expect ann.send(late_yes) fails e and e.message.contains("answer again")
    expect answers(leader, gig) == "Ann no, Crew leader silent"
  })
}

test "a dancer's newest answer stands, whichever earlier screen a late one comes from" (
  given: [Answer; 4],
  late: Answer,
) with scenarios {
  play(() => {
    leader = signed_in("leader")
    gig = leader.send(Server.gigs.post(gig_on(6)))
    var screens = List<Question>()
    for answer in given {
      screens.push(leader.send(Server.replies.my_question(gig)))
      say(leader, gig, answer)
      for shown in screens {
        expect leader.send(Server.replies.send(Seen.of(shown), late)) fails e
          and e.code == "changed_elsewhere"
      }

      expect answers(leader, gig) == "Crew leader {answer.name}"
    }
  })
}

test "a past gig keeps its replies, whoever joins or leaves" with scenarios {
  play(() => {
    (leader, (ann, ann_id)) = (signed_in("leader"), invited("Ann"))
    gig = leader.send(Server.gigs.post(gig_on(1)))
    say(ann, gig, :yes)
    wait(24h)
    _ = invited("Bo")
    leader.send(Server.people.set_disabled(ann_id, true))
    expect answers(leader, gig) == "Ann yes"
  })
}
