#!/usr/bin/env python3
"""Runs the built server with a far larger crew than is likely, and routines of the most parts.

Every screen has to answer in good time, and a withdrawal has to mark the set list.
"""
import random

from helpers.served import PASSWORD, Client, logged, server, signed_in

DANCERS, ROUTINES, PARTS = 60, 60, 24


def recruit(leader):
    """Invites the crew, and signs in just enough of them for a routine."""
    active = []
    for number in range(DANCERS):
        email = f"dancer{number}@example.com"
        leader.call("people/invite", name=f"Dancer {number:02}", email=email, role="dancer")
        if number < PARTS:
            code = logged(r"/reset#([\w.-]+)", number + 1)
            Client().call("reset/set_password", code=code, password=PASSWORD)
            active.append(signed_in(email))
    return active


def add_routines(leader):
    """Everyone knows every part, which makes a search that fails as long as it can be."""
    ids = [dancer["id"] for dancer in leader.call("crew/list")]
    shuffler = random.Random(1)
    for number in range(ROUTINES):
        parts = [{"id": i, "name": f"Part {i}", "known_by": shuffler.sample(ids, len(ids))}
                 for i in range(PARTS)]
        yield leader.call("routines/add", details={"title": f"No. {number}", "minutes": 1, "parts": parts})


def reuse(leader, active):
    """Copies the set list to a gig that the same dancers are in for."""
    gig_id = leader.call(
        "gigs/post", details={"title": "Wedding", "venue": "Dube", "day": "2999-01-08", "starts": "15:00"})
    for dancer in active:
        dancer.answer(gig_id, "yes")
    [offer] = leader.timed("reuse/offers", gig_id=gig_id)
    copied = leader.timed("reuse/copy_list", gig_id=gig_id, from_gig_id=offer["gig_id"], id=offer["id"])
    assert [outcome["fate"] for outcome in copied["outcomes"]] == ["same_cast"] * ROUTINES


def play():
    leader = signed_in("leader@example.com")
    active = recruit(leader)
    routine_ids = list(add_routines(leader))
    gig_id = leader.call(
        "gigs/post", details={"title": "Bash", "venue": "Orlando", "day": "2999-01-01", "starts": "15:00"})
    for dancer in active[:PARTS // 2]:
        dancer.answer(gig_id, "yes")
    assert leader.timed("outlook/of_gig", gig_id=gig_id)["ready_seconds"] == 0

    for dancer in active[PARTS // 2:]:
        dancer.answer(gig_id, "yes")
    leader.timed("set_lists/add", gig_id=gig_id, plan={"routine_ids": routine_ids})
    assert len(leader.timed("unconfirmed/of_gig", gig_id=gig_id)) == PARTS
    call = active[1].timed("call_sheets/mine", gig_id=gig_id)["call"]
    assert len(call["parts"]) == ROUTINES
    active[1].timed("call_sheets/confirm", gig_id=gig_id, shown=call)
    assert leader.timed("agenda/coming")["items"][0]["unconfirmed_count"] == PARTS - 1
    reuse(leader, active)

    active[0].timed("replies/send", seen=active[0].call("replies/my_question", gig_id=gig_id), answer="no")

    assert leader.timed("agenda/coming")["items"][0]["broken_lists"] == ["Main set"]
    assert leader.timed("outlook/of_gig", gig_id=gig_id)["ranking"][0]["extra_seconds"] == ROUTINES * 60
    assert len(leader.timed("crew/standings")) == DANCERS + 1
    assert leader.timed("swaps/candidates", gig_id=gig_id, routine_id=routine_ids[0], part_id=0)


with server():
    play()
