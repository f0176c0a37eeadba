#!/usr/bin/env python3
"""Runs the built server with a far larger crew than is likely, and routines of the most parts.

Every screen has to answer in good time, and a withdrawal has to mark the set list.
"""
import json
import os
import random
import re
import subprocess
import time
import urllib.request

DANCERS, ROUTINES, PARTS = 60, 60, 24
PASSWORD = "a-password"
SLOWEST_SECONDS = 10


class Client:
    def __init__(self):
        self.opener = urllib.request.build_opener(
            urllib.request.HTTPCookieProcessor(), urllib.request.ProxyHandler({}))

    def call(self, export, **arguments):
        request = urllib.request.Request(
            f"{os.environ['URL']}/_calls/{export}",
            json.dumps(arguments).encode(),
            {"content-type": "application/json", "origin": os.environ["URL"]})
        with self.opener.open(request, timeout=30) as reply:
            return json.load(reply)

    def timed(self, export, **arguments):
        began = time.monotonic()
        result = self.call(export, **arguments)
        seconds = time.monotonic() - began
        print(f"{export}: {seconds:.3f} s")
        assert seconds < SLOWEST_SECONDS
        return result

    def answer(self, gig_id, answer):
        self.call("replies/send", seen=self.call("replies/my_question", gig_id=gig_id), answer=answer)


def signed_in(email):
    client = Client()
    client.call("account/sign_in", email=email, password=PASSWORD)
    return client


def logged(pattern, count=1):
    """Waits until the server's log has that many matches, and returns the last."""
    for _ in range(1000):
        with open("server.log") as log:
            found = re.findall(pattern, log.read())
        if len(found) >= count:
            return found[-1]
        time.sleep(0.02)
    raise TimeoutError(pattern)


def recruit(leader):
    """Invites the crew, and signs in just enough of them for a routine."""
    active = []
    for number in range(DANCERS):
        email = f"dancer{number}@example.com"
        leader.call("people/invite", name=f"Dancer {number:02}", email=email, role="dancer")
        if number < PARTS:
            code = logged(r"/reset#([\w.-]+)", number + 1)
            Client().call("reset/set_password", code=code, password=PASSWORD)
            active.append(signed_in(email))
    return active


def add_routines(leader):
    """Everyone knows every part, which makes a search that fails as long as it can be."""
    ids = [dancer["id"] for dancer in leader.call("crew/list")]
    shuffler = random.Random(1)
    for number in range(ROUTINES):
        parts = [{"id": i, "name": f"Part {i}", "known_by": shuffler.sample(ids, len(ids))}
                 for i in range(PARTS)]
        yield leader.call("routines/add", details={"title": f"No. {number}", "minutes": 1, "parts": parts})


def play():
    leader = signed_in("leader@example.com")
    active = recruit(leader)
    routine_ids = list(add_routines(leader))
    gig_id = leader.call(
        "gigs/post", details={"title": "Bash", "venue": "Orlando", "day": "2999-01-01", "starts": "15:00"})
    for dancer in active[:PARTS // 2]:
        dancer.answer(gig_id, "yes")
    assert leader.timed("outlook/of_gig", gig_id=gig_id)["ready_seconds"] == 0

    for dancer in active[PARTS // 2:]:
        dancer.answer(gig_id, "yes")
    leader.timed("set_lists/add", gig_id=gig_id, plan={"routine_ids": routine_ids})
    active[0].timed("replies/send", seen=active[0].call("replies/my_question", gig_id=gig_id), answer="no")

    assert leader.timed("agenda/coming")["items"][0]["broken_lists"] == ["Main set"]
    assert leader.timed("outlook/of_gig", gig_id=gig_id)["ranking"][0]["extra_seconds"] == ROUTINES * 60
    assert len(leader.timed("crew/standings")) == DANCERS + 1
    assert leader.timed("swaps/candidates", gig_id=gig_id, routine_id=routine_ids[0], part_id=0)


settings = {"SMTP": "log", "ADMIN_EMAIL": "leader@example.com", "ADMIN_PASSWORD": PASSWORD}
with open("server.log", "w") as output:
    server = subprocess.Popen([os.environ["PROGRAM"]], env=os.environ | settings, stdout=output, stderr=output)
try:
    logged(r"ready \d+")
    play()
finally:
    server.terminate()
    server.wait()
