#!/usr/bin/env python3
"""Opens data that was saved before there were calls, where no yes has confirmed anything.

The release before calls wrote data/before_calls.zip. It has the crew from `called_crew` in
src/call_sheets.tests, with its gig in the year 2999.
"""
import json
import os
import pathlib
import urllib.error
import zipfile

from helpers.served import server, signed_in


def brief(difference):
    return difference["gained"]["name"] if "gained" in difference else difference


def play():
    leader, ann, di = (signed_in(f"{name}@example.com") for name in ["leader", "ann", "di"])
    [item] = leader.call("agenda/coming")["items"]
    gig_id = item["gig"]["id"]
    assert (item["unconfirmed_count"], item["broken_lists"], item["ready_seconds"]) == (4, [], 195)

    def unconfirmed():
        rows = leader.call("unconfirmed/of_gig", gig_id=gig_id)
        return [(row["dancer"]["name"], [brief(it) for it in row["differences"]]) for row in rows]

    with_no_was = [{"starts": ["15:00:00", None]}, {"venue": ["Orlando", None]}]
    everyone = [
        ("Bo", with_no_was + ["Lead", "Front"]),
        ("Ann", with_no_was + ["Back"]),
        ("Cy", with_no_was),
        ("Di", with_no_was),
    ]
    assert unconfirmed() == everyone
    di.answer(gig_id, "yes")
    assert unconfirmed() == everyone
    di.call("call_sheets/confirm", gig_id=gig_id, shown=di.call("call_sheets/mine", gig_id=gig_id)["call"])
    assert unconfirmed() == everyone[:3]

    shown = ann.call("call_sheets/mine", gig_id=gig_id)["call"]
    leader.call("gigs/call_off", seen=item["gig"])
    assert leader.call("unconfirmed/of_gig", gig_id=gig_id) is None
    assert ann.call("call_sheets/mine", gig_id=gig_id) is None
    for person in [leader, ann]:
        [item] = person.call("agenda/coming")["items"]
        assert (item["has_call_to_check"], item["unconfirmed_count"]) == (False, 0)
    try:
        ann.call("call_sheets/confirm", gig_id=gig_id, shown=shown)
    except urllib.error.HTTPError as refusal:
        assert "called off" in json.load(refusal)["message"]
    else:
        raise AssertionError("a gig that's called off took a confirmation")


os.umask(0o077)
zipfile.ZipFile(pathlib.Path(__file__).parent / "data" / "before_calls.zip").extractall("data")
with server():
    play()
