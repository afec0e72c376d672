#!/usr/bin/env python3
"""Runs the built server on the largest city that its quotas allow, and kills it once."""
import random
import urllib.error

from cities import COURIERS, NEIGHBORHOODS, PEOPLE, line_up
from service import Server, call, timed


def is_over_quota(method, path, body):
    try:
        call(method, path, body)
    except urllib.error.HTTPError as refusal:
        return refusal.code == 409
    return False


def fill_city():
    rng = random.Random(1)
    for name in NEIGHBORHOODS:
        call("PUT", f"/neighborhoods/{name}", {"orders_per_member": rng.randint(50, 300) / 100})

    # Each courier covers a stretch of one long road, so relief has to pass along long chains.
    for number in range(COURIERS):
        first = rng.randint(0, len(NEIGHBORHOODS) - 25)
        reach = NEIGHBORHOODS[first : first + 25]
        offer = {"hours": rng.randint(5, 40), "orders_per_hour": 2.25, "neighborhoods": reach}
        call("PUT", f"/couriers/c{number}", offer)
    assert is_over_quota("PUT", "/couriers/one-more", offer)

    line_up((f"{number:064}", rng.choice(NEIGHBORHOODS)) for number in range(PEOPLE))
    assert is_over_quota("POST", "/people", {"id": "one-more", "neighborhood": "n0"})


def launch():
    assert len(timed("GET", "/couriers")["couriers"]) == COURIERS

    # The less that an invitation counts for, the more of them the advice has to try.
    for percent in [1, 6, 100]:
        call("PATCH", "/policy", {"acceptance_percent": percent})
        advice = timed("GET", "/hiring?hours=168&orders_per_hour=10")
        assert len(advice["placements"]) == len(NEIGHBORHOODS)

    while timed("POST", "/waves")["invited"] > 0:
        pass
    report = timed("GET", "/capacity")
    assert report["unmatched_orders"] == 0
    assert 0 <= report["offered_orders"] - report["expected_orders"] < 3


def read_every_invitation():
    people, last_seen = [], ""
    while page := call("GET", f"/invitations?after={last_seen}&limit=1000")["invitations"]:
        people += [invitation["person"] for invitation in page]
        last_seen = page[-1]["id"]
    invited = sum(shown["invited"] for shown in call("GET", "/capacity")["neighborhoods"])
    assert len(people) == len(set(people)) == invited
    assert timed("GET", f"/invitations?after={last_seen}")["invitations"] == []


def lose_couriers():
    for number in range(0, COURIERS, 20):
        call("DELETE", f"/couriers/c{number}")
    assert timed("POST", "/waves")["invited"] == 0
    assert timed("GET", "/hiring")["placements"][0]["covers_unmatched_orders"] == 40


with Server() as server:
    fill_city()
    launch()
    read_every_invitation()
    member = timed("GET", "/invitations?limit=1000")["invitations"][0]["person"]
    call("POST", f"/people/{member}/accept")
    assert timed("POST", f"/people/{PEOPLE - 1:064}/withdraw")["status"] == "withdrawn"
    lose_couriers()

    saved = timed("GET", "/capacity")
    server.crash_and_restart()
    assert call("GET", "/capacity") == saved
    assert call("GET", f"/people/{member}")["status"] == "member"
    server.process.terminate()
    assert server.process.wait(60) == 0
