#!/usr/bin/env python3
"""Runs the built server on the largest city, with six periods and shifts for every courier."""
import random

from cities import COURIERS, NEIGHBORHOODS, PEOPLE, PERIODS, SHARES, line_up, split
from service import Server, call, timed


def fill_city():
    rng = random.Random(1)
    call("PUT", "/periods", {"shares": SHARES})
    for name in NEIGHBORHOODS:
        form = {"orders_per_member": rng.randint(50, 300) / 100}
        if rng.random() < 0.5:
            form["shares"] = dict(zip(PERIODS, split(rng, 100, len(PERIODS))))
        call("PUT", f"/neighborhoods/{name}", form)

    # Each courier has part of a stretch of one long road, six shifts and some free hours.
    for number in range(COURIERS):
        first = rng.randint(0, len(NEIGHBORHOODS) - 30)
        hours = rng.randint(5, 40)
        shifts = [part / 100 for part in split(rng, 100 * hours, len(PERIODS) + 1)]
        offer = {
            "hours": hours,
            "orders_per_hour": 2.25,
            "neighborhoods": rng.sample(NEIGHBORHOODS[first : first + 30], 25),
            "shifts": dict(zip(PERIODS, shifts)),
        }
        call("PUT", f"/couriers/c{number}", offer)

    line_up((f"{number:064}", rng.choice(NEIGHBORHOODS)) for number in range(PEOPLE))


def advise(query):
    assert len(timed("GET", f"/hiring?{query}")["placements"]) == len(NEIGHBORHOODS)


def launch():
    assert len(timed("GET", "/couriers")["couriers"]) == COURIERS
    for percent, period in [(6, "dinner"), (100, "")]:
        call("PATCH", "/policy", {"acceptance_percent": percent})
        advise(f"hours=168&orders_per_hour=10&period={period}")

    while timed("POST", "/waves")["invited"] > 0:
        pass
    report = timed("GET", "/capacity")
    assert report["unmatched_orders"] == 0 and report["expected_orders"] > 0
    assert all(len(shown["periods"]) == len(PERIODS) for shown in report["neighborhoods"])


def take_back_a_decline():
    person = call("GET", "/invitations?limit=1")["invitations"][0]["person"]
    invited = call("GET", f"/people/{person}")
    assert timed("POST", f"/people/{person}/withdraw")["status"] == "withdrawn"
    assert timed("POST", f"/people/{person}/restore") == invited


def move_orders_to_the_night():
    call("PUT", "/periods", {"shares": dict.fromkeys(PERIODS, 0) | {"night": 100}})
    assert timed("GET", "/capacity")["unmatched_orders"] > 0
    timed("POST", "/waves")
    advice = timed("GET", "/hiring?period=night")
    assert max(placement["covers_unmatched_orders"] for placement in advice["placements"]) == 40


with Server():
    fill_city()
    launch()
    take_back_a_decline()
    move_orders_to_the_night()
