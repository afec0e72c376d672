#!/usr/bin/env python3
"""Asks for hiring advice where a recruit's time has to pass along a whole road of couriers."""
from service import call, start, timed

STOPS = [f"n{number}" for number in range(200)]
MEMBERS = 8  # at each stop but the first, who use up one courier's 80 orders
WAITING = 200_000


def join(people):
    for first in range(0, len(people), 2_000):
        batch = [{"id": id, "neighborhood": stop} for id, stop in people[first : first + 2_000]]
        call("POST", "/imports", {"people": batch})


def fill_road():
    call("PUT", f"/neighborhoods/{STOPS[0]}", {"orders_per_member": 0.1})
    for previous, stop in zip(STOPS, STOPS[1:]):
        call("PUT", f"/neighborhoods/{stop}", {"orders_per_member": 10})
        offer = {"hours": 40, "orders_per_hour": 2, "neighborhoods": [previous, stop]}
        call("PUT", f"/couriers/{stop}", offer)

    members = [(f"{stop}-{number}", stop) for stop in STOPS[1:] for number in range(MEMBERS)]
    join(members)
    call("POST", "/waves")
    for id, _ in members:
        call("POST", f"/people/{id}/accept")
    join([(f"p{number}", STOPS[0]) for number in range(WAITING)])


server = start()
try:
    fill_road()
    call("PATCH", "/policy", {"acceptance_percent": 1})

    # Wherever the recruit works, their 80 orders reach the first stop, at 0.001 an invitation.
    placements = timed("GET", "/hiring?hours=40&orders_per_hour=2")["placements"]
    assert [placement["admits"] for placement in placements] == [80_000] * len(STOPS)
finally:
    server.kill()
