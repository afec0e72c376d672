#!/usr/bin/env python3
"""Asks for hiring advice where a recruit's time has to pass along a whole road of couriers."""
from cities import NEIGHBORHOODS as STOPS, line_up
from service import Server, call, timed

MEMBERS = 8  # at each stop but the first, who use up one courier's 80 orders
WAITING = 200_000


def fill_road():
    call("PUT", f"/neighborhoods/{STOPS[0]}", {"orders_per_member": 0.1})
    for previous, stop in zip(STOPS, STOPS[1:]):
        call("PUT", f"/neighborhoods/{stop}", {"orders_per_member": 10})
        offer = {"hours": 40, "orders_per_hour": 2, "neighborhoods": [previous, stop]}
        call("PUT", f"/couriers/{stop}", offer)

    members = [(f"{stop}-{number}", stop) for stop in STOPS[1:] for number in range(MEMBERS)]
    line_up(members)
    call("POST", "/waves")
    for id, _ in members:
        call("POST", f"/people/{id}/accept")
    line_up((f"p{number}", STOPS[0]) for number in range(WAITING))


with Server():
    fill_road()
    call("PATCH", "/policy", {"acceptance_percent": 1})

    # Wherever the recruit works, their 80 orders reach the first stop, at 0.001 an invitation.
    placements = timed("GET", "/hiring?hours=40&orders_per_hour=2")["placements"]
    assert [placement["admits"] for placement in placements] == [80_000] * len(STOPS)
