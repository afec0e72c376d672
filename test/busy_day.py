#!/usr/bin/env python3
"""The app acts for every customer, so on a launch day it's one caller with a great many writes."""
from concurrent.futures import ThreadPoolExecutor

from service import AppConnection, Server, call

JOINERS = 104_000  # more than the store lets one caller have keys for, unless it's told otherwise
CONNECTIONS = 16


def join(connection, person):
    return connection.post("/people", {"id": person, "neighborhood": "docks"}, key=f"join-{person}")


def join_share(first):
    connection = AppConnection()
    return {join(connection, f"p{number}") for number in range(first, JOINERS, CONNECTIONS)}


with Server():
    call("PUT", "/neighborhoods/docks", {"orders_per_member": 1})
    call("PUT", "/couriers/cy", {"hours": 1, "orders_per_hour": 1, "neighborhoods": ["docks"]})
    assert join(AppConnection(), "ann") == 201
    assert call("POST", "/waves")["invited"] == 1

    with ThreadPoolExecutor(CONNECTIONS) as pool:
        statuses = set().union(*pool.map(join_share, range(CONNECTIONS)))
    accepted = AppConnection().post("/people/ann/accept", key="accept-ann")
    assert (statuses, accepted) == ({201}, 200), f"joins got {statuses}, and Ann got {accepted}"

    # The day's first key still stands, or this would be refused as a second place in line.
    assert join(AppConnection(), "ann") == 201
    assert call("GET", "/capacity")["neighborhoods"][0]["waiting"] == JOINERS
