#!/usr/bin/env python3
"""The app acts for every customer, so on a launch day it's one caller with a great many writes."""
import http.client
import json
import os
from concurrent.futures import ThreadPoolExecutor

from service import APP, call, start

JOINERS = 104_000  # more than the store lets one caller have keys for, unless it's told otherwise
CONNECTIONS = 16


def connect():
    return http.client.HTTPConnection("127.0.0.1", int(os.environ["PORT"]), timeout=60)


def post(connection, key, path, body=None):
    headers = {
        "authorization": f"Bearer {APP}",
        "content-type": "application/json",
        "idempotency-key": key,
    }
    connection.request("POST", path, None if body is None else json.dumps(body).encode(), headers)
    reply = connection.getresponse()
    reply.read()
    return reply.status


def join(connection, person):
    return post(connection, f"join-{person}", "/people", {"id": person, "neighborhood": "docks"})


def join_share(first):
    connection = connect()
    return {join(connection, f"p{number}") for number in range(first, JOINERS, CONNECTIONS)}


server = start()
try:
    call("PUT", "/neighborhoods/docks", {"orders_per_member": 1})
    call("PUT", "/couriers/cy", {"hours": 1, "orders_per_hour": 1, "neighborhoods": ["docks"]})
    assert join(connect(), "ann") == 201
    assert call("POST", "/waves")["invited"] == 1

    with ThreadPoolExecutor(CONNECTIONS) as pool:
        statuses = set().union(*pool.map(join_share, range(CONNECTIONS)))
    accepted = post(connect(), "accept-ann", "/people/ann/accept")
    assert (statuses, accepted) == ({201}, 200), f"joins got {statuses}, and Ann got {accepted}"

    # The day's first key still stands, or this would be refused as a second place in line.
    assert join(connect(), "ann") == 201
    assert call("GET", "/capacity")["neighborhoods"][0]["waiting"] == JOINERS
finally:
    server.kill()
