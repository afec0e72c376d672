#!/usr/bin/env python3
"""Runs the largest launch to its end, and checks the memory that README.md says it needs.

With --keys, each acceptance has an idempotency key. This reads /proc, so it needs Linux."""
import os
import sys
from concurrent.futures import ProcessPoolExecutor

from alone import new_data_and_port
from cities import COURIERS, PEOPLE, SHARES, line_up
from service import AppConnection, Server, call

HAS_KEYS = "--keys" in sys.argv
MOST_MB = 1_100 if HAS_KEYS else 750
NEIGHBORHOODS = [f"{number:n>64}" for number in range(200)]
CONNECTIONS = 32


def person(number):
    return f"{number * 2_654_435_761 % 2**32:064}"  # so that ids aren't in the order of joining


def fill_city():
    call("PUT", "/periods", {"shares": SHARES})
    for name in NEIGHBORHOODS:
        call("PUT", f"/neighborhoods/{name}", {"orders_per_member": 1})
    for number in range(COURIERS):
        offer = {
            "hours": 168,
            "orders_per_hour": 10,
            "neighborhoods": [NEIGHBORHOODS[(number + step) % 200] for step in range(25)],
            "shifts": dict.fromkeys(SHARES, 20),
        }
        call("PUT", f"/couriers/{number:c>64}", offer)
    line_up((person(number), NEIGHBORHOODS[number % 200]) for number in range(PEOPLE))


def post_share(action, body, numbers):
    connection = AppConnection()
    for number in numbers:
        key = f"{number:036}" if HAS_KEYS and action == "accept" else None
        assert connection.post(f"/people/{person(number)}/{action}", body, key) == 200


def post_for_the_rest(action, body=None):
    shares = [range(first, PEOPLE, CONNECTIONS) for first in range(1, CONNECTIONS + 1)]
    with ProcessPoolExecutor(CONNECTIONS) as pool:
        list(pool.map(post_share, [action] * CONNECTIONS, [body] * CONNECTIONS, shares))


def check_peak(server, stage):
    with open(f"/proc/{server.process.pid}/status") as status:
        peak = next(int(line.split()[1]) for line in status if line.startswith("VmHWM")) // 1_000
    print(f"{peak:5} MB at most, once {stage}", flush=True)
    assert peak <= MOST_MB


os.environ["STET_MEMORY"] = "2G"
with new_data_and_port():
    with Server() as server:
        fill_city()
        check_peak(server, "all have joined")

        call("PATCH", "/policy", {"max_wave_size": 1})
        call("POST", "/waves")
        call("POST", f"/people/{person(0)}/accept")
        post_for_the_rest("referral", {"by": person(0)})
        check_peak(server, "all are referred")

        call("PATCH", "/policy", {"max_wave_size": 5_000})
        while call("POST", "/waves")["invited"] > 0:
            pass
        check_peak(server, "all are invited")

        post_for_the_rest("accept")
        call("GET", "/hiring")
        check_peak(server, "all are members")

        server.crash_and_restart()
        assert sum(it["members"] for it in call("GET", "/capacity")["neighborhoods"]) == PEOPLE
        check_peak(server, "it has restarted")
