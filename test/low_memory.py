#!/usr/bin/env python3
"""A write that's refused for lack of memory gets 507 too, but the disk is sound."""
import itertools
import json
import os
import time
import urllib.error
import urllib.request

from service import Server, call

numbers = itertools.count()


def newcomer():
    return {"id": f"{next(numbers):064}", "neighborhood": "docks"}


def post_until_refused(path, make_body):
    try:
        while True:
            call("POST", path, make_body())
    except urllib.error.HTTPError as refusal:
        assert (refusal.code, json.load(refusal)["error"]) == (507, "memory")


os.environ["STET_MEMORY"] = "48M"
with Server():
    call("PUT", "/neighborhoods/docks", {"orders_per_member": 1})
    post_until_refused("/imports", lambda: {"people": [newcomer() for _ in range(200)]})
    for _ in range(15):  # which is long enough for a probe
        post_until_refused("/people", newcomer)
        time.sleep(1)
        assert urllib.request.urlopen(os.environ["URL"] + "/healthz").status == 200
