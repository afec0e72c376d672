"""Starts and calls the built server, for the scripts in this folder."""
import json
import os
import subprocess
import time
import urllib.request

MANAGER = "the-token-of-a-manager"
APP = "the-token-of-the-app"


def start():
    tokens = {"MANAGER_TOKENS": f"mia:{MANAGER}", "APP_TOKENS": f"app:{APP}"}
    server = subprocess.Popen(
        [os.environ["PROGRAM"]], env=os.environ | tokens, stdout=subprocess.PIPE
    )
    assert server.stdout.readline(), "the server didn't start"
    return server


def call(method, path, body=None):
    request = urllib.request.Request(
        os.environ["URL"] + path,
        method=method,
        data=None if body is None else json.dumps(body).encode(),
        headers={"authorization": f"Bearer {MANAGER}", "content-type": "application/json"},
    )
    with urllib.request.urlopen(request, timeout=60) as reply:
        return json.loads(reply.read() or "null")


def timed(method, path):
    began = time.monotonic()
    reply = call(method, path)
    print(f"{time.monotonic() - began:6.2f} s  {method} {path}", flush=True)
    return reply
