"""Starts and calls the built server, for the scripts in this folder and in slow/."""
import http.client
import json
import os
import subprocess
import time
import urllib.request

MANAGER = "the-token-of-a-manager"
APP = "the-token-of-the-app"


class Server:
    """Runs for as long as a `with` block does, and is then killed."""

    def __enter__(self):
        self.start()
        return self

    def __exit__(self, *_failure):
        self.kill()

    def start(self):
        tokens = {"MANAGER_TOKENS": f"mia:{MANAGER}", "APP_TOKENS": f"app:{APP}"}
        self.process = subprocess.Popen(
            [os.environ["PROGRAM"]], env=os.environ | tokens, stdout=subprocess.PIPE
        )
        assert self.process.stdout.readline(), "the server didn't start"

    def kill(self):
        self.process.kill()
        self.process.wait()

    def crash_and_restart(self):
        self.kill()
        self.start()


class AppConnection:
    """Posts as the app on one connection that's kept, for scripts that send a great many."""

    def __init__(self):
        port = int(os.environ["PORT"])
        self.connection = http.client.HTTPConnection("127.0.0.1", port, timeout=60)

    def post(self, path, body=None, key=None):
        """Returns the reply's status."""
        headers = {"authorization": f"Bearer {APP}", "content-type": "application/json"}
        if key is not None:
            headers["idempotency-key"] = key
        self.connection.request("POST", path, encode(body), headers)
        reply = self.connection.getresponse()
        assert reply.read()
        return reply.status


def encode(body):
    return None if body is None else json.dumps(body).encode()


def call(method, path, body=None):
    request = urllib.request.Request(
        os.environ["URL"] + path,
        method=method,
        data=encode(body),
        headers={"authorization": f"Bearer {MANAGER}", "content-type": "application/json"},
    )
    with urllib.request.urlopen(request, timeout=60) as reply:
        return json.loads(reply.read() or "null")


def timed(method, path):
    began = time.monotonic()
    reply = call(method, path)
    print(f"{time.monotonic() - began:6.2f} s  {method} {path}", flush=True)
    return reply
