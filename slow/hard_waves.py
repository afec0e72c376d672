#!/usr/bin/env python3
"""Releases the hardest known waves on a machine that's quiet, busy, or five times slower."""
import contextlib
import os
import signal
import subprocess
import sys
import threading
import time

from alone import new_data_and_port
from hard_cities import fill_hard_city, fill_hardest_city, next_wave
from service import Server, call, timed


def quiet(_server):
    return contextlib.nullcontext()


@contextlib.contextmanager
def busy(_server):
    spin = "import time\nend = time.time() + 60\nwhile time.time() < end: pass"
    others = [subprocess.Popen([sys.executable, "-c", spin]) for _ in range(2 * os.cpu_count())]
    try:
        time.sleep(1)
        yield
    finally:
        for other in others:
            other.kill()
            other.wait()


@contextlib.contextmanager
def five_times_slower(server):
    """Stops the server for four fifths of the time, while a write waits for the wave."""
    ended = threading.Event()

    def stutter():
        while not ended.is_set():
            server.process.send_signal(signal.SIGSTOP)
            time.sleep(0.008)
            server.process.send_signal(signal.SIGCONT)
            time.sleep(0.002)

    other_write = threading.Timer(0.1, call, ["PATCH", "/policy", {}])
    threads = [threading.Thread(target=stutter), other_write]
    for thread in threads:
        thread.start()
    try:
        yield
    finally:
        ended.set()
        for thread in threads:
            thread.join()


for fill_city in [fill_hard_city, fill_hardest_city]:
    for machine in [quiet, busy, five_times_slower]:
        print(f"{fill_city.__name__}, {machine.__name__}")
        with new_data_and_port():
            with Server() as server:
                size = fill_city()
                expected = next_wave()
                with machine(server):
                    assert timed("POST", "/waves") == {"invited": size, "neighborhoods": expected}
                assert call("POST", "/waves")["invited"] == 0
