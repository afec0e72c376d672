#!/usr/bin/env python3
"""Releases the hardest known waves on a machine that's quiet, busy, or five times slower.

Each wave is compared with the middle one of three quiet runs, so run this with nothing else going
on. It fails if the slowed wave didn't take four to six times as long."""
import contextlib
import os
import signal
import statistics
import subprocess
import sys
import threading
import time
from concurrent.futures import ThreadPoolExecutor

from alone import new_data_and_port
from hard_cities import fill_hard_city, fill_hardest_city, next_wave
from service import Server, call

SLOWDOWN = 5

# A server that's stopped loses some speed each time that it's resumed. In turns of 2 ms, the same
# wave took up to twice the CPU time, and so was up to ten times slower.
TURN_SECONDS = 0.1


def quiet(_server):
    return contextlib.nullcontext()


@contextlib.contextmanager
def busy(_server):
    spin = "import time\nend = time.time() + 60\nwhile time.time() < end: pass"
    others = [subprocess.Popen([sys.executable, "-c", spin]) for _ in range(2 * os.cpu_count())]
    try:
        time.sleep(1)
        yield
    finally:
        for other in others:
            other.kill()
            other.wait()


@contextlib.contextmanager
def five_times_slower(server):
    """Stops the server for four fifths of the time, while a write waits for the wave."""
    ended = threading.Event()

    def stutter():
        while not ended.wait(TURN_SECONDS):
            server.process.send_signal(signal.SIGSTOP)
            time.sleep((SLOWDOWN - 1) * TURN_SECONDS)
            server.process.send_signal(signal.SIGCONT)

    def write_behind_the_wave():
        time.sleep(TURN_SECONDS / 2)
        return seconds_to("PATCH", "/policy", {})[0]

    with ThreadPoolExecutor() as pool:
        began = time.monotonic()
        stuttering, other_write = pool.submit(stutter), pool.submit(write_behind_the_wave)
        try:
            yield
        finally:
            ended.set()
        assert other_write.result() > (time.monotonic() - began) / 2, "the write didn't wait"
        stuttering.result()


def seconds_to(*request):
    began = time.monotonic()
    reply = call(*request)
    return time.monotonic() - began, reply


def time_wave(fill_city, machine):
    with new_data_and_port(), Server() as server:
        size = fill_city()
        expected = next_wave()
        with machine(server):
            seconds, wave = seconds_to("POST", "/waves")
        assert wave == {"invited": size, "neighborhoods": expected}
        assert call("POST", "/waves")["invited"] == 0
    return seconds


for fill_city in [fill_hard_city, fill_hardest_city]:
    usual = statistics.median(time_wave(fill_city, quiet) for _ in range(3))
    print(f"{fill_city.__name__}, quiet: {usual:.2f} s", flush=True)
    for machine in [busy, five_times_slower]:
        seconds = time_wave(fill_city, machine)
        name, ratio = f"{fill_city.__name__}, {machine.__name__}", seconds / usual
        print(f"{name}: {seconds:.2f} s, or {ratio:.1f} times as long", flush=True)
        if machine is five_times_slower:
            assert abs(ratio - SLOWDOWN) <= 1, "that isn't the slowdown that was meant"
