#!/usr/bin/env python3
"""Releases a wave that's hard to plan. slow/hard_waves.py does so on a slow or busy machine."""
from hard_cities import fill_hard_city, next_wave
from service import Server, call, timed

with Server():
    size = fill_hard_city()
    expected = next_wave()
    assert timed("POST", "/waves") == {"invited": size, "neighborhoods": expected}
    assert call("POST", "/waves")["invited"] == 0
