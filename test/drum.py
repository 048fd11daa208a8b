#!/usr/bin/env python3
"""Plays the built page in Chromium on a simulated clock, and checks when its bells sound.

The page's own tests can't do this, since their timers are never late and their code takes no time.
"""
import chromium

PLAY_LINK = ("click", "A friend's take")


def play(take, first=PLAY_LINK, steps=(), stalls=(), sound_setup=100):
    """Opens a link, and returns what the probe saw. Each strike is (time from the first, bell).

    `steps` are (time, kind, name). The page can't run during the (from, to) `stalls`, and making
    its AudioContext takes `sound_setup` milliseconds.
    """
    job = {"first": first, "steps": steps, "simulated": {"stalls": stalls, "sound_setup": sound_setup}}
    seen = chromium.run("drum", job, f"/?take={take}")
    start, _ = seen["strikes"][0]
    seen["strikes"] = [(at - start, bell) for at, bell in seen["strikes"]]
    return seen


def times(seen):
    return [at for at, _ in seen["strikes"]]


def test_the_first_strike_is_dated_from_when_it_sounded():
    seen = play("0.12.1-1000.14.1")
    assert times(seen) == [0, 1000], seen
    assert seen["shown"] == ["C5 at 0.0 s", "D5 at 1.0 s"], seen


chromium.run_tests(globals())
