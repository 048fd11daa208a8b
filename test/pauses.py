#!/usr/bin/env python3
"""Holds back and pauses the built page's sound as a phone does, and records what comes after."""
import math
import random

import chromium
from recording import (
    FULL_SCALE, INTERVALS, KEYS, MURMUR, clank_of, click, draw_places, draw_stroke, hertz, press, walk,
)


def test_once_held_back_sound_is_let_through_it_is_as_if_it_had_never_been_held():
    dice = random.Random(0)
    places = draw_places(dice)
    bells = dice.sample(range(25), 8)
    free, held, free_readings, held_readings = [], [], [], []

    # Each bell has 35 seconds to itself, and is struck up to three times, each from a new place.
    for turn, (bell, last_wait) in enumerate(zip(bells, [0, 0.05, 0.1, 0.25, 1, 3, 8, 20], strict=True)):
        start = now = 35 * turn
        steps = [["hold"]]
        for wait in [dice.randint(3, 8) / 4 for _ in range(turn % 3)] + [last_wait]:
            stroke = walk(next(places)) + draw_stroke(dice, bell)
            free.append((now, stroke))
            steps += stroke + [["wait", wait]]
            now += wait
        held.append((start, steps + [["release"]]))

        # The overtones are read once they've had time to follow the last walk.
        for pitch, after in [(clank_of(bell), 0)] + [(hertz(bell + step), 0.25) for step in INTERVALS]:
            free_readings.append((pitch, now + after))
            held_readings.append((pitch, start + after))

    def levels(score, readings):
        job = {"score": score, "readings": readings, "length": 35 * len(bells), "only_overtones": True}
        found = chromium.run("sound", job | {"spared": [clank_of(bell) for bell in bells]})["levels"]
        return [max(level + FULL_SCALE, MURMUR - 10) for level in found]

    expected = levels(free, free_readings)
    assert expected[0] > MURMUR and sum(level > MURMUR for level in expected) > 25, expected
    for reading, heard, wanted in zip(held_readings, levels(held, held_readings), expected, strict=True):
        assert abs(heard - wanted) < 0.1, (reading, heard, wanted)


def test_after_a_pause_a_bell_carries_on_from_where_the_chart_has_it():
    for way_back in ["release", "touch"]:
        # A hard C4 is paused at 1 s until 5 s, and another until 21 s.
        score = [(0, click("Hard") + press("Z")), (1, [["hold"], ["wait", 4], [way_back]])]
        score += [(20, press("Z")), (21, [["hold"], ["wait", 20], [way_back]])]
        readings = [(hertz(-12), 1.2 - 0.125 + 0.018)] + [(hertz(step), 21.2) for step in INTERVALS]
        job = {"score": score, "readings": readings, "length": 22}

        hum, *_ = chromium.run("sound", job | {"only_overtones": True})["levels"]
        assert abs(hum + FULL_SCALE - MURMUR - (24.06 - 0.2 * 3.2)) < 0.1, (way_back, hum + FULL_SCALE - MURMUR)

        # This has the echoes too.
        _, *left = chromium.run("sound", job)["levels"]
        assert max(left) + FULL_SCALE < MURMUR, (way_back, left)


# How a pause begins, how it ends, and the shortest that the page can tell from a slow sound card.
PAUSES = [
    ([["hold"]], [["touch"]], 0.02),
    ([["hold"]], [["release"]], 0.02),
    ([["hold", "interrupted"]], [["release"]], 0.02),
    ([["hide"], ["hold", "interrupted"]], [["release"], ["wait", 0], ["show"]], 0.02),
    ([["hold", "running"]], [["look"], ["release"]], 0.25),
]


def test_whatever_pauses_there_have_been_a_bell_sounds_as_if_there_had_been_none():
    dice = random.Random(0)
    places = draw_places(dice)
    free, paused, free_readings, paused_readings = [], [], [], []

    # Each bell has 25 seconds of recording to itself. It's paused twice in the same way, the first
    # time perhaps in mid-stroke, and may be struck again and walked away from in a pause.
    bells = dice.sample(range(25), 15)
    now = 0
    for turn, bell in enumerate(bells):
        begin, end, shortest = PAUSES[turn % 5]
        recorded = 25 * turn
        stroke = walk(next(places)) + draw_stroke(dice, bell)
        free.append((now, stroke))
        paused.append((recorded, stroke))
        for played in [[0.01, 0.05, 1][turn // 5], 0.75]:
            now, recorded, steps, has_walked = now + played, recorded + played, list(begin), False
            for _ in range(dice.choice([0, 0, 1, 2])):
                walking = dice.choice([[], walk(next(places))])
                stroke = walking + draw_stroke(dice, bell)
                now, has_walked = now + 0.75, has_walked or bool(walking)
                free.append((now, stroke))
                steps += [["wait", 0.75]] + stroke
            wait = dice.choice([shortest, shortest, 0.3, 1, 3, 15])
            now += wait
            paused.append((recorded, steps + [["wait", wait]] + end))

            # It's never too quiet, even at first, unless it still has to follow a walk.
            for after in [0.25] if has_walked else [0, 0.2]:
                for pitch in [clank_of(bell)] + [hertz(bell + step) for step in INTERVALS]:
                    free_readings.append((pitch, now + after))
                    paused_readings.append((pitch, recorded + after))
        now += 25 * (turn + 1) - recorded

    def levels(score, readings, length):
        job = {"score": score, "readings": readings, "length": length, "only_overtones": True}
        found = chromium.run("sound", job | {"spared": [clank_of(bell) for bell in bells]})["levels"]
        return [max(level + FULL_SCALE, MURMUR - 10) for level in found]

    expected = levels(free, free_readings, math.ceil(now))
    assert 100 < sum(level > MURMUR for level in expected) < len(expected) - 100, expected
    for reading, heard, wanted in zip(paused_readings, levels(paused, paused_readings, 25 * len(bells)), expected, strict=True):
        assert abs(heard - wanted) < 0.1, (reading, heard, wanted)


def test_no_echo_or_clank_outlasts_a_long_pause_and_the_echoes_come_back():
    # Every bell is struck just before each pause, and the sound returns 0.2 s before a reading.
    score = []
    for turn, (begin, end, _) in enumerate(PAUSES):
        score += [(3 * turn, click("Hard") + press(*KEYS)), (3 * turn + 0.05, begin + [["wait", 20]] + end)]
    chord = [(18, click("Hard") + press("Z", "I"))]
    course = chromium.run("sound", {"score": score + chord, "length": 20})["course"]
    for turn in range(len(PAUSES)):
        assert max(course[12 * turn]) + FULL_SCALE > MURMUR + 30, turn
        assert max(map(max, course[12 * turn + 1:12 * turn + 12])) + FULL_SCALE < MURMUR - 10, turn

    unpaused = chromium.run("sound", {"score": [(0, press("Q"))] + chord, "length": 20})["course"]
    for heard, wanted in zip(course[72:], unpaused[72:], strict=True):
        assert math.dist(heard, wanted) < 0.01, (heard, wanted)


if __name__ == "__main__":
    chromium.run_tests(globals(), at_once=2)
