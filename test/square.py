#!/usr/bin/env python3
"""Records the built page's sound from all over the square, and compares it with the rules."""
import math
import random

import chromium
from sound import KEYS, click, press

INTERVALS = [-12, 0, 3, 7, 12, 19, 24]

# Levels are in decibels. At the first volume, a tone that the rules put at 88 has a size of 0.64.
MURMUR = 26
FULL_SCALE = 88 - 20 * math.log10(0.64)


def hertz(pitch):
    return 440 * 2 ** ((pitch - 9) / 12)


def walk(place):
    return [["walk", *place]]


def noise_at(place):
    """The fountain adds a decibel to the murmur for each meter that you go within 18 of it."""
    return MURMUR + max(18 - math.dist(place, (70, 42)), 0)


def draw_places(dice):
    """The corners, the tower's foot, the fountain, both sides of the arcade's edge, and then any."""
    yield from [(0, 0), (100, 76), (100, 0), (0, 76), (50, 0), (70, 42), (64, 44), (34, 65), (34, 66)]
    while True:
        yield dice.randint(0, 100), dice.randint(0, 76)


def draw_stroke(dice, bell):
    return click(dice.choice(["Soft", "Medium", "Hard"])) + press(KEYS[bell])


def test_every_overtone_sounds_as_loud_as_the_chart_says_wherever_you_stand():
    dice = random.Random(0)
    places = draw_places(dice)
    score, looks = [], []

    # Each bell has 25 seconds to itself. It's struck, walked away from, and struck again.
    for turn, bell in enumerate(dice.sample(range(25), 25)):
        start, first, second = 25 * turn, next(places), next(places)
        score.append((start, walk(first) + draw_stroke(dice, bell)))
        score.append((start + 0.5, walk(second)))
        score.append((start + 1.25, draw_stroke(dice, bell)))
        looks += [(start + 0.25, bell, first), (start + 1, bell, second), (start + 1.5, bell, second)]
        looks.append((start + dice.randint(8, 36) / 4, bell, second))

    # A reading lasts a quarter of a second, and a tone begins to fade 18 ms after its strike.
    result = chromium.run("sound", {
        "score": score + [(at, [["look"]]) for at, _, _ in looks],
        "readings": [(hertz(bell + step), at - 0.125 + 0.018) for at, bell, _ in looks for step in INTERVALS],
        "length": 25 * 25,
        "only_overtones": True,
    })

    levels, charted = iter(result["levels"]), 0
    for (at, bell, place), chart in zip(looks, result["charts"], strict=True):
        for step in INTERVALS:
            # The chart begins an octave below C4, and its full height is 50 decibels above the noise.
            shown = chart[12 + bell + step] / 2
            heard = max(next(levels) + FULL_SCALE - noise_at(place), 0)

            # A reading overstates the overtone that fades fastest by 0.3 dB.
            assert abs(heard - shown) < 0.4, (at, bell, step, place, heard, shown)
            charted += shown > 0

    # Of the 700 overtones, plenty were above the noise and plenty were below it.
    assert 400 < charted < 600, charted


if __name__ == "__main__":
    chromium.run_tests(globals())
