#!/usr/bin/env python3
"""Records the built page's sound from all over the square, and compares it with the rules."""
import math
import random
from itertools import pairwise

import chromium
from recording import (
    FULL_SCALE, INTERVALS, KEYS, MURMUR, clank_of, click, draw_places, draw_stroke, hertz, press, walk,
)


def full_noise_at(place):
    """The fountain adds a decibel to the murmur for each meter that you go within 18 of it."""
    return MURMUR + max(18 - math.dist(place, (70, 42)), 0)


def noise_at(place, pitch):
    """It's 0.6 decibels less for each semitone below F♯5, but never less than the murmur."""
    return max(full_noise_at(place) - 0.6 * max(18 - pitch, 0), MURMUR)


def test_every_overtone_sounds_as_loud_as_the_chart_says_wherever_you_stand():
    dice = random.Random(0)
    places = draw_places(dice)
    score, looks = [], []

    # Each bell has 25 seconds to itself. It's struck, walked away from, and struck again.
    for turn, bell in enumerate(dice.sample(range(25), 25)):
        start, first, second = 25 * turn, next(places), next(places)
        score.append((start, walk(first) + draw_stroke(dice, bell)))
        score.append((start + 0.5, walk(second)))
        score.append((start + 1.25, draw_stroke(dice, bell)))
        looks += [(start + 0.25, bell, first), (start + 1, bell, second), (start + 1.5, bell, second)]
        looks.append((start + dice.randint(8, 36) / 4, bell, second))

    # A reading lasts a quarter of a second, and a tone begins to fade 18 ms after its strike.
    result = chromium.run("sound", {
        "score": score + [(at, [["look"]]) for at, _, _ in looks],
        "readings": [(hertz(bell + step), at - 0.125 + 0.018) for at, bell, _ in looks for step in INTERVALS],
        "length": 25 * 25,
        "only_overtones": True,
    })

    levels, charted = iter(result["levels"]), 0
    for (at, bell, place), chart in zip(looks, result["charts"], strict=True):
        for step in INTERVALS:
            # The chart begins an octave below C4, and its full height is 50 decibels above the noise.
            shown = chart[12 + bell + step] / 2
            heard = max(next(levels) + FULL_SCALE - noise_at(place, bell + step), 0)

            # A reading overstates the overtone that fades fastest by 0.3 dB.
            assert abs(heard - shown) < 0.4, (at, bell, step, place, heard, shown)
            charted += shown > 0

    # Of the 700 overtones, plenty were above the noise and plenty were below it.
    assert 400 < charted < 600, charted


def test_a_tone_goes_on_until_it_is_lost_in_the_murmur_even_at_the_foot_of_the_tower():
    # A hard stroke puts the hum of C4 at 68 decibels, and 15 seconds later it's at 20. The second
    # stroke comes while it's still sounding, and the third once it has stopped.
    score = [(0, walk((50, 0)) + click("Hard") + press("Z")), (16, press("Z")), (40, press("Z"))]
    readings = [(hertz(-12), at + 15 - 0.125 + 0.018) for at, _ in score]
    job = {"score": score, "readings": readings, "length": 56, "only_overtones": True}
    levels = chromium.run("sound", job)["levels"]
    assert all(abs(level + FULL_SCALE - 20) < 0.05 for level in levels), levels


def test_a_clank_follows_the_touch_and_the_place_and_is_soon_lost_in_the_murmur():
    strokes = [("Hard", (50, 0)), ("Medium", (50, 0)), ("Soft", (50, 0)), ("Hard", (50, 42))]
    score = [(25 * turn, walk(place) + click(touch) + press("Z")) for turn, (touch, place) in enumerate(strokes)]
    moments = [(clank_of(0), 0), (clank_of(0), 0.3), (hertz(12), 0)]
    readings = [(pitch, start + after) for start, _ in score for pitch, after in moments]
    job = {"score": score, "readings": readings, "length": 100, "only_overtones": True, "spared": [clank_of(0)]}
    levels = [level + FULL_SCALE for level in chromium.run("sound", job)["levels"]]
    clanks, tails, nominals = levels[0::3], levels[1::3], levels[2::3]
    for clank, tail, nominal in zip(clanks, tails, nominals):
        assert tail < MURMUR < clank < nominal - 20, (clank, tail, nominal)

    # It softens half as much again as the overtones do. At (50, 42) the distance takes 6.09
    # decibels, and the air 0.73 more than it does at the tower's foot.
    for clank, lost in zip(clanks, [0, 6, 16.5, 6.82]):
        assert abs(clanks[0] - clank - lost) < 0.1, clanks


def pan(left, right):
    """Where a tone with these two levels is, from -1 for the far left to 1 for the far right."""
    return 4 / math.pi * math.atan(10 ** ((right - left) / 20)) - 1


def pans_from(places):
    """Where each bell is heard from each place. All but the first five are struck before the walk."""
    score, readings = [], []
    for turn, place in enumerate(places):
        # Five bells at a time, from the heaviest, each have a top octave that no other bell shares.
        for group in range(5):
            start, bells = 25 * turn + group, range(5 * group, 5 * group + 5)
            keys = press(*(KEYS[bell] for bell in bells))
            if group == 0:
                score.append((start, walk(place) + keys))
            else:
                score += [(start, walk((80, 30)) + keys), (start + 0.1, walk(place))]
            readings += [(hertz(bell + 24), start + 0.5, [side]) for bell in bells for side in (0, 1)]

    job = {"score": score, "readings": readings, "length": 25 * len(places), "only_overtones": True}
    levels = iter(chromium.run("sound", job)["levels"])
    return [[pan(next(levels), next(levels)) for _ in range(25)] for _ in places]


def test_the_bells_go_from_left_to_right_as_they_get_lighter():
    everywhere = west, east, door, far, *_ = pans_from([(10, 14), (90, 14), (50, 18), (50, 76), (0, 76), (100, 0)])
    for pans in everywhere:
        assert all(lighter > heavier + 0.01 for heavier, lighter in pairwise(pans)), pans

    # You face north, so the tower is on your right from the west side, and the east is its mirror.
    assert west[12] > 0.2 and all(abs(one + other) < 0.01 for one, other in zip(west, reversed(east)))

    # From straight in front, the bells are spread evenly, and closer together from further away.
    for pans, spread in [(door, 0.51), (far, 0.22)]:
        assert all(abs(heard - spread * (bell - 12) / 12) < 0.01 for bell, heard in enumerate(pans)), pans


def test_the_echoes_leave_a_heavy_bell_on_the_left_and_a_light_one_on_the_right():
    course = chromium.run("sound", {"score": [(0, press("Z")), (15, press("I"))]})["course"]
    (heavy_left, heavy_right), (light_left, light_right) = course[1], course[61]
    assert pan(heavy_left, heavy_right) < -0.3 and pan(light_left, light_right) > 0.3


def test_the_fountain_is_heard_just_where_it_drowns_overtones():
    places = [(70, 42), (64, 44), (70, 51), (79, 42), (53, 42), (52, 42), (50, 18), (70, 25), (83, 55), (70, 42)]

    # The sound starts with the first stroke, which has died away after ten seconds. The water's
    # noise repeats every two seconds, so that's how long each place is measured for.
    score = [(0, walk(places[0]) + click("Soft") + press("I"))]
    score += [(10 + 3 * turn, walk(place)) for turn, place in enumerate(places) if turn > 0]
    course = chromium.run("sound", {"score": score, "length": 10 + 3 * len(places)})["course"]
    sizes = []
    for turn in range(len(places)):
        levels = [level for both_sides in course[44 + 12 * turn:52 + 12 * turn] for level in both_sides]
        sizes.append(math.sqrt(sum(10 ** (level / 10) for level in levels) / len(levels)))

    # At its loudest, it's above the tones that it drowns, but by less than 20 decibels.
    roar = 20 * math.log10(sizes[0]) + FULL_SCALE
    assert full_noise_at(places[0]) < roar < full_noise_at(places[0]) + 20, roar

    # The murmur isn't played, so the fountain is what the rules add to it.
    added = [10 ** (full_noise_at(place) / 20) - 10 ** (MURMUR / 20) for place in places]
    for place, size, wanted in zip(places, sizes, added):
        assert abs(size / sizes[0] - wanted / added[0]) < 0.001, (place, size, wanted)


def test_the_noise_that_the_chart_allows_for_at_each_pitch_is_really_there():
    places, pitches = [(64, 44), (70, 42), (70, 51), (56, 42)], range(-12, 25, 4)
    score = [(0, click("Soft") + press("I"))] + [(10 + 3 * turn, walk(place)) for turn, place in enumerate(places)]
    bands = [(hertz(pitch), 11 + 3 * turn) for turn in range(len(places)) for pitch in pitches]
    job = {"score": score, "bands": bands, "length": 22, "sample_rate": 48_000, "no_limiter": True}
    levels = iter(chromium.run("sound", job)["bands"])
    heard = {(place, pitch): next(levels) + FULL_SCALE for place in places for pitch in pitches}
    for pitch in [0, 12, 24]:
        assert abs(heard[places[0], pitch] - noise_at(places[0], pitch)) < 3, (pitch, heard)

    # Nowhere is a tone counted as lost while it's well above the fountain and the murmur together.
    for (place, pitch), level in heard.items():
        together = 20 * math.log10(10 ** (level / 20) + 10 ** (MURMUR / 20))
        assert noise_at(place, pitch) < together + 3, (place, pitch, level)


if __name__ == "__main__":
    chromium.run_tests(globals(), at_once=2)
