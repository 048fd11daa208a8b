#!/usr/bin/env python3
"""Records the built page's sound in Chromium, and measures what's in it."""
import chromium
from recording import KEYS, click, press

# These are frequencies in hertz. The first four are overtones of the bell C4, and the last isn't.
HUM, PRIME, TIERCE, NOMINAL, MAJOR_THIRD = 130.81, 261.63, 311.13, 523.25, 329.63


def record(score, readings=()):
    """Plays (seconds, steps) pairs, and returns the peak and the level at each (hertz, seconds)."""
    result = chromium.run("sound", {"score": score, "readings": readings})
    print(result["peak"], result["levels"])
    return result["peak"], result["levels"]


def hand(note, *moves):
    """Each move is a kind of pointer event on a baton, and how many pixels down it is."""
    return [["baton", note, f"pointer{kind}", y] for kind, y in moves]


def assert_all_sound_like(by_keys, scores):
    """Each score sounds as the one whose keys are never let go does, for as long as that rings."""
    def course(score):
        result = chromium.run("sound", {"score": score}, "/?take=0.12.1")
        return [level for both_sides in result["course"] for level in both_sides]

    expected = course(by_keys)
    assert min(expected[:8]) > -40 and min(expected[:64]) > -80, expected
    for name, score in scores.items():
        assert all(abs(one - other) < 0.01 for one, other in zip(course(score), expected, strict=True)), name


def test_a_bell_has_a_strong_minor_third():
    _, (prime, tierce, major_third) = record([(0, press("Z"))], [(PRIME, 1), (TIERCE, 1), (MAJOR_THIRD, 1)])
    assert tierce > -30 and tierce > prime - 3
    assert major_third < tierce - 30


def test_only_a_returned_clapper_changes_a_ring():
    readings = [(HUM, 1), (HUM, 6), (NOMINAL, 1), (NOMINAL, 6)]
    _, held = record([(0, press("Z"))], readings)
    _, released = record([(0, press("Z")), (0.1, [["key", "KeyZ", "keyup"]]), (0.6, press("Z"))], readings)
    assert all(abs(one - other) < 0.01 for one, other in zip(held, released))

    # The rules fade these by 3.2 and 7.6 dB a second. A tone's shimmer can add or take 3.5 dB.
    assert abs(held[0] - held[1] - 16) < 3.5 and abs(held[2] - held[3] - 38) < 3.5

    _, again = record([(0, press("Z")), (5, press("Z"))], readings)
    assert abs(again[1] - held[0]) < 3.5 and abs(again[3] - held[2]) < 3.5


def test_letting_go_of_a_baton_never_cuts_off_its_ring():
    pull = hand("C5", ("down", 0), ("move", 50))
    let_go = hand("C5", ("up", 0), ("leave", 0))
    assert_all_sound_like([(0, click("Hard") + press("Q"))], {
        "a tap": [(0, click("Hard") + hand("C5", ("down", 0), ("up", 0))), (0.5, hand("C5", ("leave", 0)))],
        "a pull": [(0, pull), (0.2, hand("C5", ("up", 50), ("leave", 50)))],
        "a pull that's raised first": [(0, pull), (0.2, hand("C5", ("move", 0))), (1, let_go)],
        "a pull that's interrupted": [(0, pull), (0.2, hand("C5", ("cancel", 50)))],
        "a tap that's too soon, half a pull and a new touch": [
            (0, pull + let_go),
            (0.2, hand("C5", ("down", 0)) + let_go),
            (1, hand("C5", ("down", 0), ("move", 20)) + let_go + click("Soft")),
        ],
    })


def test_neither_the_drum_nor_a_take_ever_cuts_off_a_ring():
    # The link and the quarters begin with C5, and the carol with C6.
    quarters, carol, link = click("Westminster Quarters"), click("Carol of the Bells"), click("A friend's take")
    assert_all_sound_like([(0, press("Q")), (0.5, press("I"))], {
        "stopping the drum": [(0, quarters), (0.3, quarters), (0.5, press("I"))],
        "changing its tune": [(0, quarters), (0.5, carol), (0.7, carol)],
        "reaching its last note": [(0, link), (0.5, press("I"))],
        "ending a take": [(0, press("Q")), (0.2, click("End this take")), (0.5, press("I"))],
    })
    assert_all_sound_like([(0, press("Q")), (1, press("I")), (2, press("Q"))], {
        "starting and stopping a replay":
            [(0, press("Q")), (1, press("I")), (2, click("Hear this take")), (2.5, click("Hear this take"))],
    })


def test_strikes_that_died_away_while_the_sound_was_held_back_are_not_heard():
    pulls = hand("C5", ("down", 0)) + 4 * (hand("C5", ("move", 50), ("move", 0)) + [["wait", 1]])
    peak, _ = record([(0, [["hold"]] + pulls + [["wait", 12]] + hand("C5", ("up", 0)) + [["release"]])])
    assert peak < 0.001


def test_walking_changes_the_balance_of_bells_that_are_already_ringing():
    readings = [(PRIME, 2), (4 * NOMINAL, 2)]
    _, west = record([(0, press("Z", "I")), (1, click("West side"))], readings)
    _, east = record([(0, press("Z", "I")), (1, click("East side"))], readings)
    assert west[0] > east[0] + 8 and east[1] > west[1] + 8


def test_a_bell_rings_on_while_the_volume_is_down():
    readings = [(HUM, 2), (HUM, 4), (HUM, 6)]
    _, steady = record([(0, press("Z"))], readings)
    slides = [(1, [["volume", 0]]), (3, [["volume", 40]]), (5, [["volume", 80]])]
    _, (off, half, back) = record([(0, press("Z"))] + slides, readings)
    assert off < -120 and abs(steady[1] - half - 12.04) < 0.01 and abs(steady[2] - back) < 0.01


def test_every_bell_at_once_does_not_distort():
    peak, _ = record([(0, click("Hard") + press(*KEYS))])
    assert 0.2 < peak < 1


if __name__ == "__main__":
    chromium.run_tests(globals())
