#!/usr/bin/env python3
"""Records the built page's sound in Chromium, and measures what's in it."""
import chromium

# These are frequencies in hertz. The first four are overtones of the bell C4, and the last isn't.
HUM, PRIME, TIERCE, NOMINAL, MAJOR_THIRD = 130.81, 261.63, 311.13, 523.25, 329.63


def record(score, readings=()):
    """Plays (seconds, steps) pairs, and returns the peak and the level at each (hertz, seconds)."""
    result = chromium.run("sound", {"score": score, "readings": readings})
    print(result)
    return result["peak"], result["levels"]


def press(*keys):
    return [["keydown", f"Digit{key}" if key.isdigit() else f"Key{key}"] for key in keys]


def test_a_bell_has_a_strong_minor_third():
    _, (prime, tierce, major_third) = record([(0, press("Z"))], [(PRIME, 1), (TIERCE, 1), (MAJOR_THIRD, 1)])
    assert tierce > -30 and tierce > prime - 3
    assert major_third < tierce - 30


def test_only_a_returned_clapper_changes_a_ring():
    readings = [(HUM, 1), (HUM, 6), (NOMINAL, 1), (NOMINAL, 6)]
    _, held = record([(0, press("Z"))], readings)
    _, released = record([(0, press("Z")), (0.1, [["keyup", "KeyZ"]]), (0.6, press("Z"))], readings)
    assert all(abs(one - other) < 0.01 for one, other in zip(held, released))

    # The rules fade these by 3.2 and 7.6 dB a second. A tone's shimmer can add or take 3.5 dB.
    assert abs(held[0] - held[1] - 16) < 3.5 and abs(held[2] - held[3] - 38) < 3.5

    _, again = record([(0, press("Z")), (5, press("Z"))], readings)
    assert abs(again[1] - held[0]) < 3.5 and abs(again[3] - held[2]) < 3.5


def test_walking_changes_the_balance_of_bells_that_are_already_ringing():
    readings = [(PRIME, 2), (4 * NOMINAL, 2)]
    _, west = record([(0, press("Z", "I")), (1, [["click", "West side"]])], readings)
    _, east = record([(0, press("Z", "I")), (1, [["click", "East side"]])], readings)
    assert west[0] > east[0] + 8 and east[1] > west[1] + 8


def test_every_bell_at_once_does_not_distort():
    peak, _ = record([(0, [["click", "Hard"]] + press(*"ZSXDCVGBHNJMQ2W3ER5T6Y7UI"))])
    assert 0.2 < peak < 1


chromium.run_tests(globals())
