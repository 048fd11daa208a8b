"""What the scripts that record the sound share: the bells' pitches and levels, and the steps that
sound/probe.js takes."""
import math

# Each bell's key, from the heaviest to the lightest.
KEYS = "ZSXDCVGBHNJMQ2W3ER5T6Y7UI"

INTERVALS = [-12, 0, 3, 7, 12, 19, 24]

# Levels are in decibels. At the first volume, a tone that the rules put at 88 has a size of 0.64.
MURMUR = 26
FULL_SCALE = 88 - 20 * math.log10(0.64)


def hertz(pitch):
    return 440 * 2 ** ((pitch - 9) / 12)


def clank_of(bell):
    """One of the untuned tones of a bell's clank."""
    return 2.69 * hertz(bell)


def press(*keys):
    return [["key", f"Digit{key}" if key.isdigit() else f"Key{key}"] for key in keys]


def click(label):
    return [["click", label]]


def walk(place):
    return [["walk", *place]]


def draw_places(dice):
    """The corners, the tower's foot, the fountain, both sides of the arcade's edge, and then any."""
    yield from [(0, 0), (100, 76), (100, 0), (0, 76), (50, 0), (70, 42), (64, 44), (34, 65), (34, 66)]
    while True:
        yield dice.randint(0, 100), dice.randint(0, 76)


def draw_stroke(dice, bell):
    return click(dice.choice(["Soft", "Medium", "Hard"])) + press(KEYS[bell])
