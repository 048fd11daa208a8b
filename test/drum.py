#!/usr/bin/env python3
"""Plays the built page in Chromium on a simulated clock, and checks when its bells sound.

The page's own tests can't do this, since their timers are never late and their code takes no time.
"""
import random
from itertools import accumulate, count, pairwise

import chromium
from links import PLAY_LINK, quick_take, scale, write_link

NOTES = [f"{letter}{octave}" for octave in (4, 5, 6) for letter in "C C♯ D E♭ E F F♯ G G♯ A B♭ B".split()]

# These are the keys of a few bells, so that clappers are often wanted while they're away.
KEYS = {0: "KeyZ", 7: "KeyB", 12: "KeyQ", 16: "KeyE", 24: "KeyI"}


def play(take, first=PLAY_LINK, steps=(), stalls=(), sound_setup=100, haste=0):
    """Opens a link, and returns what the probe saw. Each strike is (time from the first, bell).

    `steps` are (time, kind, name). The page can't run during the (from, to) `stalls`, making its
    AudioContext takes `sound_setup` milliseconds, and its timers go off `haste` milliseconds early.
    """
    simulated = {"stalls": stalls, "sound_setup": sound_setup, "haste": haste}
    seen = chromium.run("drum", {"first": first, "steps": steps, "simulated": simulated}, f"/?take={take}")
    start, _ = seen["strikes"][0]
    seen["strikes"] = [(at - start, bell) for at, bell in seen["strikes"]]
    return seen


def times(seen):
    return [at for at, _ in seen["strikes"]]


def pegs_in(link):
    _, _, take = link.partition("?take=")
    return [(int(gap), int(bell)) for gap, bell, _ in (peg.split(".") for peg in take.split("-"))]


def draw_stalls(dice, until):
    """A busy computer, on which most stalls are short and a few are about a second, or longer."""
    stalls, now = [], 0
    while now < until:
        start = now + dice.randint(1, 60)
        now = start + (dice.randint(700, 2500) if dice.random() < 0.01 else dice.randint(1, 120))
        stalls.append((start, now))
    return stalls


def draw_playing(dice):
    """A link's (gap, bell) pegs, the (time, bell) strokes of someone playing along, and stalls."""
    gaps = [0] + [dice.choice([0, 1, 125, 250, 500, dice.randint(0, 2000)]) for _ in range(59)]
    pegs = [(gap, dice.choice([*KEYS, dice.randrange(25)])) for gap in gaps]
    stalls = draw_stalls(dice, 2 * sum(gaps))
    free_times = [end for _, end in stalls if end < sum(gaps)]
    strokes = [(at, dice.choice(list(KEYS))) for at in sorted(dice.sample(free_times, 15))]
    return pegs, strokes, stalls


def presses(strokes):
    return [(at, "key", KEYS[bell]) for at, bell in strokes]


def by_the_rules(pegs, strokes=(), stalls=(), start=0):
    """The strikes that README.md's rules call for, found by trying each millisecond in turn."""
    written = list(accumulate(gap for gap, _ in pegs))
    stalled = {at for begin, end in stalls for at in range(begin, end)}
    strikes, clapper_back = [], [0] * 25

    def strike(now, bell):
        if now < clapper_back[bell]:
            return False
        clapper_back[bell] = now + 720 - 25 * bell
        strikes.append((now, bell))
        return True

    note, counted_from, counted_from_at = 0, 0, start
    for now in count(start):
        if note == len(pegs):
            return strikes
        for at, bell in strokes:
            if at == now:
                strike(now, bell)
        while note < len(pegs) and now not in stalled:
            due = counted_from_at + written[note] - written[counted_from]
            if now < due or not strike(now, pegs[note][1]):
                break
            if note == 0 or now > due + 1000:
                counted_from, counted_from_at = note, now
            note += 1


def test_the_first_strike_is_dated_from_when_it_sounded():
    seen = play("0.12.1-1000.14.1")
    assert times(seen) == [0, 1000], seen
    assert seen["shown"] == ["C5 at 0.0 s", "D5 at 1.0 s"], seen


def test_the_review_and_its_link_have_each_strike_when_it_really_sounded():
    for seed in range(4):
        dice = random.Random(seed)
        pegs, strokes, stalls = draw_playing(dice)
        first = PLAY_LINK if seed % 2 == 0 else ("key", "KeyZ")
        seen = play(write_link(pegs), first, presses(strokes), stalls, sound_setup=dice.randint(1, 500))

        assert list(accumulate(gap for gap, _ in pegs_in(seen["link"]))) == times(seen), seed
        for words, (at, bell) in zip(seen["shown"], seen["strikes"], strict=True):
            note, _, seconds, _ = words.split()
            assert note == NOTES[bell] and abs(round(1000 * float(seconds)) - at) <= 50, (seed, words, at)


def test_long_takes_keep_their_lengths_on_a_busy_computer():
    # The page can only run once in every 30 ms.
    stalls = [(at + 1, at + 30) for at in range(0, 60_000, 30)]
    for take, expected in [(scale(), "161 strikes in 40.0 s"), (quick_take(), "240 strikes in 29.9 s")]:
        summary = play(take, stalls=stalls)["summary"]
        assert summary.startswith(expected), summary


def test_the_drum_catches_up_unless_a_note_was_more_than_a_second_late():
    for stall, expected in [
        ((900, 1400), [0, 1400, 2000, 3000, 4000]),
        ((500, 6000), [0, 6000, 7000, 8000, 9000]),
        ((500, 2000), [0, 2000, 2000, 3000, 4000]),
        ((500, 2001), [0, 2001, 3001, 4001, 5001]),
    ]:
        heard = times(play("0.12.1-1000.14.1-1000.16.1-1000.17.1-1000.19.1", stalls=[stall]))
        assert heard == expected, (stall, heard)


def test_any_link_keeps_the_rules_with_a_player_on_a_busy_computer():
    for seed in range(8):
        pegs, strokes, stalls = draw_playing(random.Random(seed))
        seen = play(write_link(pegs), steps=presses(strokes), stalls=stalls, haste=seed % 2)
        assert seen["strikes"] == by_the_rules(pegs, strokes, stalls), seed


def test_any_take_that_is_heard_again_keeps_the_rules():
    for seed in range(2):
        dice = random.Random(seed)
        pegs, _, _ = draw_playing(dice)
        taken = by_the_rules(pegs)
        gaps = [0] + [later - earlier for (earlier, _), (later, _) in pairwise(taken)]
        again = [(gap, bell) for gap, (_, bell) in zip(gaps, taken)]

        start = taken[-1][0] + 1000
        stalls = [(start + begin, start + end) for begin, end in draw_stalls(dice, 2 * start)]
        seen = play(write_link(pegs), steps=[(start, "click", "Hear this take")], stalls=stalls)
        assert seen["strikes"] == taken + by_the_rules(again, stalls=stalls, start=start), seed


def test_every_tune_keeps_the_rules_on_a_busy_computer():
    for seed, title in enumerate(["Westminster Quarters", "Greensleeves", "Frère Jacques", "Carol of the Bells"]):
        pegs = pegs_in(play("", ("click", title))["link"])
        stalls = draw_stalls(random.Random(seed), 60_000)
        assert play("", ("click", title), stalls=stalls)["strikes"] == by_the_rules(pegs, stalls=stalls), title


if __name__ == "__main__":
    chromium.run_tests(globals(), at_once=3)
