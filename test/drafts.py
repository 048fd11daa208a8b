#!/usr/bin/env python3
"""Reworks takes in the built page, and checks that a draft stays out of the instrument's way."""
import chromium

CHORD = "0.0.1-0.4.1"
FULL_TAKE = "-".join(f"{200 if i and i % 6 == 0 else 0}.{i % 24}.2" for i in range(240))

DRUM_STOPS = ("until", ".sent [aria-pressed=false]")
FORECAST_COMES = ("until", ".forecast[aria-busy=false]")
TAKE_OFFER = ("take_offer",)
REWORK = [("click", "A friend's take"), ("hear",), DRUM_STOPS, ("click", "Rework this take"), FORECAST_COMES]


def play(take, steps, options=""):
    """Returns what the page showed once the take was reworked, and after each of the steps."""
    looks = chromium.run("drafts", {"steps": REWORK + steps}, f"/?take={take}&{options}")["looks"]
    return looks[len(REWORK) - 1:]


def test_playing_neither_works_out_nor_redraws_a_full_draft():
    steps = [("key", "KeyI"), ("click", "A friend's take"), ("key", "KeyZ"), DRUM_STOPS, ("click", "Fountain")]
    first, *_, played, walked, _ = play(FULL_TAKE, steps + [FORECAST_COMES])
    assert played["tones"] > first["tones"], played
    assert (played["asked"], played["redraws"]) == (first["asked"], first["redraws"]), (first, played)
    assert walked["asked"] > first["asked"] and walked["redraws"] > first["redraws"], walked


def test_bells_are_struck_and_changes_are_made_while_a_forecast_is_slow_to_come():
    steps = [("hold",), ("click", "Fountain"), ("click", "Remove this strike"), TAKE_OFFER]
    steps += [("key", "KeyI"), ("click", "Tower door"), ("release",), FORECAST_COMES]
    first, _, _, _, offered, struck, *_, last = play("0.24.0-" + CHORD, steps)
    assert struck["worst"] == first["worst"] and struck["tones"] > offered["tones"], struck

    # The offer was for the draft as it had been, so it wasn't taken.
    assert last["strike"] == "1. C4 at 0.0 s, Medium" and last["worst"].endswith("→ 27"), last


def test_no_change_starts_a_tone():
    labels = ["Change to Hard", "Change to C6", "Next strike", "Widen the gap", "Narrow the gap"]
    labels += ["Remove this strike", "Undo", "Slower", "Faster"]
    changes = [TAKE_OFFER] + [("click", label) for label in labels]
    steps = [step for change in changes for step in [change, FORECAST_COMES]]
    first, *_, last = play(CHORD, steps)
    assert last["strike"] == "2. E4 at 0.0 s, Soft" and last["tones"] == first["tones"] > 0, last


def test_a_full_draft_goes_to_half_speed_while_its_forecast_is_slow_to_come():
    steps = [("hold",)] + [("click", "Slower")] * 5 + [TAKE_OFFER, ("release",), FORECAST_COMES]
    first, *_, last = play(FULL_TAKE, steps)
    was, now = map(int, last["worst"].removeprefix("Worst mud ").split(" → "))
    assert first["worst"] == f"Worst mud {was} → {was}" and now < was, (first, last)

    # The offer was for the old tempo, so it wasn't taken.
    assert (last["tempo"], last["marks"], last["tones"]) == ("Tempo 50%", 0, first["tones"]), last


def test_a_browser_with_no_storage_and_no_worker_can_still_rework_a_take():
    first, _, last = play(CHORD, [("click", "Remove this strike"), FORECAST_COMES], "no_storage&no_worker")
    assert first["worst"] == "Worst mud 27 → 27" and last["worst"] == "Worst mud 27 → 0", last
    assert "won't store" in first["notice"] and "won't store" in last["notice"], last


if __name__ == "__main__":
    chromium.run_tests(globals(), at_once=2)
