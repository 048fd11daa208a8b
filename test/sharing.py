#!/usr/bin/env python3
"""Asks the built page for links in a browser that may refuse to copy them."""
import random

import chromium

COPY = ("click", "Copy a link")


def play(steps):
    """Returns how each link begins, and what the page showed after each step."""
    result = chromium.run("sharing", {"steps": steps})
    return f"{result['origin']}/?take=", result["looks"]


def test_a_link_that_the_browser_will_not_copy_is_shown_and_stays():
    steps = [("key", "KeyZ"), ("wait", 500), ("key", "KeyS"), COPY, ("wait", 60_000), ("key", "KeyC")]
    start, looks = play([("clipboard", "refusing")] + steps)
    for look in looks[-3:]:
        assert look == {"links": [start + "0.0.1-500.1.1"], "is_refusal_told": True, "copied": None}, look

    start, looks = play([("clipboard", "willing")] + steps)
    for look in looks[-3:]:
        assert look == {"links": [], "is_refusal_told": False, "copied": start + "0.0.1-500.1.1"}, look


def test_the_link_of_a_long_take_is_shown_whole_and_is_ready_to_copy():
    steps = [("clipboard", "missing")] + 60 * [("key", "KeyI"), ("wait", 13_999)] + [COPY]
    result = chromium.run("sharing", {"steps": steps})
    link = f"{result['origin']}/?take=0.24.1" + 59 * "-13999.24.1"
    assert result["looks"][-1]["links"] == [link] and result["selected"] == link and result["is_in_view"], result


def test_the_link_of_a_draft_is_shown_beside_it_and_takes_the_place_of_another():
    steps = [("clipboard", "refusing"), ("key", "KeyZ"), ("wait", 500), ("key", "KeyS"), COPY]
    steps += [("click", "Rework this take"), ("until", ".editor"), ("click_in_draft", "Change to Soft")]
    steps += [("click_in_draft", "Copy a link")]
    result = chromium.run("sharing", {"steps": steps})
    link = f"{result['origin']}/?take=0.0.0-500.1.1"
    assert result["looks"][-1] == {"links": [link], "is_refusal_told": True, "copied": None}, result
    assert result["panel"] == "drafts" and result["selected"] == link and result["is_in_view"], result

    steps += [("click", "Delete this draft"), ("click", "Delete"), ("click", "Dismiss this link")]
    _, looks = play(steps)
    assert [len(look["links"]) for look in looks[-2:]] == [1, 0], looks


def test_the_last_link_that_was_asked_for_is_copied_or_else_shown_until_it_is_dismissed():
    dice = random.Random(0)
    choices = [COPY, COPY, ("click_if_shown", "Dismiss this link"), ("click", "End this take"), ("click", "Fountain")]
    choices += [("clipboard", kind) for kind in ["willing", "refusing", "missing"]]
    choices += [("wait", 1000), ("wait", 20_000), ("key", "KeyZ"), ("key", "KeyZ")]
    steps = [("clipboard", "refusing"), ("key", "KeyZ")] + dice.choices(choices, k=150)
    start, looks = play(steps)

    # This is a plain model. Only C4 is struck, and `pegs` has the latest take.
    now, struck_at, is_ended, pegs, shown, copied = 0, -1000, True, [], [], None
    outcomes = set()
    for step, look in zip(steps, looks, strict=True):
        match step:
            case "clipboard", clipboard:
                pass
            case "wait", time:
                now += time
            case "key", _ if now > struck_at:
                is_new = is_ended or now - struck_at >= 14_000
                pegs = ["0.0.1"] if is_new else pegs + [f"{now - struck_at}.0.1"]
                struck_at, is_ended = now, False
            case "click", "End this take":
                is_ended = True
            case "click_if_shown", "Dismiss this link":
                shown = []
            case "click", "Copy a link":
                link = start + "-".join(pegs)
                outcomes.add((clipboard, bool(shown)))
                shown, copied = ([], link) if clipboard == "willing" else ([link], copied)
        assert look == {"links": shown, "is_refusal_told": bool(shown), "copied": copied}, (step, look)

    # Each kind of clipboard was asked both while a link was showing and while none was.
    assert len(outcomes) == 6, outcomes


if __name__ == "__main__":
    chromium.run_tests(globals())
