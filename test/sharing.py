#!/usr/bin/env python3
"""Asks the built page for links in a browser that may refuse to copy them."""
import chromium

COPY = ("click", "Copy a link")


def play(steps):
    """Returns how each link begins, and what the page showed after each step."""
    result = chromium.run("sharing", {"steps": steps})
    return f"{result['origin']}/?take=", result["looks"]


def test_a_link_that_the_browser_will_not_copy_is_shown_and_stays():
    steps = [("key", "KeyZ"), ("wait", 500), ("key", "KeyS"), COPY, ("wait", 60_000), ("key", "KeyC")]
    start, looks = play([("clipboard", "refusing")] + steps)
    for look in looks[-3:]:
        assert look == {"links": [start + "0.0.1-500.1.1"], "is_refusal_told": True, "copied": None}, look

    start, looks = play([("clipboard", "willing")] + steps)
    for look in looks[-3:]:
        assert look == {"links": [], "is_refusal_told": False, "copied": start + "0.0.1-500.1.1"}, look


if __name__ == "__main__":
    chromium.run_tests(globals())
