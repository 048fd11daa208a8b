#!/usr/bin/env python3
"""Takes pictures of the built page with forced colors, and measures what can be seen in them."""
import json
import time
from collections import Counter, namedtuple
from contextlib import contextmanager
from functools import cache
from itertools import combinations

import chromium

# These are the least contrasts that WCAG allows for text, and for a drawing.
READABLE, VISIBLE = 4.5, 3

# `color` is the commonest that stands out, and a mark `is_solid` if that fills its outline.
Mark = namedtuple("Mark", "contrast color is_solid")


@cache
def luminance(color):
    parts = [part / 255 for part in color.to_bytes(3, "big")]
    red, green, blue = [part / 12.92 if part <= 0.04045 else ((part + 0.055) / 1.055) ** 2.4 for part in parts]
    return 0.2126 * red + 0.7152 * green + 0.0722 * blue


def contrast(one, other):
    darker, lighter = sorted([luminance(one), luminance(other)])
    return (lighter + 0.05) / (darker + 0.05)


def mark_from(drawn, behind, width):
    most = max(map(contrast, drawn, behind))
    clear = [i for i, pair in enumerate(zip(drawn, behind)) if contrast(*pair) >= VISIBLE]
    if not clear:
        return Mark(most, None, False)
    columns, rows = [i % width for i in clear], [i // width for i in clear]
    area = (max(columns) - min(columns) + 1) * (max(rows) - min(rows) + 1)
    return Mark(most, Counter(drawn[i] for i in clear).most_common(1)[0][0], len(clear) > 0.85 * area)


class Page:
    def __init__(self, send):
        self.send = send

    def call(self, name, *arguments):
        reply = self.send("Runtime.evaluate", expression=f"{name}(...{json.dumps(arguments)})",
                          awaitPromise=True, returnByValue=True)
        assert "exceptionDetails" not in reply, reply
        return reply["result"].get("value")

    def force_colors(self, scheme):
        """`scheme` is "light" or "dark", or None for the ordinary colors."""
        features = {"forced-colors": "active" if scheme else "none", "prefers-color-scheme": scheme or "dark"}
        self.send("Emulation.setEmulatedMedia", features=[{"name": k, "value": v} for k, v in features.items()])
        self.call("settle")

    def pixels(self, boxes):
        left, top = min(box[0] for box in boxes), min(box[1] for box in boxes)
        right, bottom = max(x + w for x, _, w, _ in boxes), max(y + h for _, y, _, h in boxes)
        clip = {"x": left, "y": top, "width": right - left, "height": bottom - top, "scale": 1}
        png = self.send("Page.captureScreenshot", clip=clip)["data"]
        return self.call("pixels", png, [[x - left, y - top, w, h] for x, y, w, h in boxes])

    def texts(self, selector):
        """Each line of text, with its contrast against the commonest color around it."""
        words, boxes = zip(*self.call("textBoxes", selector))
        colors = [Counter(pixels) for pixels in self.pixels(boxes)]
        return [(text, max(contrast(color, found.most_common(1)[0][0]) for color in found))
                for text, found in zip(words, colors)]

    def marks(self, selector):
        """How each match looks, by comparing pictures with and without them."""
        boxes = self.call("markBoxes", selector)
        assert boxes, f"there's no {selector}"
        drawn = self.pixels(boxes)
        self.call("hide", selector)
        behind = self.pixels(boxes)
        self.call("hide", None)
        return list(map(mark_from, drawn, behind, [box[2] for box in boxes]))


@contextmanager
def arpeggio(width):
    with chromium.debugged("contrast") as (address, send):
        page = Page(send)
        send("Emulation.setDeviceMetricsOverride", width=width, height=7000, deviceScaleFactor=1, mobile=False)
        send("Page.navigate", url=address)
        while send("Runtime.evaluate", expression="typeof playArpeggio")["result"].get("value") != "function":
            time.sleep(0.05)
        page.call("playArpeggio")
        yield page


def test_the_chart_the_balance_and_the_chosen_moment_can_be_seen():
    for width in [1280, 390]:
        with arpeggio(width) as page:
            for scheme in ["light", "dark"]:
                page.force_colors(scheme)
                for selector in [".bar", ".beating", ".ghost-bar", ".balance div"]:
                    marks = page.marks(selector)
                    assert all(mark.contrast >= VISIBLE for mark in marks), (width, scheme, selector, marks)
                assert len(marks) == 25
                for panel in ["#review", "#drafts"]:
                    texts = page.texts(f"{panel} .moment[aria-pressed=true] strong")
                    readable = [text for text, found in texts if found >= READABLE]
                    assert readable == ["At 1.5 s", "B4", "C4", "G4"], (width, scheme, panel, texts)


def test_the_kinds_of_bar_look_different_and_match_the_key():
    kinds = {"tierce": ".bar.tierce", "other": ".bar:not(.tierce)", "clash": ".beating", "preview": ".ghost-bar"}
    with arpeggio(1280) as page:
        for scheme in ["light", "dark"]:
            page.force_colors(scheme)
            looks = {}
            for kind, selector in kinds.items():
                [key] = page.marks(f".key .{kind}::before")
                looks[kind] = Counter(mark[1:] for mark in page.marks(selector)).most_common(1)[0][0]
                assert key.contrast >= VISIBLE and key[1:] == looks[kind], (scheme, kind, key, looks[kind])

            # Two that are both solid differ in lightness, so nobody has to tell hues apart.
            for (one, is_one_solid), (other, is_other_solid) in combinations(looks.values(), 2):
                assert is_one_solid != is_other_solid or contrast(one, other) >= VISIBLE, (scheme, looks)


def test_forced_colors_hide_no_text_and_no_drawing_anywhere():
    with arpeggio(1280) as page:
        page.call("slowDraft")
        page.force_colors(None)
        kinds = [(name, mark) for name, mark in page.call("markKinds") if page.marks(mark)[0].contrast >= VISIBLE]
        assert len(kinds) >= 15, kinds

        # The map keeps its own colors, where one label is fainter, and may move by part of a pixel.
        needed = {text: min(0.9 * found, READABLE) for text, found in page.texts("[role=application]")}
        hidden = []
        for scheme in ["light", "dark"]:
            page.force_colors(scheme)
            hidden += [(scheme, text) for text, found in page.texts("body") if found < needed.get(text, READABLE)]
            hidden += [(scheme, name) for name, mark in kinds if page.marks(mark)[0].contrast < VISIBLE]
        assert not hidden, sorted(set(hidden))


if __name__ == "__main__":
    chromium.run_tests(globals(), at_once=2)
