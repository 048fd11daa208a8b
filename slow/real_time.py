#!/usr/bin/env python3
"""Plays two long links in Chromium in real time, which takes over a minute.

    stet build && SITE=site/tmp/site slow/real_time.py
"""
import sys
from pathlib import Path

sys.path.insert(0, str(Path(__file__).parent.parent / "test"))
import chromium
from links import PLAY_LINK, quick_take, scale

for take, count, seconds in [(scale(), 161, 40.0), (quick_take(), 240, 29.9)]:
    summary = chromium.run("drum", {"first": PLAY_LINK, "steps": []}, f"/?take={take}")["summary"]
    print(summary)
    shown_count, _, _, shown_seconds, *_ = summary.split()
    assert int(shown_count) == count and round(abs(float(shown_seconds) - seconds), 1) <= 0.2
