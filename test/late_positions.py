#!/usr/bin/env python3
"""Conducts on a device whose positions reach the page late. A page test's always come at once."""
import json
import math
from pathlib import Path

from chromium import on_the_podium


def swipe(start):
    moves = [(start + 8 * step, "pointermove", 195, 400 + 10 * step) for step in range(1, 21)]
    ending = [(start + 168, kind, 195, 600) for kind in ["pointerup", "pointerleave"]]
    return [(start, "pointerdown", 195, 400)] + moves + ending


def waves(count):
    """It starts at the bottom, with an upbeat."""
    return [(at, "pointermove", 500, round(350 + 150 * math.cos(math.tau * at / 500)))
            for at in range(0, count * 500 + 100, 10)]


def resize(tab, width, height):
    tab.call("Emulation.setDeviceMetricsOverride", width=width, height=height, deviceScaleFactor=1, mobile=False)
    tab.wait_until(f'document.querySelector(".air svg").viewBox.baseVal.width == {width}', "it's resized")


def press(tab, button):
    tab.run(f"document.querySelector({json.dumps(button)}).click()")


def conduct(tab, device, movement, delay, frame_length=16):
    """The beats of a fresh performance."""
    press(tab, '[aria-label="Start over"]')
    events = [(stamp, stamp + delay, *rest) for stamp, *rest in movement]
    frames = list(range(frame_length, events[-1][1] + 600, frame_length))
    return tab.run(f"conduct(...{json.dumps([device, events, frames])})")


def review_loudness(tab):
    press(tab, '[aria-label="Stop here"]')
    loudness = tab.run('document.querySelectorAll(".figures dd")[2].textContent')
    press(tab, ".review .primary")
    return loudness


with on_the_podium(first_script=Path("test/device.js").read_text()) as tab:
    tab.move_to(-1, -1)  # The real mouse would be a second pointer.

    resize(tab, 390, 800)
    for delay in [0, 70, 150]:
        print(f"twelve swipes that are {delay} ms late")
        beats = conduct(tab, "touch", [event for i in range(12) for event in swipe(500 * i)], delay)
        assert [beat["y"] for beat in beats] == [600] * 12, beats
        assert review_loudness(tab) == "mp"

    print("eight waves that are 150 ms late")
    resize(tab, 1000, 700)
    beats = conduct(tab, "mouse", waves(8), 150)
    assert [beat["y"] for beat in beats] == [500] * 8, beats
    assert review_loudness(tab) == "f"
