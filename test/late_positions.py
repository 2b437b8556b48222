#!/usr/bin/env python3
"""Conducts on a device whose positions reach the page late. A page test's always come at once."""
import json
import math
import random
from pathlib import Path

from chromium import on_the_podium

# A browser holds positions back for the next frame, so none is quite on time.
KEEPING_UP = 25


def swipe(start):
    moves = [(start + 8 * step, "pointermove", 195, 400 + 10 * step) for step in range(1, 21)]
    ending = [(start + 168, kind, 195, 600) for kind in ["pointerup", "pointerleave"]]
    return [(start, "pointerdown", 195, 400)] + moves + ending


def waves(count):
    """It starts at the bottom, with an upbeat."""
    return [(at, "pointermove", 500, round(350 + 150 * math.cos(math.tau * at / 500)))
            for at in range(0, count * 500 + 100, 10)]


def drawn_strokes(draw, device):
    """Three strokes of any size and speed, which turn, stop dead or leave. It gives their bottoms too."""
    movement, bottoms, at = [], [], 0
    interval = draw.choice([4, 8, 16, 33])

    def glide(start, end):
        nonlocal at
        steps = draw.randint(100, 300) // interval
        for step in range(1, steps + 1):
            at += interval
            movement.append((at, "pointermove", 500, start + (end - start) * step // steps))

    y = 690
    for _ in range(3):
        top = draw.randint(100, 300)
        if device == "touch":
            at += 200
            movement.append((at, "pointerdown", 500, top))
        else:
            glide(y, top)
        y = draw.randint(400, 690)
        glide(top, y)
        bottoms.append(y)
        at += draw.choice([0, 300])
        if device == "touch":
            movement += [(at, kind, 500, y) for kind in ["pointerup", "pointerleave"]]
    return movement, bottoms


def press(tab, button):
    tab.run(f"document.querySelector({json.dumps(button)}).click()")


def conduct(tab, device, movement, delay, frame_length=16):
    """The beats of a fresh performance."""
    press(tab, '[aria-label="Start over"]')
    events = [(stamp, stamp + delay, *rest) for stamp, *rest in movement]
    frames = list(range(delay, events[-1][1] + 400, frame_length))
    return tab.run(f"conduct(...{json.dumps([device, events, frames])})")


def review_loudness(tab):
    press(tab, '[aria-label="Stop here"]')
    loudness = tab.run('document.querySelectorAll(".figures dd")[2].textContent')
    press(tab, ".review .primary")
    return loudness


with on_the_podium(first_script=Path("test/device.js").read_text()) as tab:
    tab.move_to(-1, -1)  # The real mouse would be a second pointer.

    tab.resize(390, 800)
    for delay in [0, 70, 150]:
        print(f"twelve swipes that are {delay} ms late")
        beats = conduct(tab, "touch", [event for i in range(12) for event in swipe(500 * i)], delay)
        assert [beat["y"] for beat in beats] == [600] * 12, beats
        assert review_loudness(tab) == "mp"

    print("eight waves that are 150 ms late")
    tab.resize(1000, 700)
    beats = conduct(tab, "mouse", waves(8), 150)
    assert [beat["y"] for beat in beats] == [500] * 8, beats
    assert review_loudness(tab) == "f"

    print("whatever the strokes and the frame rate, a steady delay only puts off their beats")
    draw = random.Random(1)
    for _ in range(40):
        device, delay = draw.choice(["mouse", "pen", "touch"]), draw.choice([150, draw.randint(1, 150)])
        frame_length = draw.choice([8, 16, 33, 100])
        movement, bottoms = drawn_strokes(draw, device)
        prompt, late = (conduct(tab, device, movement, it, frame_length) for it in [0, delay])
        case = (device, delay, frame_length, bottoms, prompt, late)
        assert [beat["y"] for beat in late] == bottoms, case
        assert [beat["mark"] for beat in late] == [beat["mark"] for beat in prompt], case
        assert all(it["at"] <= soonest["at"] + 150 + frame_length for it, soonest in zip(late, prompt)), case
        if delay == 150:
            assert late == [{**beat, "at": beat["at"] + delay} for beat in prompt], case

    print("a delay that grows in mid-stroke isn't a stop, unless it grows by too much")
    for before, after, bottom in [(0, 50, 600), (0, 70, 500), (70, 190, 600), (70, 210, 500)]:
        events = [(stamp, stamp + (before if y <= 500 else after), kind, x, y) for stamp, kind, x, y in swipe(0)]
        press(tab, '[aria-label="Start over"]')
        beats = tab.run(f"conduct(...{json.dumps(['touch', events, list(range(0, 400, 4))])})")
        assert [beat["y"] for beat in beats] == [bottom], (before, after, beats)

    print("on a device that keeps up, a dead stop is a beat on the first frame that's 60 ms past its stamp")
    flick = [(8 * step, "pointermove", 500, y) for step, y in enumerate([300, 200, 300, 400, 500])]
    for delay in range(KEEPING_UP + 1):
        beats = conduct(tab, "mouse", flick, delay, frame_length=4)
        assert len(beats) == 1 and 60 < beats[0]["at"] - flick[-1][0] <= 64, (delay, beats)
