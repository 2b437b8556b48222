#!/usr/bin/env python3
"""One stroke is one beat, even if it curves off the window. A page test's mouse can't leave it."""
import math

from chromium import on_the_podium


def stroke(tab, bulge):
    for y in [300, 200, 150]:
        tab.move_to(60, y)
    for step in range(1, 21):
        tab.move_to(60 - bulge * math.sin(math.pi * step / 20), 150 + 20 * step)
    tab.move_to(60, 530)
    tab.wait_frames(3)


with on_the_podium() as tab:
    stroke(tab, bulge=40)
    assert tab.place() == "Bar 1, 1", tab.place()

    tab.run('document.querySelector(".air").addEventListener("pointerleave", () => window.hasLeft = true)')
    stroke(tab, bulge=75)
    assert tab.run("window.hasLeft"), "the mouse never left the window"
    assert tab.place() == "Bar 1, 2", tab.place()

    stroke(tab, bulge=0)
    assert tab.place() == "Bar 1, 3", tab.place()
