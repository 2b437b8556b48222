#!/usr/bin/env python3
"""Swipes in real time, with real stamps. It needs a machine that's otherwise idle, so the gate leaves it out.

    stet build && SITE=site/tmp/site PYTHONPATH=test slow/slowed_processor.py
"""
import time

from chromium import on_the_podium

WATCH_BEATS = """{
    window.beats = new Map()
    new MutationObserver(() => {
        for (const ring of document.querySelectorAll(".ring")) {
            if (!beats.has(ring)) beats.set(ring, [ring.cy.baseVal.value, document.querySelector(".dynamic").textContent])
        }
    }).observe(document.querySelector(".wand"), { childList: true })
}"""


def twelve_swipes(slowdown, delay):
    with on_the_podium() as tab:
        tab.move_to(-1, -1)
        tab.call("Emulation.setDeviceMetricsOverride", width=390, height=800, deviceScaleFactor=1, mobile=False)
        tab.call("Emulation.setTouchEmulationEnabled", enabled=True)
        tab.call("Emulation.setCPUThrottlingRate", rate=slowdown)
        tab.run(WATCH_BEATS)
        start = time.time() + 1
        for swipe in range(12):
            for step, kind in enumerate(["touchStart"] + ["touchMove"] * 20 + ["touchEnd"]):
                stamp = start + 0.5 * swipe + 0.008 * step
                time.sleep(max(0, stamp + delay - time.time()))
                points = [] if kind == "touchEnd" else [{"x": 195, "y": 400 + 10 * step}]
                tab.send("Input.dispatchTouchEvent", type=kind, touchPoints=points, timestamp=stamp)
        time.sleep(1)
        return tab.run("[...beats.values()]")


for slowdown, delay in [(1, 0), (1, 0.07), (1, 0.15), (4, 0)]:
    beats = twelve_swipes(slowdown, delay)
    print(f"slowed {slowdown} times and {delay} s late: {beats}")
    assert len(beats) == 12
    assert beats.count([600, "mp"]) == 12 if slowdown == 1 else [mark for _, mark in beats].count("mp") >= 11
