#!/usr/bin/env python3
"""Conducts in a browser that has no AudioContext. A page test's always has one."""
from chromium import on_the_podium

WARNING = "This browser won't play the sound here, so the orchestra will mime."

# The taps have stamps of their own, so they're 500 ms apart however busy the machine is.
FOUR_TAPS = """(async () => {
    const start = Math.floor(performance.now())
    for (const timeStamp of [0, 500, 1000, 1500].map(after => start + after)) {
        await new Promise(resolve => setTimeout(resolve, timeStamp - performance.now()))
        for (const type of ["keydown", "keyup"]) {
            const event = new KeyboardEvent(type, { key: " ", code: "Space", bubbles: true })
            document.querySelector("main").dispatchEvent(Object.defineProperty(event, "timeStamp", { value: timeStamp }))
        }
    }
})()"""

with on_the_podium(first_script="delete window.AudioContext") as tab:
    tab.resize(1000, 700)
    tab.wait_until(f'document.querySelector(".toast")?.innerText.includes("{WARNING}")', "the warning shows")
    tab.run(FOUR_TAPS)
    tab.wait_frames(3)
    assert tab.place() == "Bar 2, 1", tab.place()

    tab.click("Stop here")
    tab.wait_for_review()
    figures = tab.run('[...document.querySelectorAll(".figures dd")].map(it => it.textContent)')
    assert figures[1:3] == ["120 bpm", "mf"], figures
