"""Conducts by key, and listens to the real speakers. It goes by the audio clock, so a slow machine will do."""
import json
from pathlib import Path

EAR = Path("test/ear.js").read_text()
NOTES = ["C", "D♭", "D", "E♭", "E", "F", "G♭", "G", "A♭", "A", "B♭", "B"]
AUDIBLE, SILENT = 0.02, 0.0001
SPACE_DOWN, SPACE_UP = ["keydown", " "], ["keyup", " "]


def send_keys(tab, *events):
    tab.run(f"sendKeys(...{json.dumps(events)})")
    tab.wait_frames(3)


def hold_after(tab, beats):
    send_keys(tab, *[SPACE_DOWN, SPACE_UP] * (beats - 1), SPACE_DOWN)


def wait_for_hold(tab):
    tab.wait_until('document.querySelector(".prompt").textContent == "Holding the chord"', "it's held")


def listen(tab, seconds, after=0.0):
    """Each block's peak, as the synthesizer `played` it and as it's `heard` at the speakers."""
    start = tab.run("ear.context.currentTime") + after
    tab.wait_until(f"ear.blocks.at(-1)?.at >= {start + seconds}", "the sound's clock has moved on")
    return tab.run(f"ear.blocks.filter(it => {start} <= it.at && it.at <= {start + seconds})")


def peak(blocks, of="heard"):
    return max(block[of] for block in blocks)


def chord(tab):
    """The three strongest notes, over about two seconds."""
    totals = [0] * 12
    for _ in range(6):
        assert peak(listen(tab, 0.3)) > AUDIBLE
        totals = [sum(pair) for pair in zip(totals, tab.run("ear.strengths()"))]
    return {note for _, note in sorted(zip(totals, NOTES))[-3:]}
