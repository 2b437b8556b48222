#!/usr/bin/env python3
"""Listens to what reaches the real speakers. It goes by the audio clock, so a slow machine will do."""
import json
from pathlib import Path

from chromium import on_the_podium

NOTES = ["C", "D♭", "D", "E♭", "E", "F", "G♭", "G", "A♭", "A", "B♭", "B"]
AUDIBLE, SILENT = 0.02, 0.0001
SPACE_DOWN, SPACE_UP = ["keydown", " "], ["keyup", " "]


def send_keys(tab, *events):
    tab.run(f"sendKeys(...{json.dumps(events)})")
    tab.wait_frames(3)


def hold_after(tab, beats):
    send_keys(tab, *[SPACE_DOWN, SPACE_UP] * (beats - 1), SPACE_DOWN)


def wait_for_hold(tab):
    tab.wait_until('document.querySelector(".prompt").textContent == "Holding the chord"', "it's held")


def listen(tab, seconds, after=0.0):
    """Each block's peak, as the synthesizer `played` it and as it's `heard` at the speakers."""
    start = tab.run("ear.context.currentTime") + after
    tab.wait_until(f"ear.blocks.at(-1)?.at >= {start + seconds}", "the sound's clock has moved on")
    return tab.run(f"ear.blocks.filter(it => {start} <= it.at && it.at <= {start + seconds})")


def peak(blocks, of="heard"):
    return max(block[of] for block in blocks)


def chord(tab):
    """The three strongest notes, over about two seconds."""
    totals = [0] * 12
    for _ in range(6):
        assert peak(listen(tab, 0.3)) > AUDIBLE
        totals = [sum(pair) for pair in zip(totals, tab.run("ear.strengths()"))]
    return {note for _, note in sorted(zip(totals, NOTES))[-3:]}


def it_is_silent_until_the_first_stroke(tab):
    assert peak(listen(tab, 1.0)) == 0


def a_held_stroke_sounds_the_first_chord(tab):
    hold_after(tab, beats=1)
    wait_for_hold(tab)
    assert (heard := chord(tab)) == {"E♭", "G", "B♭"}, heard


def the_sound_arrives_before_its_echo(tab):
    """The limiter takes 6 ms, and the first echo 15 more."""
    delay = tab.run("ear.blocks.find(it => it.heard > 1e-5).at - ear.blocks.find(it => it.played > 1e-5).at")
    assert delay < 0.015, delay


def the_mute_silences_it_and_gives_it_back(tab):
    send_keys(tab, ["keydown", "m"])
    blocks = listen(tab, 0.3, after=0.6)
    assert peak(blocks) < SILENT and peak(blocks, of="played") > AUDIBLE
    send_keys(tab, ["keydown", "m"])
    assert peak(listen(tab, 0.3, after=0.3)) > AUDIBLE


def the_mute_lasts_into_the_next_performance(tab):
    tab.click("Mute")
    tab.click("Start over")
    hold_after(tab, beats=1)
    wait_for_hold(tab)
    blocks = listen(tab, 0.3, after=0.6)
    assert peak(blocks) < SILENT and peak(blocks, of="played") > AUDIBLE
    tab.click("Unmute")


def strokes_in_one_frame_are_played_in_order(tab):
    """Six bars go in one batch. In any other order, some parts would be left on other chords."""
    tab.click("Start over")
    hold_after(tab, beats=16)
    assert tab.place() == "Bar 6, 1", tab.place()
    wait_for_hold(tab)
    listen(tab, 2.0)
    assert (heard := chord(tab)) == {"B♭", "D", "F"}, heard


def the_loudest_chord_is_limited(tab):
    send_keys(tab, *[["keydown", key] for key in ["ArrowUp", "ArrowUp", "c", "ArrowRight", "ArrowRight"]])
    hold_after(tab, beats=115 - 16)
    assert tab.place() == "Bar 39, 1", tab.place()
    blocks = listen(tab, 8.0)
    assert 0.3 < peak(blocks) < 1.0, peak(blocks)


def stopping_leaves_an_echo_and_then_silence(tab):
    tab.click("Stop here")
    tab.wait_until("ear.blocks.at(-1).played == 0 && ear.blocks.at(-1).heard < 1e-9", "it's silent")
    tail = tab.run("ear.blocks.slice(ear.blocks.findLastIndex(it => it.played > 0))")
    assert any(block["at"] > tail[0]["at"] + 0.1 and block["heard"] > 1e-6 for block in tail)


def strokes_during_an_interruption_do_not_burst_out_after_it(tab):
    tab.click("Encore")
    tab.wait_frames(3)
    tab.run("ear.context.suspend()")
    hold_after(tab, beats=4)
    wait_for_hold(tab)
    tab.run("ear.context.resume()")
    assert peak(listen(tab, 1.0)) < SILENT
    hold_after(tab, beats=1)
    wait_for_hold(tab)
    assert peak(listen(tab, 0.5)) > AUDIBLE


with on_the_podium(first_script=Path("test/ear.js").read_text()) as tab:
    tab.wait_until("window.ear", "something is connected to the speakers")
    for check in [
        it_is_silent_until_the_first_stroke,
        a_held_stroke_sounds_the_first_chord,
        the_sound_arrives_before_its_echo,
        the_mute_silences_it_and_gives_it_back,
        the_mute_lasts_into_the_next_performance,
        strokes_in_one_frame_are_played_in_order,
        the_loudest_chord_is_limited,
        stopping_leaves_an_echo_and_then_silence,
        strokes_during_an_interruption_do_not_burst_out_after_it,
    ]:
        print(check.__name__.replace("_", " "), flush=True)
        check(tab)

print("a chord that's held while the synthesizer loads is heard once it has")
SLOW_LOAD = """
const allowed = new Promise(resolve => window.allowLoading = resolve)
const addModule = Worklet.prototype.addModule
Worklet.prototype.addModule = function (...args) { return allowed.then(() => addModule.apply(this, args)) }
"""
with on_the_podium(first_script=Path("test/ear.js").read_text() + SLOW_LOAD) as tab:
    hold_after(tab, beats=16)
    wait_for_hold(tab)
    assert not tab.run("window.ear")
    tab.run("allowLoading()")
    tab.wait_until("window.ear?.blocks.some(it => it.heard > 0)", "there's a sound")
    listen(tab, 1.0)
    assert (heard := chord(tab)) == {"B♭", "D", "F"}, heard

print("a chord that's held through an interruption is heard after it")
with on_the_podium(first_script=Path("test/ear.js").read_text()) as tab:
    tab.wait_until("window.ear", "something is connected to the speakers")
    hold_after(tab, beats=1)
    wait_for_hold(tab)
    tab.run("ear.context.suspend()")
    tab.wait_frames(5)
    tab.run("ear.context.resume()")
    assert (heard := peak(listen(tab, 0.5, after=2.0))) > AUDIBLE, heard
