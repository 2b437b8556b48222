#!/usr/bin/env python3
"""Listens to what reaches the real speakers."""
from chromium import on_the_podium
from listening import AUDIBLE, EAR, SILENT, SPACE_UP, chord, hold_after, listen, peak, send_keys, wait_for_hold


def it_is_silent_until_the_first_stroke(tab):
    assert peak(listen(tab, 1.0)) == 0


def a_held_stroke_sounds_the_first_chord(tab):
    hold_after(tab, beats=1)
    wait_for_hold(tab)
    assert (heard := chord(tab)) == {"E♭", "G", "B♭"}, heard


def the_sound_arrives_before_its_echo(tab):
    """The limiter takes 6 ms, and the first echo 15 more."""
    delay = tab.run("ear.blocks.find(it => it.heard > 1e-5).at - ear.blocks.find(it => it.played > 1e-5).at")
    assert delay < 0.015, delay


def the_mute_silences_it_and_gives_it_back(tab):
    send_keys(tab, ["keydown", "m"])
    blocks = listen(tab, 0.3, after=0.6)
    assert peak(blocks) < SILENT and peak(blocks, of="played") > AUDIBLE
    send_keys(tab, ["keydown", "m"])
    assert peak(listen(tab, 0.3, after=0.3)) > AUDIBLE


def the_mute_lasts_into_the_next_performance(tab):
    tab.click("Mute")
    tab.click("Start over")
    hold_after(tab, beats=1)
    wait_for_hold(tab)
    blocks = listen(tab, 0.3, after=0.6)
    assert peak(blocks) < SILENT and peak(blocks, of="played") > AUDIBLE
    tab.click("Unmute")


def strokes_in_one_frame_are_played_in_order(tab):
    """Six bars go in one batch. In any other order, some parts would be left on other chords."""
    tab.click("Start over")
    hold_after(tab, beats=16)
    assert tab.place() == "Bar 6, 1", tab.place()
    wait_for_hold(tab)
    listen(tab, 2.0)
    assert (heard := chord(tab)) == {"B♭", "D", "F"}, heard


def a_silent_pause_outlasts_the_upbeat(tab):
    send_keys(tab, SPACE_UP)
    listen(tab, 1.0, after=2.0)
    for y in [500, 300, 100]:
        tab.move_to(500, y)
    assert peak(listen(tab, 1.0), of="played") < SILENT
    assert tab.place() == "Bar 6, 1", tab.place()


def the_loudest_chord_is_limited(tab):
    send_keys(tab, *[["keydown", key] for key in ["ArrowUp", "ArrowUp", "c", "ArrowRight", "ArrowRight"]])
    hold_after(tab, beats=115 - 16)
    assert tab.place() == "Bar 39, 1", tab.place()
    blocks = listen(tab, 8.0)
    assert 0.3 < peak(blocks) < 1.0, peak(blocks)


def stopping_leaves_an_echo_and_then_silence(tab):
    tab.click("Stop here")
    tab.wait_until("ear.blocks.at(-1).played == 0 && ear.blocks.at(-1).heard < 1e-9", "it's silent")
    tail = tab.run("ear.blocks.slice(ear.blocks.findLastIndex(it => it.played > 0))")
    assert any(block["at"] > tail[0]["at"] + 0.1 and block["heard"] > 1e-6 for block in tail)


with on_the_podium(first_script=EAR) as tab:
    tab.wait_until("window.ear", "something is connected to the speakers")
    for check in [
        it_is_silent_until_the_first_stroke,
        a_held_stroke_sounds_the_first_chord,
        the_sound_arrives_before_its_echo,
        the_mute_silences_it_and_gives_it_back,
        the_mute_lasts_into_the_next_performance,
        strokes_in_one_frame_are_played_in_order,
        a_silent_pause_outlasts_the_upbeat,
        the_loudest_chord_is_limited,
        stopping_leaves_an_echo_and_then_silence,
    ]:
        print(check.__name__.replace("_", " "), flush=True)
        check(tab)
