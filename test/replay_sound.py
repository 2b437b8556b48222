#!/usr/bin/env python3
"""Listens to a link's replay at the real speakers, in a page that has made no sound before."""
from chromium import CLIPBOARD, on_the_podium
from listening import AUDIBLE, EAR, SILENT, chord, hold_after, listen, peak, send_keys

with on_the_podium(first_script=EAR + CLIPBOARD) as tab:
    # The first chord is held for long enough to be made out.
    hold_after(tab, beats=1)
    tab.wait_until("window.ear", "something is connected to the speakers")
    listen(tab, 10.0)
    hold_after(tab, beats=1)
    tab.click("Stop here")
    tab.wait_for_review()
    tab.call("Page.navigate", url=tab.copy_link())
    tab.wait_until("!window.copied", "the link has loaded")
    tab.wait_for_review()
    assert not tab.run("Boolean(window.ear)"), "it's connected to the speakers before Listen"

    tab.click("Listen")
    tab.wait_until("window.ear && document.querySelector('.count.lit')", "the first stroke comes")
    listen(tab, 1.3)
    assert (heard := chord(tab)) == {"E♭", "G", "B♭"}, heard

    send_keys(tab, ["keydown", "m"])
    blocks = listen(tab, 0.3, after=0.6)
    assert peak(blocks) < SILENT and peak(blocks, of="played") > AUDIBLE

    tab.call("Input.dispatchKeyEvent", type="rawKeyDown", key="Escape", code="Escape", windowsVirtualKeyCode=27)
    tab.wait_until("ear.blocks.at(-1).played == 0", "it's silent")
    tab.wait_for_review()
