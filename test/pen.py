#!/usr/bin/env python3
"""Conducts with a pen that hovers and touches. A page test has no pen."""
from chromium import on_the_podium
from listening import AUDIBLE, EAR, SILENT, SPACE_UP, hold_after, listen, peak, send_keys


def send(tab, kind, x, y, **more):
    tab.call("Input.dispatchMouseEvent", type=kind, x=x, y=y, pointerType="pen", **more)


def hover(tab, *heights):
    for y in heights:
        send(tab, "mouseMoved", 500, y)
    tab.wait_frames(3)


def touch(tab, x, *heights):
    send(tab, "mouseMoved", x, heights[0])
    send(tab, "mousePressed", x, heights[0], button="left", clickCount=1)
    for y in heights[1:]:
        send(tab, "mouseMoved", x, y, button="left", buttons=1)
    send(tab, "mouseReleased", x, heights[-1], button="left", clickCount=1)
    tab.wait_frames(3)


with on_the_podium() as tab:
    print("a stroke in the air is a beat")
    hover(tab, 300, 200, 400, 390)
    assert tab.place() == "Bar 1, 1", tab.place()

    print("the way back down from a button isn't")
    mute = tab.run('document.querySelector("[aria-label=Mute]").getBoundingClientRect().toJSON()')
    touch(tab, mute["x"] + 10, mute["y"] + 16)
    tab.wait_until('document.querySelector("[aria-label=Unmute]")', "it's muted")
    hover(tab, 100, 200, 300, 290)
    assert tab.place() == "Bar 1, 1", tab.place()

    print("a swipe needs no upbeat")
    touch(tab, 500, 300, 500, 490)
    assert tab.place() == "Bar 1, 2", tab.place()

    print("a pen coming down is a cue, until it's lifted")
    tab.click("Start over")
    hover(tab, 400)
    breathing = 'document.querySelector(".open-mouth")'
    assert not tab.run(f"Boolean({breathing})")
    send(tab, "mousePressed", 500, 400, button="left", clickCount=1)
    tab.wait_until(breathing, "the players breathe")
    send(tab, "mouseReleased", 500, 400, button="left", clickCount=1)
    tab.wait_until(f"!{breathing}", "they relax")
    assert tab.place() == "Bar 1", tab.place()

with on_the_podium(first_script=EAR) as tab:
    tab.resize(1000, 700)
    tab.wait_until("window.ear", "something is connected to the speakers")
    for slides in [False, True]:
        print(f"a hovering pen that touches down {'and slides takes' if slides else 'leaves'} Space's chord")
        tab.click("Start over")
        tab.move_to(-1, -1)
        hover(tab, 400)
        hold_after(tab, beats=1)
        listen(tab, 2.0)
        send(tab, "mousePressed", 500, 400, button="left", clickCount=1)
        if slides:
            send(tab, "mouseMoved", 500, 380, button="left", buttons=1)
        tab.wait_frames(3)
        send_keys(tab, SPACE_UP)
        played = peak(listen(tab, 0.3, after=2.0), of="played")
        assert played > AUDIBLE if slides else played < SILENT, played
        assert tab.place() == "Bar 1, 1", tab.place()
        send(tab, "mouseReleased", 500, 400, button="left", clickCount=1)
