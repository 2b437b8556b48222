#!/usr/bin/env python3
"""Types in the dedication's box with a caret and an input method, which a page test doesn't have."""
from chromium import CLIPBOARD, on_the_podium
from listening import EAR, hold_after

BOX = 'document.querySelector(".dedication-box input")'


def select(tab, start, end):
    tab.run(f"{BOX}.focus(), {BOX}.setSelectionRange({start}, {end})")


def enter(tab, text):
    tab.call("Input.insertText", text=text)


def compose(tab, text):
    tab.call("Input.imeSetComposition", text=text, selectionStart=len(text), selectionEnd=len(text))


def expect(tab, text, caret, is_cut):
    """The caret is in the browser's units, of which an emoji takes two."""
    tab.wait_frames(2)
    shown = tab.run(f'[{BOX}.value, {BOX}.selectionEnd, Boolean(document.querySelector(".dedication-box p"))]')
    assert shown == [text, caret, is_cut], shown


with on_the_podium(first_script=EAR + CLIPBOARD) as tab:
    hold_after(tab, beats=3)
    tab.click("Stop here")
    tab.wait_for_review()
    rest = "W" * 116

    # Only what's being entered is turned away, and the caret stays with it.
    select(tab, 0, 0)
    enter(tab, "🎻" + rest)
    select(tab, 2, 2)
    enter(tab, "🎺🥁🎷🎹")
    expect(tab, "🎻🎺🥁🎷" + rest, 8, True)
    enter(tab, "x")
    expect(tab, "🎻🎺🥁🎷" + rest, 8, True)

    # Thirteen letters spell four characters, which just fit.
    select(tab, 0, 8)
    for size in range(1, 14):
        compose(tab, "shengrikuaile"[:size])
        expect(tab, "shengrikuaile"[:size] + rest, size, False)
    enter(tab, "生日快乐")
    expect(tab, "生日快乐" + rest, 4, False)

    select(tab, 2, 4)
    compose(tab, "kuailea")
    enter(tab, "快乐啊")
    expect(tab, "生日快乐" + rest, 4, True)

    # A word that's still being spelled is sent as it stands, and spaces within the line are shown.
    select(tab, 0, 120)
    enter(tab, "For   ")
    compose(tab, "Mum")
    tab.call("Page.navigate", url=tab.copy_link())
    tab.wait_until('document.querySelector(".dedication")', "the link opens")
    assert (shown := tab.run('document.querySelector(".dedication").innerText')) == "For   Mum", shown
