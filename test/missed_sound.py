#!/usr/bin/env python3
"""Whatever the sound has missed, it comes in on just what the orchestra is playing by then."""
from chromium import on_the_podium
from listening import AUDIBLE, EAR, SILENT, SPACE_UP, chord, hold_after, listen, peak, send_keys, wait_for_hold

BEATS, LAST_CHORD = 16, {"B♭", "D", "F"}
SLOW_LOAD = """
const allowed = new Promise(resolve => window.allowLoading = resolve)
const addModule = Worklet.prototype.addModule
Worklet.prototype.addModule = function (...args) { return allowed.then(() => addModule.apply(this, args)) }
"""


def hold_with_sound_stopped(tab, after_beats):
    tab.click("Start over")
    for _ in range(after_beats):
        hold_after(tab, beats=1)
    listen(tab, 2.0)  # The drums die away.
    tab.run("ear.context.suspend()")
    tab.wait_frames(3)
    for _ in range(BEATS - after_beats):
        hold_after(tab, beats=1)
    wait_for_hold(tab)


def resume(tab):
    """The loudest that the synthesizer is as it comes back."""
    start = tab.run("ear.context.currentTime")
    tab.run("ear.context.resume()")
    listen(tab, 1.0)
    return peak(tab.run(f"ear.blocks.filter(it => it.at >= {start})"), of="played")


with on_the_podium(first_script=EAR + SLOW_LOAD) as tab:
    print("a chord that's held while the synthesizer loads is heard once it has", flush=True)
    hold_after(tab, beats=BEATS)
    wait_for_hold(tab)
    assert not tab.run("window.ear")
    tab.run("allowLoading()")
    tab.wait_until("window.ear?.blocks.some(it => it.heard > 0)", "there's a sound")
    listen(tab, 1.0)
    assert (heard := chord(tab)) == LAST_CHORD, heard

    entries = []
    for after_beats in [0, BEATS - 2, BEATS]:
        print(f"so is one that's held after the sound was interrupted at beat {after_beats}", flush=True)
        hold_with_sound_stopped(tab, after_beats)
        entries.append(resume(tab))
        assert (heard := chord(tab)) == LAST_CHORD, heard

    print("the beats that were missed don't burst out with it", flush=True)
    # The chord's own peak varies with how its notes line up. A burst is three times as high.
    assert max(entries) < 2 * min(entries), entries

    for name, end in [
        ("let go", lambda: send_keys(tab, SPACE_UP)),
        ("stopped", lambda: tab.click("Stop here")),
    ]:
        print(f"a chord that was {name} meanwhile isn't heard", flush=True)
        hold_with_sound_stopped(tab, after_beats=0)
        end()
        tab.wait_frames(3)
        assert (played := resume(tab)) < SILENT, played

    print("the next stroke is", flush=True)
    tab.click("Encore")
    hold_after(tab, beats=1)
    wait_for_hold(tab)
    assert peak(listen(tab, 0.5)) > AUDIBLE
