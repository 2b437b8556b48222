# Reviews

## 2027-01-09, of 2a9f77b

I read the rules, the recordings and the page's state, and drove the built site in Chromium, in real
time, with a mouse, fingers, keys and the clipboard. I had no real phone, pen or input method.

These held up: 19 odd dedications (controls, right-to-left text, joined emoji, several kinds of line
break, 400,000 characters), the four buttons at six window sizes under repeated toasts, a refused
copy, a blocked storage, damaged links, Back and Forward between links, and a resting thumb.

### Bugs, worst first

Each starts on the waltz, Op. 1, at 1000 by 700 unless it says otherwise.

**1. On a slow device, the beat comes partway down a swipe, and equal swipes get any loudness.**

- Input: at 390 by 800, slow Chromium's CPU four times (`Emulation.setCPUThrottlingRate`), which
  leaves it 30 frames a second. Swipe twelve times from (195, 400) to (195, 600), twice a second,
  moving 10 pixels every 8 ms. By the events' own stamps, the finger never paused for over 16 ms.
- Right: each beat at y = 600, with a loudness of 37, and "mp" in the review, as at full speed.
  SPEC.md finds the beat "at the bottom of each baton stroke" and takes "loudness from its size", and
  README.md says that there's no beat while the baton sinks 2 pixels in every 60 ms.
- Seen: beats as high as y = 440, and loudnesses of 15, 19, 17, 1, 19, 1, 15, 19, 15, 37, 1 and 19 in
  the link. The review says "pp to mp". The number of beats is right. All four such runs went wrong,
  and so did one of six at full speed.
- To see it without slowing anything, stamp each event 70 ms before it's sent, as if it had been that
  long on its way. Every swipe is then pp. So are mouse waves between y = 200 and 500, which should
  be f, and their beats come near the top, at y = 232 to 252. With 30 ms the waves are right.

**2. A stopped performance's replay ends in a swell that came long after the last stroke.**

- Input: give four waves between (500, 500) and (500, 600), which read as p. Keep still for 5 seconds,
  move up to "Stop here" and press it. Press Listen.
- Right: the last chord stays p. README.md says that the last stroke "keeps what its chord did in its
  first 2 seconds", in which the synthesizer's peak stayed under 0.10.
- Seen: the chord rises to ff within those 2 seconds, with a peak of 0.45. The link holds that swell
  too. By key it's the same: hold the last Space at pp for 4 seconds, press ↑ five times and stop.
- A silence in those 2 seconds can be lost as well. Leave the window from about 0.6 to 1.4 seconds
  after the last stroke, hold for 3 more, and rest on "Stop here" before pressing it. The link has
  no silence.

**3. After some pastes, Undo doesn't bring the dedication back, and can add deleted text to it.**

- Input: type `For Mum` in the box, select it all, paste `For Dad`, a line break and `from Cam`, and
  press Ctrl+Z.
- Right: `For Mum`, as after a paste with no line break.
- Seen: still `For Dad from Cam` after three presses, so what was typed is lost. A paste of 121 W's
  can't be undone either. If `For Mum` is deleted with Backspace before the two lines are pasted,
  Ctrl+Z gives `For Dad from CamFor Mum`, which the box never held.

**4. Coming down from "Back to the podium" plays a beat.**

- Input: give two waves, raise the mouse 60 pixels, and press `?`. Click "Back to the podium", and
  move the mouse 60 pixels straight down.
- Right: still bar 1, beat 2. README.md says that a pointer needs an upbeat after a button, and it
  does when the toolbar's button opened the keys.
- Seen: bar 1, beat 3.

**5. A silence from hiding the tab comes back nearly 2 seconds late.**

- Input: tap Space four times, 1.1 seconds apart. Switch to another tab 0.1 seconds after the last,
  and come back 3 seconds later. Tap once more, stop, and press Listen.
- Right: the fourth beat is cut off as it was live, where it had died away within half a second.
  README.md says that a silence "starts and ends when it did, within 40 ms".
- Seen: it plays at full strength for a second, and is silent only after 2.

### For the owner to decide

README.md names each of these, and I saw each happen.

- **Escape in the dedication's box closes the review,** without asking, and what was typed is gone.
  If the browser couldn't keep the performance, Escape loses that too.
- **A thumb that slips 10 pixels stops being a resting one.** Swipes still give their beats, but the
  violins light up, and the chord is held after the last swipe in place of dying away.
- **A link with a full stop or a bracket after it is called damaged,** though all of it is there, and
  a mail or chat program may well include one. So is `?style=march&opus=12#`.
- **The box can take fewer than the ticket's 120 characters,** and says so. A whole march with a
  swell and a silence on every beat leaves room for 95 emoji. If each wait is also a minute long,
  it's 57 emoji or 76 Chinese characters. Few will conduct like that.
- **At a slow tempo, a hold of over 2 seconds changes the tempo.** At 40 a minute, one of 2.5 seconds
  makes it 33, and the review shows no pause.
