# Reviews

Bugs 1, 2, 6, 7 and 9 have since been fixed, and 8 is now the rule in README.md. The rest are open.

## 2027-01-09, of 2a9f77b

I read the rules, the recordings and the page's state, and drove the built site in Chromium, in real
time, with a mouse, fingers, keys and the clipboard. I had no real phone, pen or input method.

These held up: 19 odd dedications (controls, right-to-left text, joined emoji, several kinds of line
break, 400,000 characters), the four buttons at six window sizes under repeated toasts, a refused
copy, a blocked storage, damaged links, Back and Forward between links, and a resting thumb.

### Bugs, worst first

Each starts on the waltz, Op. 1, at 1000 by 700 unless it says otherwise.

**1. On a slow device, the beat comes partway down a swipe, and equal swipes get any loudness.**

- Input: at 390 by 800, slow Chromium's CPU four times (`Emulation.setCPUThrottlingRate`), which
  leaves it 30 frames a second. Swipe twelve times from (195, 400) to (195, 600), twice a second,
  moving 10 pixels every 8 ms. By the events' own stamps, the finger never paused for over 16 ms.
- Right: each beat at y = 600, with a loudness of 37, and "mp" in the review, as at full speed.
  SPEC.md finds the beat "at the bottom of each baton stroke" and takes "loudness from its size", and
  README.md says that there's no beat while the baton sinks 2 pixels in every 60 ms.
- Seen: beats as high as y = 440, and loudnesses of 15, 19, 17, 1, 19, 1, 15, 19, 15, 37, 1 and 19 in
  the link. The review says "pp to mp". The number of beats is right. All four such runs went wrong,
  and so did one of six at full speed.
- To see it without slowing anything, stamp each event 70 ms before it's sent, as if it had been that
  long on its way. Every swipe is then pp. So are mouse waves between y = 200 and 500, which should
  be f, and their beats come near the top, at y = 232 to 252. With 30 ms the waves are right.

**2. A stopped performance's replay ends in a swell that came long after the last stroke.**

- Input: give four waves between (500, 500) and (500, 600), which read as p. Keep still for 5 seconds,
  move up to "Stop here" and press it. Press Listen.
- Right: the last chord stays p. README.md says that the last stroke "keeps what its chord did in its
  first 2 seconds", in which the synthesizer's peak stayed under 0.10.
- Seen: the chord rises to ff within those 2 seconds, with a peak of 0.45. The link holds that swell
  too. By key it's the same: hold the last Space at pp for 4 seconds, press ↑ five times and stop.
- A silence in those 2 seconds can be lost as well. Leave the window from about 0.6 to 1.4 seconds
  after the last stroke, hold for 3 more, and rest on "Stop here" before pressing it. The link has
  no silence.

**3. After some pastes, Undo doesn't bring the dedication back, and can add deleted text to it.**

- Input: type `For Mum` in the box, select it all, paste `For Dad`, a line break and `from Cam`, and
  press Ctrl+Z.
- Right: `For Mum`, as after a paste with no line break.
- Seen: still `For Dad from Cam` after three presses, so what was typed is lost. A paste of 121 W's
  can't be undone either. If `For Mum` is deleted with Backspace before the two lines are pasted,
  Ctrl+Z gives `For Dad from CamFor Mum`, which the box never held.

**4. Coming down from "Back to the podium" plays a beat.**

- Input: give two waves, raise the mouse 60 pixels, and press `?`. Click "Back to the podium", and
  move the mouse 60 pixels straight down.
- Right: still bar 1, beat 2. README.md says that a pointer needs an upbeat after a button, and it
  does when the toolbar's button opened the keys.
- Seen: bar 1, beat 3.

**5. A silence from hiding the tab comes back nearly 2 seconds late.**

- Input: tap Space four times, 1.1 seconds apart. Switch to another tab 0.1 seconds after the last,
  and come back 3 seconds later. Tap once more, stop, and press Listen.
- Right: the fourth beat is cut off as it was live, where it had died away within half a second.
  README.md says that a silence "starts and ends when it did, within 40 ms".
- Seen: it plays at full strength for a second, and is silent only after 2.

### For the owner to decide

README.md names each of these, and I saw each happen.

- **Escape in the dedication's box closes the review,** without asking, and what was typed is gone.
  If the browser couldn't keep the performance, Escape loses that too.
- **A thumb that slips 10 pixels stops being a resting one.** Swipes still give their beats, but the
  violins light up, and the chord is held after the last swipe in place of dying away.
- **A link with a full stop or a bracket after it is called damaged,** though all of it is there, and
  a mail or chat program may well include one. So is `?style=march&opus=12#`.
- **The box can take fewer than the ticket's 120 characters,** and says so. A whole march with a
  swell and a silence on every beat leaves room for 95 emoji. If each wait is also a minute long,
  it's 57 emoji or 76 Chinese characters. Few will conduct like that.
- **At a slow tempo, a hold of over 2 seconds changes the tempo.** At 40 a minute, one of 2.5 seconds
  makes it 33, and the review shows no pause.

## 2027-01-09, a second review, of cdf2fa8

The code is as it was for the review above, whose bugs I didn't try again. I looked where it didn't:
the composer, the keys and the mouse together, the first screen, Past performances, and a browser
that's set up differently. I drove the built site in Chromium, in real time, with no real phone.

These held up:

- All 19,998 pieces. Each stays in range, has a whole chord on every beat, and ends in silence.
- A whole march by mouse. Its 154 strokes gave 154 beats, and its replay took as long as it should.
- Plain http, where the page mimes, keeps a performance, and copies a link that pastes.
- Leaving in mid-piece and coming Back, a swipe that starts on a fading spotlight, double clicks on
  five buttons, a double tap and a held Enter on Remove, and too much text dropped into the box.

### Bugs, worst first

Each starts on the waltz, Op. 1, at 1000 by 700 unless it says otherwise.

**6. A nudge of the mouse turns a chord that Space holds from pp to ff, and it then won't stop.**

- Input: pick up the baton, move the mouse out of the way to (500, 100), and press ↓ three times.
  Tap Space three times, and hold a fourth. After 2 seconds, move the mouse one pixel sideways. Then
  let Space go.
- Right: the chord stays pp, and dies away when Space is let go, as README.md's table says and as it
  does with no nudge. Nobody raised the baton, and one pixel is a tremor.
- Seen: the synthesizer's peak jumps from 0.05 to 0.23. The chord is still sounding 5 seconds after
  Space is let go, and the link holds a swell to ff and no silence.
- A nudge just after letting go spoils a silent pause too. With the mouse at (500, 450), tap Space
  six times and nudge it 1.3 seconds later. The chord had died away, but it comes back, and is still
  held 8 seconds on.

**7. Shift and Space can throw the performance away.**

- Input: click "Start over", tap Space ten times, and then tap it once with Shift down.
- Right: a beat, or nothing, as when no button has been clicked. Space by itself beats, and doesn't
  press the button that was last clicked.
- Seen: it presses "Start over". The stand goes from bar 4 back to bar 1, and nothing is kept.

**8. Space takes the lean away from the pointer.**

- Input: rest the mouse over the violins, at (100, 450), for 2 seconds. Tap Space eight times, twice
  a second, and press no arrow key.
- Right: all eight beats favor the violins. README.md says that the lean "follows the pointer or the
  arrow keys, whichever was used last".
- Seen: the first favors the violins, the second the woodwinds, and the other six nobody.

**9. After Copy link and Encore, the message blocks the baton.**

- Input: in a review, press Copy link and then Encore at once. Give two waves over the low strings,
  between (850, 450) and (850, 660), and keep still at the bottom.
- Right: the chord is held, as it is at that spot once the message has gone. SPEC.md says that "a
  held baton sustains the chord".
- Seen: the message has moved down to that corner. The chord dies away, and the stand says that
  they're waiting. The message was still there 15 seconds later. At 390 by 800 it covers the stand's
  prompt and readings.

**10. Forward shows a different piece from the one that the address names.**

- Input: open a link to a performance of the waltz, Op. 1. Paste one of the march, Op. 12, over it,
  and press "Conduct it yourself". Go Back, and then Forward.
- Right: the march, since the address is `?style=march&opus=12`. README.md says that "the address
  names the piece, … so a link gives a friend the same one".
- Seen: the first screen has the waltz, and "Pick up the baton" plays it.

**11. The first screen can't be scrolled, so a small window loses the top of it.**

- Input: open the page at 342 by 160, which is about a laptop's window at 400% zoom. Turn the wheel.
- Right: the choices can be reached.
- Seen: Waltz, March and "Another piece" stay above the window, as do all but 3 pixels of "Pick up
  the baton". At 568 by 260, a small phone on its side with one past performance, it's "This link is
  damaged" that's out of sight.

**12. In a high contrast theme, the review is see-through.**

- Input: open a whole march's link with `forced-colors: active` and a light scheme.
- Right: a chart that can be read.
- Seen: it's drawn straight over the players, and its scales and passages can hardly be made out.
  The legend's dots are all one color, in the dark scheme too.

**13. "This link is damaged" can outlast the link.**

- Input: open `?style=waltz&opus=1#`, give a short performance, and leave its review by Escape.
- Right: no warning, since the `#` has gone from the address.
- Seen: the first screen still says that the link is damaged.

### For the owner to decide

- **One beat is enough to make a favorite.** "Pick up the baton" lies in the brass's part of the
  stage. Click it, let the mouse slip a pixel, and conduct by Space alone. The first beat favors the
  brass, and the notice says "The brass will be insufferable for weeks". Mending bug 8 as README.md
  reads would give the brass every beat of such a performance, so decide the two together.
- **Start over discards a performance without asking,** as README.md says. It's next to "Stop here",
  and it's what makes bug 7 costly.
