# The Armchair Conductor

This is a web page for someone who conducts from the couch. Wave the pointer like a baton, and a
small orchestra follows your beat. It plays a waltz or a march that's composed from a seed, and
every sound is synthesized in the page. At the end you get a chart of your performance and a notice
from the critic, and you can hear it again, keep it and send it.

It's written in Stet, whose pages are experimental, and it has only been tried in Chromium.

## Conduct a first piece

Start the page from the top of the project.

    stet run --watch

1. Open <http://127.0.0.1:8080/?style=waltz&opus=1>. Anyone who opens this address gets "Waltz of
   the Threadbare Lampshade", and `?style=march&opus=12` names another piece.
2. Press **Pick up the baton**.
3. Tap Space four times, about twice a second. Each tap plays one beat, so the stand reaches the
   first beat of bar 2, and reads your strokes as *mf* and smooth.
4. Press **Stop here**, at the top right. The review's headline is "Maestro Leaves to Put the Kettle
   On".
5. Press **Listen** to hear it again, or **Encore** to try it with the pointer. The whole waltz
   takes 116 strokes.

The sound needs https or localhost. Without it, the page says so and the orchestra mimes.

## How to conduct

You can use a mouse with no button held, a finger, a pen or the keys. The advice on the stand is
only advice, and nothing is scored.

| To | With a pointer | With keys |
|-|-|-|
| Play a beat | Lift the baton and bring it down. The beat is where it turns or stops | Space |
| Play louder | Make a taller stroke. Moving sideways only leans | ↑ and ↓ |
| Play crisply | Flick it down, in place of a smooth wave | C, which has nothing between crisp and smooth |
| Bring a section forward | Beat over it | ← and → |
| Sustain the chord | Keep still, clear of any button or message. Raise the baton to swell it | Hold Space, and ↑ to swell it |
| Pause in silence | Take the baton off the window | Let Space go |
| Finish | Hold the last chord, and cut it off with one more stroke | Space |

**A stroke** is an upbeat and then a quick enough fall, even if a droop and a tremor add up to it.
One that runs off the window has its beat at the edge. A pointer needs an upbeat at the start, after
a toolbar button, and after another pointer has had the baton.

**A finger or a pen** makes its upbeat by coming down on the screen. That's also a cue, so the
players get ready as for a full upbeat until the stroke is given or the touch ends, and nothing
swells. A finger is resting while it stays within 8 pixels of where it landed, both across and down.
It then sustains and leans only until the next stroke, and only while no moving finger has the
baton, so a thumb that rests while another finger beats is no cue. Where two fingers both move
about, the first to sink 32 pixels has the stroke, and the other needs a new upbeat after it.

**Space** never presses a toolbar button while you conduct, and with Shift, Ctrl, Alt or ⌘ it does
nothing. Tab and Enter work the buttons. Holding a key is the same as pressing it, but for the
arrows.

**After a beat by Space,** a pointer that stays within 8 pixels of where it was, across and down,
changes neither the loudness, the hold nor the lean. Beyond that it takes over, and swells the chord
only by how far it has risen since that beat. A mouse that was off the window or on a button has its
8 pixels from where it comes back, and a finger that comes down after the beat takes over at once.

**The lean** follows the pointer or the arrow keys, whichever was used last. Space counts as the
arrow keys even if none has been pressed, and they start by favoring nobody. The middle of the stage
favors nobody too, since that's where most people beat.

**The percussion** takes a high beat in the middle. Once the next stroke is a quarter of a beat
late, the chord can swell, and a pointer then favors the percussion only if the last stroke did. The
stroke that follows favors them only if its own middle is high enough. The arrow keys can always
choose them.

**The tempo** is that of the last few strokes, from 30 to 300 a minute, and it spaces the notes
within a beat. A wait is a pause once it's 1.2 seconds and 1¾ beats long. One pause leaves the tempo
as it was, and a second in a row sets it, unless it's longer than 2 seconds. Below 53 a minute, a
wait of over 2 seconds may not be a pause yet, and can still slow the tempo.

**A silent pause** sets in once a pause has gone half a second with the baton down. After a shorter
slip the chord returns, but from then on only a stroke brings the sound back. The stand says that
they're waiting, and the players still get ready.

**On a slow device,** positions reach the page late. With a steady delay, each beat is still at its
stroke's bottom, with the usual loudness. A sudden delay can look like a stop, and that beat then
comes early and too quiet. A quick stroke has stopped once no position has come for 60 ms. If the
last one was over 25 ms late, the page waits longer, as if the next could be twice as late, up to
150 ms. So after a position that was 70 ms late, it takes a gap of 130 ms.

**The synthesizer** takes a moment to load, and then comes in on the chord that has been reached. It
does the same after the browser has interrupted the sound.

## After the performance

**The review** has a chart, five figures and the critic's notice. The chart has hindsight, and draws
two like waits in a row as slow beats, down to 30 a minute. The critic speaks of whispers only if
the Loudness starts at pp or p, and of storms or thunder only if it reaches f or ff. The four
buttons stay in view and uncovered while the rest scrolls. The review's messages come at the top of
the window, and go when it does. Opening a review puts its piece on the stands, so the first screen
has it afterward.

**Listen** plays the performance back from one second after the press. Each stroke comes at its own
time, with its loudness, crispness and favored section. Only Mute (M) and Stop listening (Escape) do
anything meanwhile, and a hidden tab waits in silence. When a replay is stopped or hidden, a struck
drum and the hall's echo die away, as they do after Stop here.

- A swell comes back as one even rise to the loudest that the chord was held at, and stays there.
- A lean changes on the stroke, to that stroke's favored section, and lasts until the next.
- A silence starts and ends within 40 ms of when it did, unless it came from hiding the tab. If the
  sound came and went several times between two strokes, only the last silence returns.
- A wait of over 10 seconds plays as its first 8 and its last 2, and a silence that began in between
  begins at the join. The review keeps the true length.
- A finished performance ends with the applause, which starts again if it was hidden. One that was
  stopped ends 2 seconds after its last stroke, and keeps just what that chord did in those 2
  seconds.

**Past performances,** on the first screen, lists the last ten that were finished in this browser,
and the latest that was stopped after two strokes or more. They go by the order that they were kept
in, even if the clock has been put back. A finished one is kept from its last stroke, and if the
browser won't keep one, its review says so. One that can't be read is left in the storage, and isn't
listed. Remove discards a performance without asking, and so do Start over and a reload in
mid-piece.

**Copy link** gives a link that holds the whole performance, as in `#performance=…`, in at most
2,000 characters. It opens on the review, in silence, and adds nothing to Past performances. Any
address with a `#` is taken for such a link. One that's cut short, changed or impossible gets the
first screen, which says that it's damaged. It's impossible if it has an unknown piece or section,
too few or too many strokes, a swell past the loudest, a silence that ends before it starts,
anything after the cut-off, a wait of over 100 years, or a dedication that Copy link couldn't have
sent. Its strokes may be as quick as they like, as a key's can be.

**A dedication** is one line of at most 120 code points, which you type in the review of one of your
own performances.

- A line break becomes a space. Copy link sends the line without any of Unicode's spaces at its
  ends, and those within it are all shown.
- A performance with dozens of long or silent pauses may leave its link too full for a long line.
  Whichever limit it meets, the box takes what fits and says why.
- What's being entered is cut, and not what was there. The cut is between code points, so it can
  split an emoji that's made of several. A word from an input method is cut only once it's finished.
- Your own dedication shows only in its box, and not while you listen. It's still there after
  Listen, but it's never stored, and it goes when you leave the review, which Escape does from the
  box too.
- Whoever opens the link sees it as plain text at the top of the review, and under the title while
  they listen. They have no box, and their Copy link passes it on. It never shows on another
  performance, such as the one that they then conduct.

## Known bugs

- After a paste into the dedication's box that has a line break or is cut, Undo doesn't bring back
  what was there, and can add text that had been deleted.
- If `?` opened the list of keys, bringing the mouse down from "Back to the podium" can play a beat.
- A silence that came from hiding the tab is played back nearly 2 seconds late.
- Going Back to a performance's link and then Forward can show a different piece from the one that
  the address names.
- The first screen can't be scrolled, so a very small window, such as 342 by 160, loses its top.
- In a high contrast theme the review is see-through, and its legend's dots are all one color.
- "This link is damaged" can still be on the first screen after the link has left the address.
- In a browser with no sound, a baton that's held over the warning counts as put down.

## What is proved

Each of these is proved for every call that returns, and those about the page rely on Stet's
experimental model of one. The rules about strokes go by the positions that have reached the page,
and by the time for which the baton is known to have been still, which on a slow device is less than
the clock says.

### Strokes

- **A stroke is exactly one beat,** until the score ends. Nothing moves the score on but a stroke
  that was found, a press of a key, or a recorded stroke in a replay. A key's repeats don't.
- **One stroke is never two.** Pointers that never go back up by 16 pixels give one at most between
  them, however often they hesitate, are interrupted, press buttons, take the baton from each other,
  or leave the window and come back. Each new touch of the screen may start another, and so may a
  finger that has only rested since it came down.
- **Tremors never count.** Shaking within a band that's less than 32 pixels tall makes no stroke,
  though it can complete one that came into the band from outside, and a finger that was resting
  outside may swipe into it. Nor does a baton that never sinks 32 pixels within a second, however
  far it droops.
- **A real stroke isn't missed.** A rise of 16 pixels and then a fall of 32 within a second gives
  one, whatever the baton does on the way and however often the frames repeat its position. The beat
  has come by the time that the baton is 4 pixels back up, has stopped for a quarter of a second, or
  has left the stage. Another pointer can take the baton before it has sunk its 32 pixels, and the
  stroke is then lost. After that only Space, a lost focus, a touch that the browser cancels or
  starting over drops it.
- **The beat waits for the bottom.** A baton on the stage gives none while it sinks 2 pixels in
  every 60 ms, and never goes back up by 4.
- **A resting finger gives no stroke, and disturbs none,** whether it lands, stays or leaves. One
  that moves further takes the baton by the time that its own stroke is under way, unless another
  already is.
- **A bigger stroke never reads as quieter,** and at one tempo a sharper one never reads as
  smoother.

### The orchestra

- **It never passes the next beat.** No note is given a start before the stroke for its beat, and
  the page sends the speakers just the notes that come due, with their starts.
- **Nor does it hang back.** Each note has its time within the beat, and is sent on the first frame
  that's no more than 20 ms before that. It starts on time, or at once if the frame was late, but at
  least 18 ms after any note that's written earlier. If a stroke comes early, the notes that it cuts
  off are hurried through first, 18 ms apart.
- **Notes keep their written order,** whatever the tempo does, and none is skipped or repeated. The
  synthesizer takes them from its queue in the order that they came, each once, unless their batch
  of orders empties that queue, as stopping, starting over and the last stroke do.
- **A silent pause sets in on time, and lasts until the next stroke.** Each frame of it tells the
  synthesizer to be silent, and no other order tells it otherwise.
- **A pause of more than 2 seconds never changes the tempo,** however many come in a row.
- **During a pause, a pointer's lean doesn't turn to the percussion** unless the last stroke was
  theirs.

### Reviews, recordings and links

- **A steady beat has no pauses in its summary,** down to 30 a minute. That's three or more strokes
  whose waits are all within a quarter of each other. A wait of 3½ seconds is always a pause, and so
  is one that the orchestra took for a pause if it's half as long again as those on each side.
- **A recording has exactly the strokes that were given,** each with its loudness, crispness and
  favored section, and its wait to the millisecond unless the browser stamped two out of order.
  Nothing that a last chord does after its first 2 seconds gets into it.
- **A recording is packed into a text that reads back as the same recording,** from which alone the
  review is made. It reads back with the dedication that was sent, or with none if there was none.
- **A packed text that's cut short, or has one byte changed, is refused.** Reading a link can't
  panic, whatever is in it, and nor can summing up a recording for its review.
- **A link has at most 2,000 characters,** if no wait is over 3 days, the page's own address has at
  most 123, and any dedication fits its spare bytes. Those hold any 120 characters if no more than
  33 strokes have a silence or a wait of over 16 seconds.
- **The dedication's box keeps to its limits.** Once line breaks have been made spaces, it takes all
  of a line that fits, and otherwise reports a cut. Typing changes only the dedication of one's own
  review.
- **In a replay, each recorded stroke is one beat,** in order and with its own gesture. It comes the
  first time that the page looks at the clock once it's due. A pointer or a key gives none, the
  rules about notes still hold, and ending or stopping returns to that recording's review. Cutting a
  wait to 10 seconds doesn't change the tempo, and no fade is worked out for a chord that was held.
- **Past performances holds ten finished ones and one stopped one, if there are that many,** newest
  first. None is dropped while an older one of its kind stays, and only a stroke or Stop here adds
  one.

## What is only tested

Every rule above that isn't called proved is only tested. So are these steps on each side of the
proofs.

- **The way in.** The browser's events and frames reach the rules with the right positions and
  times, even up to 150 ms late. The page tells a touch from a click and a pointer's lean from the
  keys', and notices the baton going down.
- **Measuring a stroke.** It gets the right loudness and crispness, and a flick stays crisp while
  the hand settles. Small, slow waves from a trembling hand land within 10 pixels of their bottom. A
  stroke that's made mostly off the window counts, and a finger's keeps its full size after a long
  rest.
- **The music.** A seed repeats, the parts stay in range and within the score, and every beat before
  the cut-off has a whole chord to hold.
- **The way to the ear.** A queued note sounds when its wait is over, with the right pitch, loudness
  and length. The synthesizer holds a chord or falls silent as it's told to, and a swell never sinks
  unless its stroke was for the percussion. Scripts listen in Chromium to the chords and their
  order, the mute, the echo, the limiter and a replay.
- **All that's drawn,** including the players' movements, the chart and the figures. A review has
  the tempos that the stand showed, and it fits a phone with its dedication.
- **What's kept.** Each chord's swell and silence are noted down as they were heard. A packed text
  gets into a link or the storage and is found there, even with two tabs, a full storage or nonsense
  in it, and none is listed twice. A link that won't copy is shown.
- **The dedication's box** is told the right number of spare bytes, changes nothing but line breaks
  before it cuts, and keeps its caret in place.

Nobody has judged the sound by ear yet, and the figures for a stroke come from scripted movements
and not from a real hand.

## Working on it

    stet test              # runs the tests, some of which need Chromium
    stet test --scripts    # also runs the scripts in test/, which need Python 3.10 too
    stet prove             # proves the claims
    stet release           # writes the site to site/dist

slow/slowed_processor.py slows Chromium down in real time. It needs an idle machine, so it's run by
hand.

| In site/src | What it's for |
|-|-|
| rules/ | Finding strokes, deciding who is in charge, and following the beat through a score |
| music/ | The composer, from figures and chords to fourteen parts |
| sound/ | The synthesizer, which runs on the audio thread |
| stage/ | The hall, the players and the baton, in SVG |
| review/ | The chart and the critic |
| recording/ | What's kept of a performance, and the rules for replaying, dedicating, packing and keeping it |
| screen.stet, repertoire.stet | Which screen is showing, and which piece is on the stands |
| podium.stet, keyboard.stet | The conductor's pointers and keys |
| concert.stet, recorder.stet, playback.stet | A live performance, its recording, and a replay |
| musicians.stet, speakers.stet | The playing, which a conductor and a replay share |
| links.stet, archive.stet, past.stet | Links, the storage and its list |

The claims are in rules/, where movements.stet has those about whole movements, in recording/, and
in sound/synth.stet and review/summary.stet. Those about the page are in app.stet and the functions
that it names. The page tests share their tabs and movements through conductor.tests.

The page uses Stet's look, icons, dialog, toasts, tooltips and shortcuts, and extra/data_table for
the past performances. The message that a link is copied has an OK button, since only such a toast
can be taken back when its review goes. The five figures at the end are a list and not a table. Stet
has no part for charts.
