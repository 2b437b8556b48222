# The Armchair Conductor

Wave the pointer like a baton, and a small orchestra follows your beat. It plays a waltz or a march
that's composed from a seed, and every sound is synthesized in the page. At the end there's a chart
of your performance, and a notice from the critic. You can hear it again, keep it and send it.

It's written in Stet, whose pages are experimental. It has only been tried in Chromium.

    stet run --watch       # serves it at http://127.0.0.1:8080
    stet test              # runs the tests, some of which need Chromium
    stet test --scripts    # also listens to the real sound, which needs Python 3.10 too
    stet prove             # proves the claims
    stet release           # writes the site to site/dist

The sound needs https or localhost. Without it, the page says so and the orchestra mimes.

## How to conduct

Choose a piece and pick up the baton. A mouse needs no button held, and a finger works too.

| To | With the pointer | With keys |
|-|-|-|
| Play a beat | Lift the baton and bring it down. The beat is where it turns or stops | Space |
| Play louder | Make a bigger stroke | ↑ and ↓ |
| Play crisply | Flick it down, in place of a smooth wave | C |
| Bring a section forward | Beat over it. For the percussion, beat high in the middle | ← and → |
| Sustain the chord | Keep still. Raise the baton to swell it | Hold Space, and ↑ to swell it |
| Pause in silence | Take the baton off the window | Let Space go |
| Finish | Hold the last chord, and cut it off with one more stroke | Space |

While you conduct, Space never presses a toolbar button, and with Shift, Ctrl, Alt or ⌘ it does
nothing. Tab and Enter work the buttons.

Opening an address such as `?style=march&opus=12` gives that piece, so a friend can have the same one.

**After a beat by Space,** a pointer that stays within 8 pixels of where it was, across and down,
changes neither the loudness, the hold nor the lean. Beyond that it takes over, and swells the chord
only by how far it has risen since that beat.

**On a slow device,** positions reach the page late. With a steady delay, each beat is still at its
stroke's bottom, with the usual loudness. A sudden delay can look like a stop, and that beat then
comes early and too quiet. The limit is that a quick stroke has stopped once no position has come for
60 ms. If the last one was over 25 ms late, the page waits longer, as if the next could be twice as
late, up to 150 ms. So after a position that was 70 ms late, it takes a gap of 130 ms.

## Hearing it again, keeping it and sending it

**Listen,** in any review, plays the performance back from one second after the press. Each stroke
comes at its own time, with its loudness, crispness and favored section. Only Mute (M) and Stop
listening (Escape) do anything meanwhile, and a hidden tab waits in silence. A finished performance
ends with the applause, and one that was stopped ends 2 seconds after its last stroke.

- **A swell** comes back as one even rise to the loudest that the chord was held at, and stays there.
- **A lean** changes on the stroke, to that stroke's favored section, and lasts until the next.
- **A silence** starts and ends when it did, within 40 ms, unless the tab was hidden. If the sound came and went several times
  between two strokes, only the last silence returns.
- **A wait of over 10 seconds** plays as its first 8 and its last 2, and a silence that began in
  between begins at the join. The review keeps the true length.

**Past performances,** on the first screen, lists the last ten that were finished in this browser,
and the latest that was stopped after two strokes or more. A finished one is kept from its last
stroke. If the browser won't keep one, its review says so.

**Copy link** gives a link that holds the whole performance, as in `#performance=…`, in at most
2,000 characters. It opens on the review, in silence, and adds nothing to Past performances. A link
that's cut short, changed or impossible gets the first screen, which says that it's damaged.

**Dedication,** in the review of one of your own performances, takes one line of at most 120 code
points. A line break becomes a space, and the box says so when it can't take something. Copy link
sends what's in it, less the spaces at its ends. It's still there after Listen, but it goes when you
leave the review, and is never stored.

- **Whoever opens the link** sees it as plain text at the top of the review, and under the title
  while they listen. They have no box, and their Copy link passes it on. It never shows on another
  performance, such as the one that they then conduct.
- **A link with no dedication** is just what it was before there were any.
- **A link with one still has at most 2,000 characters.** A performance with dozens of long or
  silent pauses may leave too little room for a long line. The box then takes what fits, and says why.

The review's four buttons stay in view and uncovered, while the rest of it scrolls. Its
messages come at the top of the window, and go when it does.

## Known bugs

- After a paste into the dedication's box that has a line break or is cut, Undo doesn't bring back
  what was there, and can add text that had been deleted.
- If `?` opened the list of keys, bringing the mouse down from "Back to the podium" can play a beat.
- A silence that came from hiding the tab is played back nearly 2 seconds late.
- Going Back to a performance's link and then Forward can show a different piece from the one that
  the address names.
- The first screen can't be scrolled, so a very small window, such as 342 by 160, loses its top.
- In a high contrast theme the review is see-through, and its legend's dots are all one color.
- "This link is damaged" can still be on the first screen after the link has left the address.
- In a browser with no sound, a baton that's held over the warning counts as put down.

## The rules that it keeps

These are **proved**, for every call that returns.

The rules about strokes are proved of the positions that have reached the page, and of the time for
which the baton is known to have been still. On a slow device that's less than the clock says, as
"On a slow device" explains.

- **A stroke is exactly one beat,** until the score ends. Nothing on the page moves the score on but
  a stroke that was found, a press of a key, or a recorded stroke in a replay. A key's repeats don't.
- **One stroke is never two.** Pointers that never go back up by 16 pixels give one at most between
  them, however often they hesitate, are interrupted, press buttons, take the baton from each other,
  or leave the window and come back. Each new touch of the screen may start another, and so may a
  finger that has only rested since it came down.
- **A resting finger gives no stroke, and disturbs none.** Landing, staying within 8 pixels of there
  and leaving all leave the baton as it was. A finger that moves further takes the baton by the time
  that its own stroke is under way, unless another already is. That the stroke keeps its full size
  after a long rest is only tested.
- **Tremors never count.** Shaking within a band that's less than 32 pixels tall makes no stroke,
  though it can complete one that came into the band from outside, and a finger that was resting
  outside may swipe into it. Nor does a baton that never sinks 32 pixels within a second, however
  far it droops.
- **A real stroke isn't missed.** A baton that rises 16 pixels, and then sinks 32 within a second,
  gives a stroke, whatever it does on the way and however often the frames repeat its position. The
  beat has come by the time that the baton is 4 pixels back up, has stopped for a quarter of a
  second, or has left the stage. Another pointer can take the baton before those 32 pixels, and the
  stroke is then lost. After them only an interruption drops it: Space, a lost focus, a touch that
  the browser cancels, or starting over.
- **The beat waits for the bottom.** A baton on the stage gives none while it sinks 2 pixels in
  every 60 ms, and never goes back up by 4.
- **The orchestra never passes the next beat.** No note is given a start before the stroke for its
  beat, and the page sends the speakers just the notes that come due, with their starts.
- **Nor does it hang back.** Each note has its time within the beat, and is sent on the first frame
  that's no more than 20 ms before that. It starts on time, or at once if the frame was late, but
  at least 18 ms after any note that's written earlier. If a stroke comes early, the notes that it
  cuts off are hurried through first, 18 ms apart.
- **A silent pause lasts until the next stroke.** It sets in once a pause has gone half a second
  with the baton down, and no sooner. From then on, each frame tells the synthesizer to be silent,
  and no other order tells it otherwise. That the page notices the baton going down, the silence
  that the synthesizer then makes, and a replay's silences are only tested.
- **During a pause, a pointer favors the percussion only if the last stroke did.** That the page
  tells a pointer's lean from the keys', and that a swell after any other stroke never sinks, are
  only tested.
- **A pause of more than 2 seconds never changes the tempo,** however many come in a row. A wait is
  a pause only once it's 1¾ beats long, so below 53 a minute, one of over 2 seconds can still slow
  the tempo.
- **Notes keep their written order,** whatever the tempo does. None is skipped or repeated, and one
  that's written later starts later. The synthesizer takes them from its queue in the order that
  they came, each once. Stopping, starting over and the last stroke empty that queue, and the proof
  leaves out a batch of orders that does so.
- **A bigger stroke never reads as quieter,** and at one tempo a sharper one never reads as smoother.
  Measuring its sharpness is only tested.
- **A steady beat has no pauses in its summary,** down to 30 a minute. That's three or more strokes
  whose waits are all within a quarter of each other. A wait of 3½ seconds is always a pause, and so
  is one that the orchestra took for a pause if it's half as long again as those on each side.
  Drawing the summary is only tested.
- **A recording has exactly the strokes that were given,** each with its loudness, crispness and
  favored section, and its wait to the millisecond unless the browser stamped two out of order.
- **Nothing that a last chord does after its first 2 seconds gets into the recording.** That it keeps
  what it did within them is only tested.
- **A recording is packed into a text that reads back as the same recording,** from which alone the
  review is made. Its dedication reads back with it, less the spaces at its ends, and one that was
  packed with none reads back with none. Putting that text in a link or the storage, and finding it
  there, are only tested.
- **A packed text that's cut short, or has one byte changed, is refused,** with a dedication or
  without. Reading a link can't panic, whatever is in it, and nor can summing up a recording for its
  review.
- **A link has at most 2,000 characters,** if no wait is over 3 days, the page's own address has at
  most 123, and any dedication fits the room that's left. There's room for any 120 characters if no
  more than 33 strokes have a silence or a wait of over 16 seconds. That the box is told the right
  room is only tested.
- **The box holds one line, of at most 120 code points, that fits that room.** Once line breaks have
  been made spaces, it takes all of a line that fits, and otherwise reports a cut. That this first
  step changes only the line breaks, which part is cut, and that the page says so are only tested.
- **Typing changes only the dedication of one's own review.** That a dedication is shown, that it's
  still there after Listen, and that each new review starts with an empty box are only tested.
- **In a replay, each recorded stroke is one beat,** in order and with its own gesture. It comes the
  first time that the page looks at the clock once it's due. A pointer or a key gives none, the rules
  above about notes still hold, and ending or stopping returns to that recording's review. Cutting a
  wait to 10 seconds doesn't change the tempo. No fade is worked out for a chord that was held, but
  that the speakers then hold it is only tested.
- **Past performances holds ten finished ones and one stopped one, if there are that many,** newest
  first. None is dropped while an older one of its kind stays, and only a stroke or Stop here adds
  one. That none is listed twice in place of another, and reading and writing the storage, are only
  tested.

The claims are in site/src/rules, where movements.stet has those about whole movements, in
site/src/recording, and in sound/synth.stet and review/summary.stet. Those about the page are in
app.stet and the functions that it names, and they rely on Stet's experimental model of a page.

These are **only tested**.

- That the browser's events and frames reach those rules with the right positions and times, that
  Space is the key and presses no button, and that a finger or a pen coming down is a touch and a
  click isn't.
- That positions which come late give the same strokes. test/late_positions.py tries delays of up to
  150 ms on a clock of its own, and slow/slowed_processor.py slows Chromium down in real time.
- That a finger which has rested through a stroke neither leans nor sustains.
- That a nudge after Space changes nothing, and how a pointer takes over.
- That holding a key is the same as pressing it, but for the arrows.
- The way from the speakers' port to the ear. test/sound.py listens in Chromium to the chords, their
  order within a batch, the mute, the echo and the limiter. test/missed_sound.py tries an
  interrupted sound and a synthesizer that loads late.
- That a note in the synthesizer's queue sounds when its wait is over.
- That small, slow waves from a trembling hand land within 10 pixels of their bottom, that a quick
  stroke which stops dead counts after 60 ms, and that one made mostly off the window counts.
- Which loudness and crispness a stroke gets, and that a flick stays crisp while the hand settles.
- The rest of the guess at the tempo, the lean, and the sustaining and swelling of a held chord.
- The music: that a seed repeats, that the parts stay in range and within the score, and that every
  beat before the cut-off has a whole chord to hold.
- The sound's pitch, loudness and length, which the tests measure from its samples.
- The players' movements and their cues, and the other figures, the chart and the critic's words
  at the end.
- That a recording's review has the tempos that the stand showed, and that each chord's swell and
  silence are noted down as they were heard.
- A replay's clock, its wait in a hidden tab, its swells, silences and leans, its baton and its
  applause. test/replay_sound.py listens to a link's replay.
- Which made-up links are refused, and what the page shows for a link that's damaged or won't copy.
- That a dedication is never stored, and that it and the review's buttons fit a phone.
  test/dedication_box.py tries the box's caret and an input method.
- Two tabs, a full storage and nonsense in it. test/past.py keeps eleven in the real one.

Nobody has judged the sound by ear yet, and the figures for a stroke come from scripted movements
and not from a real hand.

## Choices that the brief left open

- The size of a stroke is its height alone, so moving sideways only leans.
- Sinking 32 pixels within a second is a stroke, even if a droop and a tremor add up to it.
- A stroke that runs off the window has its beat at the edge.
- A pointer needs an upbeat at the start, after a toolbar button, and after another pointer has had the
  baton. For a finger or a pen, coming down on the screen is one.
- A finger is resting while it stays within 8 pixels of where it landed, both across and down. It
  sustains and leans only until the next stroke, and only while no moving finger has the baton.
- Where two fingers both move about, the first to sink 32 pixels has the stroke, and the other needs
  a new upbeat after it.
- A finger or a pen coming down is a cue. The players get ready as for a full upbeat, until the
  stroke is given or the touch ends, and nothing swells. A thumb that rests while another finger
  beats is no cue.
- The lean follows the pointer or the arrow keys, whichever was used last. Space takes its lean from
  the arrow keys, even if none has been pressed, and they start by favoring nobody.
- A mouse that was off the window or on a button at Space's beat has its 8 pixels from where it comes
  back. A finger that comes down after that beat takes over at once.
- The middle of the stage favors nobody, since that's where most people beat. The percussion takes a
  high beat in the middle, as the first screen says.
- While a chord is held, a pointer favors the percussion only if the last stroke did. That starts with
  the swell, once the next stroke is a quarter of a beat late. The stroke that then comes favors them
  only if its own middle is high enough. The arrow keys can choose them at any time.
- The keys give crisp and smooth beats, and nothing in between.
- The synthesizer takes a moment to load, and then comes in on the chord that has been reached. It
  does the same after the browser has interrupted the sound.
- Within a beat, the notes are spaced by the tempo of the last few strokes, from 30 to 300 a minute.
- A wait is a pause once it's 1.2 seconds and 1¾ beats long. One pause leaves the tempo as it was,
  and a second in a row sets it, unless it's longer than 2 seconds. The chart has hindsight, and
  draws two like waits in a row as slow beats, down to 30 a minute.
- After half a second of a silent pause, only a stroke brings the sound back. The stand says that
  they're waiting, and the players still get ready. After a shorter slip, the chord returns.
- Start over and a reload in mid-piece discard a performance without asking, and Remove does too.
- When a replay is stopped or hidden, a struck drum and the hall's echo die away, as they do after
  Stop here. Applause that was hidden starts again.
- The stroke at which a performance was stopped keeps just what its chord did in its first 2 seconds.
- Any address with a `#` is taken for a link to a performance, so a stray one counts as damage.
- A made-up link is refused for an unknown piece or section, too few or too many strokes, a swell
  past the loudest, a silence that ends before it starts, anything after the cut-off, or a wait of
  over 100 years. Strokes may be as quick as they like, as a key's can be.
- A made-up link is also refused for a dedication that Copy link couldn't have sent.
- When too much goes into the dedication's box, what's being entered is cut, and not what was there.
  The cut is between code points, so it can split an emoji that's made of several. A word from an
  input method is cut only once it's finished.
- The spaces that a dedication loses at its ends are any of Unicode's. Those within it are all shown.
- Your own dedication shows only in its box, and not while you listen. Escape leaves the review from
  the box too.
- Past performances go by the order that they were kept in, even if the clock has been put back.
  One that can't be read is left in the storage, and isn't listed.
- Opening a review puts its piece on the stands, so that's the one on the first screen afterward.
- The critic speaks of whispers only if the review's Loudness starts at pp or p, and of storms or
  thunder only if it reaches f or ff.
- The advice on the stand is only advice, and nothing is scored.

## The code

| In site/src | |
|-|-|
| rules/ | Finding strokes, and following them through a score. The rules' claims are here |
| music/ | The composer, from figures and chords to fourteen parts |
| sound/ | The synthesizer, which runs on the audio thread |
| stage/ | The hall, the players and the baton, in SVG |
| review/ | The chart and the critic |
| recording/ | What's kept of a performance, and the rules for replaying, dedicating, packing and keeping it |
| concert.stet, podium.stet, handover.stet, keyboard.stet, speakers.stet | The page's state, its input and its output |
| playback.stet, links.stet, archive.stet, past.stet | A replay's clock, the address, the storage and its list |

It uses Stet's look, icons, dialog, toasts, tooltips and shortcuts, and extra/data_table for the past
performances. The message that a link is copied has an OK button, since only such a toast can be
taken back when its review goes. The five figures at the end are a list and not a table. Stet has
no part for charts.
