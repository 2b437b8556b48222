# The Armchair Conductor

Wave the pointer like a baton, and a small orchestra follows your beat. It plays a waltz or a march
that's composed from a seed, and every sound is synthesized in the page. At the end there's a chart
of your performance, and a notice from the critic.

It's written in Stet, whose pages are experimental. It has only been tried in Chromium.

    stet run --watch    # serves it at http://127.0.0.1:8080
    stet test           # runs the tests, some of which need Chromium
    stet prove          # proves the claims
    stet release        # writes the site to site/dist

The sound needs https or localhost. Without it, the page says so and the orchestra mimes.

## How to conduct

Choose a piece and pick up the baton. A mouse needs no button held, and a finger works too.

| To | With the pointer | With keys |
|-|-|-|
| Play a beat | Lift the baton and bring it down. The beat is where it turns or stops | Space |
| Play louder | Make a bigger stroke | ↑ and ↓ |
| Play crisply | Flick it down, in place of a smooth wave | C |
| Bring a section forward | Beat over it. For the percussion, beat high in the middle | ← and → |
| Sustain the chord | Keep still. Raise the baton to swell it | Hold Space |
| Pause in silence | Take the baton off the window | Let Space go |
| Finish | Hold the last chord, and cut it off with one more stroke | Space |

The address names the piece, as in `?style=march&opus=12`, so a link gives a friend the same one.

## The rules that it keeps

These are **proved**, in site/src/rules, for every call that returns.

- **A stroke is exactly one beat,** until the score ends. The passing of time adds none. A baton
  that only sinks gives one stroke at most, however often it hesitates.
- **Tremors never count.** Shaking within a band that's less than 32 pixels tall makes no stroke,
  though it can end a real one that was already on its way down.
- **A real stroke isn't missed.** A lifted baton that has sunk far enough without resting gives its
  stroke when it turns back up.
- **The orchestra never passes the next beat.** No note is given a start before the stroke for its
  beat. Nor does it hang back, since all of a beat's notes are out once the beat has had its time.
- **Notes keep their written order,** whatever the tempo does. None is skipped or repeated, and one
  that's written later starts later. If a stroke comes early, the notes that it cuts off are hurried
  through before it.
- **A bigger stroke never reads as quieter,** and at one tempo a sharper one never reads as smoother.

These are **only tested**.

- That the page passes each pointer event and key to those rules, and passes their notes to the
  synthesizer, which starts them in the order that they came.
- That a stroke also counts when it stops dead or the finger leaves the screen, and how its
  sharpness is measured.
- The guess at the tempo, the lean, and the sustaining and swelling of a held chord.
- The music: that a seed repeats, that the parts stay in range, and that every beat before the
  cut-off has a whole chord to hold.
- The sound's pitch, loudness and length, which the tests measure from its samples.
- The players' movements, and the figures and the chart at the end.

The echo, the limiter and the mute are Web Audio's own nodes, and no test listens to them. Their
output was measured in Chromium by hand. Nobody has judged the sound by ear yet.

## Choices that the brief left open

- The size of a stroke is its height alone, so moving sideways only leans.
- Within a beat, the notes are spaced by the tempo of the last few strokes, from 30 to 300 a minute.
- A wait is a pause once it's 1.2 seconds and 1¾ beats long. One pause leaves the tempo as it was.
- The advice on the stand is only advice, and nothing is scored.

## The code

| In site/src | |
|-|-|
| rules/ | Finding strokes, and following them through a score. The rules' claims are here |
| music/ | The composer, from figures and chords to fourteen parts |
| sound/ | The synthesizer, which runs on the audio thread |
| stage/ | The hall, the players and the baton, in SVG |
| review/ | The chart and the critic |
| concert.stet, podium.stet, keyboard.stet, speakers.stet | The page's state, its input and its output |

It uses Stet's look, icons, dialog, toasts, tooltips and shortcuts. It leaves out extra/data_table,
since the five figures at the end are a list and not a table. Stet has no part for charts.
