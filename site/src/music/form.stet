// The plan that every piece follows, with its tunes and chords.
import random { Rng }
import ../rules/score { ticks_per_beat }
import ./figures { Style, on }
import ./harmony { Chord, Key }
import ./melody { Bar, fitted, home, phrase, pick }

// The advice is only printed on the stand. How it's played is up to the conductor.
pub table Passage | label: Str | bars: Int | advice: Str {
  introduction    | "Intro"    | 2         | "Set your tempo"
  theme           | "Theme"    | 8         | "With a spring in its step"
  reply           | "Reply"    | 8         | "Lean toward the woodwinds"
  trio            | "Trio"     | 8         | "Small and smooth, for the cellos"
  bridge          | "Bridge"   | 2         | "Slow down, and hold the last beat"
  finale          | "Finale"   | 8         | "Big strokes now!"
  coda            | "Coda"     | 3         | "Broaden, and bring it home"
}

pub fn Passage.first_bar(self) -> Int {
  Passage.all.sum(other => if Int(other) < Int(self) { other.bars } else { 0 })
}

pub fn passage_at(bar: Int) -> Passage {
  Passage.all.last_where(passage => passage.first_bar() <= bar) else :introduction
}

// The bars of the whole piece. The last is a single beat, for the closing chord.
pub fn write_bars(edit rng: Rng, style: Style, key: Key) -> List<Bar> {
  vamp = Bar { chord: Chord { key, degree: :one }, tune: [] }
  theme = phrase(edit rng, style, key)
  reply = phrase(edit rng, style, key)
  trio = phrase(edit rng, style, key.for_trio(), is_lyrical: true)
  ending = coda(edit rng, style, key, theme[7].last_pitch())
  List.filled(2, vamp) + theme + reply + trio + bridge(edit rng, style, key) + theme + ending
}

// Climbs on the dominant, to a note that's left hanging.
fn bridge(edit rng: Rng, style: Style, key: Key) -> List<Bar> {
  chord = Chord { key, degree: :five }
  first = fitted(pick(edit rng, style.figures().calls), chord, 66, 66)
  climb = List.filled_by(style.beats_in_bar, rung => on(rung, ticks_per_beat))
  [first, fitted(climb, chord, 72, first.last_pitch())]
}

fn coda(edit rng: Rng, style: Style, key: Key, previous: Int) -> List<Bar> {
  figures = style.figures()
  first = fitted(pick(edit rng, figures.calls), Chord { key, degree: :four }, 76, previous)
  second =
    fitted(pick(edit rng, figures.runs), Chord { key, degree: :five }, 79, first.last_pitch())
  [first, second, home(key, second.last_pitch() + 3, ticks_per_beat)]
}
