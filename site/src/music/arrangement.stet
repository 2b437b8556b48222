// Shares the bars out among the orchestra's parts.
import ../rules/orchestra { Part }
import ../rules/score { Note, ticks_per_beat }
import ./figures { Style }
import ./form { Passage, passage_at }
import ./melody { Bar, Tone }

// What a part does for a passage. Three parts always take the rungs of `pad`, so there's a whole
// chord to sustain wherever the conductor stops.
type Role =
  | silent
  | tune(octave: Int)
  | second_voice
  | countermelody(floor: Int)
  | pad(rung: Int)
  | offbeats(floor: Int)
  | ripple
  | fanfare
  | bass
  | drums

table role_of(part: Part, passage: Passage, style: Style) -> Role {
  :first_violin                  | :introduction               | _      => :offbeats(67)
  :first_violin                  | :reply                      | _      => :countermelody(62)
  :first_violin                  | :trio                       | _      => :countermelody(74)
  :first_violin                  | _                           | _      => :tune(0)
  :second_violin                 | _                           | _      => :pad(2)
  :viola                         | _                           | _      => :pad(1)
  :flute                         | :introduction               | _      => :silent
  :flute                         | :theme                      | _      => :countermelody(76)
  :flute                         | :trio                       | _      => :ripple
  :flute                         | _                           | _      => :tune(1)
  :clarinet                      | :reply                      | _      => :tune(0)
  :clarinet                      | :bridge or :finale or :coda | _      => :second_voice
  :clarinet                      | _                           | _      => :offbeats(62)
  :bassoon                       | :trio                       | _      => :pad(0)
  :bassoon                       | _                           | _      => :offbeats(48)
  :timpani or :snare or :cymbals | _                           | _      => :drums
  :trumpet                       | :introduction               | _      => :fanfare
  :trumpet                       | :theme                      | :march => :tune(0)
  :trumpet                       | :theme                      | :waltz => :offbeats(60)
  :trumpet                       | :reply or :trio             | _      => :silent
  :trumpet                       | _                           | _      => :tune(0)
  :horn                          | :bridge or :coda            | _      => :countermelody(58)
  :horn                          | _                           | _      => :offbeats(55)
  :tuba                          | :reply or :trio             | :waltz => :silent
  :tuba or :double_bass          | _                           | _      => :bass
  :cello                         | :trio                       | _      => :tune(-1)
  :cello                         | _                           | _      => :pad(0)
}

// A bar, and where it stands in the piece.
data Place { bar: Bar, number: Int, passage: Passage, style: Style, is_last: Bool }

fn Place.ticks(self) -> Int {
  ticks_per_beat * if @is_last { 1 } else { @style.beats_in_bar }
}

// One part's notes for the whole piece, with a rest written wherever it falls silent.
pub fn notes_for(part: Part, bars: [Bar], style: Style) -> List<Note> {
  var notes = List<Note>()
  for number, bar in bars {
    passage = passage_at(number)
    role = role_of(part, passage, style)
    place = Place { bar, number, passage, style, is_last: number == bars.size - 1 }
    for tone in tones_for(part, role, place) {
      notes.push(Note {
        part,
        tick: number * style.beats_in_bar * ticks_per_beat + tone.offset,
        pitch: tone.pitch,
        ticks: tone.ticks,
        is_passing: role != :drums and not bar.chord.has(tone.pitch),
        is_tune: role is :tune(_) | :fanfare,
      })
    }
  }

  with_rests(notes)
}

fn with_rests(notes: [Note]) -> List<Note> {
  var written = List<Note>()
  for i, note in notes {
    written.push(note)
    end = note.tick + note.ticks
    if notes.get(i + 1)?.tick != end {
      written.push(Note { part: note.part, tick: end, pitch: none })
    }
  }

  written
}

fn tones_for(part: Part, role: Role, place: Place) -> List<Tone> {
  (chord, tune) = (place.bar.chord, place.bar.tune)
  match role {
    :silent => []
    :tune(octave) => tune.map(tone => Tone { ..tone, pitch: tone.pitch + 12 * octave })
    :second_voice => tune.map(tone => Tone { ..tone, pitch: chord.rung(-1, tone.pitch - 2) })
    :countermelody(floor) => countermelody(place, floor)
    :pad(rung) => [Tone { offset: 0, ticks: place.ticks(), pitch: chord.rung(rung, 53) }]
    :offbeats(floor) => in_rhythm(offbeat_rhythm(place), _ => chord.rung(0, floor))
    :ripple => {
      rhythm = if place.style == :waltz { "..x-x-x-x-x-" } else { "..x-x-x-x-x-x-x-" }
      in_rhythm(rhythm, i => chord.rung([0, 1, 2, 1][i % 4], 72))
    }
    :fanfare => {
      rhythm = if place.style == :waltz { "x-----x-x---" } else { "x--xx---x--xx---" }
      in_rhythm(rhythm, i => chord.rung(place.number + i / 2, 60))
    }
    :bass => bass_line(place)
    :drums => drum_line(part, place)
  }
}

// A rhythm has a character for each tick. "x" starts a note, "-" holds it and "." is silence.
fn in_rhythm(rhythm: Str, pitch_of: fn(Int) -> Int) -> List<Tone> {
  var tones = List<Tone>()
  for offset, mark in rhythm.bytes {
    if mark == 'x' {
      tones.push(Tone { offset, ticks: 1, pitch: pitch_of(tones.size) })
    }

    if mark == '-' { tones[tones.size - 1].ticks += 1 }
  }

  tones
}

fn offbeat_rhythm(place: Place) -> Str {
  if place.is_last { return "x---" }
  if place.style == :waltz { return "....x---x---" }
  if place.passage == :trio { "....x---....x---" } else { "..x-..x-..x-..x-" }
}

// A long note, which in every second bar steps up on the last beat.
fn countermelody(place: Place, floor: Int) -> List<Tone> {
  chord = place.bar.chord
  held = Tone { offset: 0, ticks: place.ticks(), pitch: chord.rung(0, floor) }
  if place.number % 2 == 0 or place.is_last { return [held] }
  last_beat = place.ticks() - ticks_per_beat
  [
    Tone { ..held, ticks: last_beat },
    Tone { offset: last_beat, ticks: ticks_per_beat, pitch: chord.rung(1, floor) },
  ]
}

// The "oom" of "oom-pah". A march rocks between the root and the fifth.
fn bass_line(place: Place) -> List<Tone> {
  chord = place.bar.chord
  root = chord.member(if chord.degree == :two { 1 } else { 0 }, 36)
  if place.passage == :bridge {
    return [Tone { offset: 0, ticks: place.ticks(), pitch: root }]
  }

  if place.style == :waltz or place.is_last { return in_rhythm("x---", _ => root) }
  other = chord.member(if chord.degree == :two { 0 } else { 2 }, 33)
  in_rhythm("x---....x---", i => if i == 0 { root } else { other })
}

fn drum_line(part: Part, place: Place) -> List<Tone> {
  rhythm = if place.is_last { "x---" } else { drum_rhythm(part, place.passage, place.style) }

  // The cymbals keep themselves for the start of each four bars.
  is_due = (place.number - place.passage.first_bar()) % 4 == 0 or place.is_last
  if part == :cymbals and not is_due { return [] }
  in_rhythm(rhythm, _ => if part == :timpani { place.bar.chord.member(0, 41) } else { 60 })
}

table drum_rhythm(part: Part, passage: Passage, style: Style) -> Str {
  :timpani | :bridge or :coda           | :waltz => "x---x---x---"
  :timpani | :bridge or :coda           | :march => "x---x---x---x---"
  :timpani | :finale                    | :march => "x---....x---"
  :timpani | _                          | _      => "x---"
  :snare   | :trio                      | _      => ""
  :snare   | :bridge                    | :waltz => "x-x-x-x-x---"
  :snare   | :bridge                    | :march => "x-x-x-x-xxxxx---"
  :snare   | :finale or :coda           | :waltz => "....x-xxx---"
  :snare   | _                          | :waltz => "....x---x---"
  :snare   | :reply                     | :march => "....x---....x-x-"
  :snare   | _                          | :march => "x--xx-x-x-xxx-x-"
  _        | :theme or :finale or :coda | _      => "x---"
  _        | _                          | _      => ""
}
