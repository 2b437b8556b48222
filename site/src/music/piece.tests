import ../rules/orchestra { Section }
import ../rules/score { Note }

// The notes that are still sounding if the baton is held after this beat.
fn held_after(piece: Piece, beat: Int) -> List<Note> {
  var latest = Map<Part, Note>()
  for note in piece.score.notes {
    if note.beat() > beat { break }
    latest[note.part] = note
  }

  latest.values().filter(note => note.pitch is not none and not note.is_passing)
}

test "the same seed gives the same piece, and the next gives another" (style: Style) {
  expect compose(style, 7) == compose(style, 7)
  expect compose(style, 7).score != compose(style, 8).score
}

test "a waltz has 116 beats and a march has 154" {
  expect compose(:waltz, 1).score.beat_count == 116
  expect compose(:march, 1).score.beat_count == 154
}

test "each part stays in its range, and plays one note at a time" (style: Style, opus: Opus) {
  piece = compose(style, opus)
  for part in Part.all {
    notes = piece.score.notes.filter(note => note.part == part)
    expect notes.all(note => part.lowest <= (note.pitch else part.lowest) <= part.highest)
    for i in 1..notes.size { expect notes[i].tick > notes[i - 1].tick }
  }
}

test "no note is written past the last stroke, where it would never be played" (
  style: Style,
  opus: Opus,
) {
  score = compose(style, opus).score
  expect score.notes.all(note => note.beat() < score.beat_count)
  expect score.notes.all(note => note.pitch is none or note.beat() < score.beat_count - 1)
}

test "a whole chord sounds on every beat but the last, which is silent" {
  for style in Style.all {
    for opus in 1..=6 {
      piece = compose(style, opus)
      for beat in 0..=piece.closing_beat() {
        pitched = held_after(piece, beat).filter(note => note.part.section != :percussion)
        expect Set.of(pitched.map(note => (note.pitch else 0) % 12)).size == 3
      }

      expect held_after(piece, piece.closing_beat()).size == Part.all.size
      expect held_after(piece, piece.closing_beat() + 1).is_empty()
    }
  }
}

test "every section has something to bring forward in every bar" (style: Style) {
  notes = compose(style, 1).score.notes.filter(note => note.pitch is not none)
  for bar in 0..39 {
    playing = notes.filter(note => note.beat() / style.beats_in_bar == bar)
    expect Section.all.all(section => playing.any(note => note.part.section == section))
  }
}
