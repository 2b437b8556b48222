// The written music. It says what to play and in what order, and leaves when to the conductor.
import ./orchestra { Part }

pub const ticks_per_beat = 4

// A part keeps to a note until its next one, so a rest is written too, as a note with no pitch.
// That's why a chord goes on sounding for as long as the next stroke is withheld.
pub data Note {
  part: Part,
  tick: Size,
  pitch: Int?,
  ticks: Int = 1,
  // A passing note isn't in the chord, so it's let go when the baton is held.
  is_passing: Bool = false,
  // The tune is played a little above the accompaniment.
  is_tune: Bool = false,
}

// The beat that the note falls in, counting from 0.
pub fn Note.beat(self) -> Int {
  claim result * ticks_per_beat <= @tick < (result + 1) * ticks_per_beat

  @tick / ticks_per_beat
}

pub type Score { pub readonly notes: List<Note>, pub readonly beat_count: Size }
  claim every later in 0..@notes.size {
    every earlier in 0..later { @notes[earlier].tick <= @notes[later].tick }
  }

pub fn Score.new(notes: [Note], beat_count: Size) -> Score {
  claim is_permutation(result.notes, notes) and result.beat_count == beat_count

  Score { notes: notes.sorted_by(note => note.tick), beat_count }
}
