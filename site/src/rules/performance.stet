// How an orchestra follows a conductor through a score. Times are in milliseconds.
import ./orchestra { Section }
import ./score { Note, Score, ticks_per_beat }
import ./tempo { BeatLength, Tempo }

// Notes are handed out a frame early, so that each can start on time.
const lookahead = 20

// When a stroke comes early, the notes that it cuts off are hurried through, this far apart.
pub const hurried_gap = 18

// A baton that's back sooner than this from a silent pause only slipped off the stage.
const longest_slip = 500

pub type Percent = Int where 0 <= it <= 100

// What one stroke asks for. `favorite` is the section that the conductor is leaning toward.
pub data Gesture { loudness: Percent, crispness: Percent, favorite: Section? = none }

// The players wait for the first stroke as if this one had come before it.
pub const gesture_before_first = Gesture { loudness: 50, crispness: 0 }

pub data Beat { at: Int, gesture: Gesture, tempo: Tempo }

// A note, and when it starts.
pub data Cue { note: Note, at: Int }

pub type Performance {
  pub readonly score: Score,
  // There's one for each stroke so far.
  pub readonly beats: List<Beat>,
  // When each of the score's notes started, for as many as have been played.
  onsets: List<Int>,
  written_tempo: Tempo,
  // When the baton was put down, if it hasn't been picked up since.
  pub readonly put_down_at: Int? = none,
  // A silent pause has set in, and will last until the next stroke.
  pub readonly is_hushed: Bool = false,
}
  claim @beats.size <= @score.beat_count and @onsets.size <= @score.notes.size
  // No note is played before the stroke for its beat.
  claim every i in 0..@onsets.size {
    @score.notes[i].beat() < @beats.size and @beats[@score.notes[i].beat()].at <= @onsets[i]
  }
  // A pause of more than 2 seconds never changes the tempo, whatever came before it.
  claim every i in 1..@beats.size {
    (wait, beat_length) = (@beats[i].at - @beats[i - 1].at, @beats[i - 1].tempo.beat_length)
    if wait > 2000 and wait >= beat_length * 7 / 4 { @beats[i].tempo.beat_length == beat_length }
  }
  // Of two notes, the one that's written later starts later, by enough to be heard.
  claim every later in 0..@onsets.size {
    every earlier in 0..later {
      is_together = @score.notes[earlier].tick == @score.notes[later].tick
      gap = @onsets[later] - @onsets[earlier]
      if is_together { gap >= 0 } else { gap > 0 and gap >= hurried_gap }
    }
  }

pub fn Performance.new(take score: Score, beat_length: BeatLength) -> Performance {
  claim result.beats.is_empty() and result.onsets.is_empty()

  Performance { score, beats: [], onsets: [], written_tempo: Tempo { beat_length } }
}

pub fn Performance.is_over(self) -> Bool { @beats.size == @score.beat_count }
pub fn Performance.tempo(self) -> Tempo { @beats.last()?.tempo else @written_tempo }
pub fn Performance.gesture(self) -> Gesture { @beats.last()?.gesture else gesture_before_first }

// The notes that are still to be played.
pub fn Performance.unplayed(self) -> [Note] { @score.notes[@onsets.size..] }

// Gives the next beat. This is the only way to move on through the score.
pub fn Performance.stroke(edit self, at: Int, gesture: Gesture) {
  claim @beats.size == min(old @beats.size + 1, @score.beat_count)
  claim @beats[..old @beats.size] == old @beats
  claim if not old @is_over() {
    @beats.last() is some(beat) and beat.at == at and beat.gesture == gesture
  }

  claim @score == old @score and @onsets == old @onsets
  claim not @is_hushed

  @is_hushed = false
  if @is_over() { return }
  tempo = if @beats.last() is some(last) { last.tempo.after(at - last.at) } else { @written_tempo }
  @beats.push(Beat { at, gesture, tempo })
}

// Tells the orchestra whether the baton is up. They take it to have stayed as it was since the last
// call, which may be long ago, since a hidden tab gets no frames.
pub fn Performance.watch(edit self, now: Int, is_baton_up: Bool) {
  claim identical(self, Performance {
    ..old self,
    put_down_at: @put_down_at,
    is_hushed: @is_hushed,
  })

  claim @put_down_at == if is_baton_up { none } else { some(old @put_down_at else now) }

  // The silence sets in once a pause has gone half a second with the baton down, and no sooner.
  spec has_set_in = old @put_down_at is some(down)
    and old @beats.last() is some(last)
    and now >= max(down, last.at + max(1200, last.tempo.beat_length * 7 / 4)) + 500
  claim @is_hushed == (old @is_hushed or has_set_in)

  if @put_down_at is some(down) and now - down >= longest_slip and @is_paused(now - longest_slip) {
    @is_hushed = true
  }

  @put_down_at = if is_baton_up { none } else { @put_down_at else now }
}

// Returns the notes that have come due since the last call.
pub fn Performance.play(edit self, now: Int) -> List<Cue> {
  spec first = old @onsets.size
  claim @beats == old @beats and @score == old @score
  claim @is_hushed == old @is_hushed and @put_down_at == old @put_down_at

  // They're the score's next notes, so none is skipped or repeated.
  claim @onsets.size == first + result.size and @onsets[..first] == old @onsets
  claim every i, cue in result {
    cue.note == @score.notes[first + i] and cue.at == @onsets[first + i] and cue.at >= now
  }

  // The orchestra doesn't hang back. Once a beat has had its time, all of its notes are out.
  claim if @beats.last() is some(last) and now >= last.at + last.tempo.beat_length {
    every i in @onsets.size..@score.notes.size { @score.notes[i].beat() >= @beats.size }
  }

  // A note comes out once its time is 20 ms away, and no sooner.
  claim every note in @score.notes[@onsets.size..] {
    note.beat() >= @beats.size or written_time(note, @beats) > now + 20
  }

  claim every cue in result {
    cue.note.beat() < @beats.size - 1 or written_time(cue.note, @beats) <= now + 20
  }

  // It starts at its time, or at once if that has passed, unless the note before holds it up.
  claim every i in first..@onsets.size {
    on_time = max(now, written_time(@score.notes[i], @beats))
    gap = if i > 0 and @score.notes[i - 1].tick < @score.notes[i].tick { 18 } else { 0 }
    @onsets[i] == if i == 0 { on_time } else { max(on_time, @onsets[i - 1] + gap) }
  }

  // Nobody is left waiting. Whatever the tempo, a note starts within 20 ms, or with the last one if
  // that's later, but for 18 ms for each tick that the orchestra has to catch up.
  spec last_start = old @onsets.last() else now
  spec last_tick = if first == 0 { 0 } else { Int((old @score).notes[first - 1].tick) }
  claim if every beat in @beats { beat.at <= now + 20 } {
    every cue in result {
      cue.at <= max(now + 20, last_start) + 18 * (cue.note.tick - last_tick)
    }
  }

  var cues = List<Cue>()
  while @onsets.size < @score.notes.size {
    note = @score.notes[@onsets.size]
    if note.beat() >= @beats.size { break }
    due = @due_time(note)
    if note.beat() == @beats.size - 1 and due > now + lookahead { break }

    at = max(max(due, now), @earliest_onset(note) else now)
    @onsets.push(at)
    cues.push(Cue { note, at })
  }

  cues
}

// The latest beat's four ticks share its length evenly. An earlier beat's are all overdue.
spec fn written_time(note: Note, beats: [Beat]) -> Int {
  beat = beats[note.tick / 4]
  if note.tick / 4 == beats.size - 1 {
    beat.at + note.tick % 4 * beat.tempo.beat_length / 4
  } else {
    beat.at
  }
}

// A note of the latest beat is due at its share of the beat's length. One that's left over from an
// earlier beat is due already.
fn Performance.due_time(self, note: Note) -> Int {
  beat = @beats[note.beat()]
  if note.beat() < @beats.size - 1 { return beat.at }
  beat.at + note.tick % ticks_per_beat * beat.tempo.beat_length / ticks_per_beat
}

// The soonest that the next note can start without overtaking the one before.
fn Performance.earliest_onset(self, note: Note) -> Int? {
  last = try @onsets.last()
  if @score.notes[@onsets.size - 1].tick == note.tick { last } else { last + hurried_gap }
}

// How long it's been since the last stroke.
pub fn Performance.wait(self, now: Int) -> Int { now - (@beats.last()?.at else now) }

pub fn Performance.is_late(self, now: Int) -> Bool { @wait(now) > @tempo().late_after() }
pub fn Performance.is_paused(self, now: Int) -> Bool { @wait(now) >= @tempo().pause_length() }

// Rises from 0, when the next stroke is a little late, to 1, when the wait has become a pause.
pub fn Performance.suspense(self, now: Int) -> F64 {
  late = @tempo().late_after()
  (F64(@wait(now) - late) / F64(@tempo().pause_length() - late)).clamp(0.0, 1.0)
}
