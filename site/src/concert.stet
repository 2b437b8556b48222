// The piece on the stands, and how far the orchestra has got with it.
import ./music/piece { Piece, compose }
import ./rules/mood { Mood, Stance, mood_of }
import ./rules/performance { Gesture, Performance }
import ./sound/synth { Order }
import ./speakers { Speakers }
import ./stage/ensemble { Ensemble }

pub type Phase = choosing | conducting | over

pub var phase = Phase.choosing
pub var piece = compose(:waltz, 1)
pub var performance = Performance(@piece.score, @piece.beat_length)
pub var mood = Mood {}
pub var ensemble = Ensemble()

// The time of the latest frame, in milliseconds.
pub var now = 0

pub live beats_given = @performance.beats.size
pub live is_paused = @performance.is_paused(@now)

pub fn begin() {
  @performance = Performance(@piece.score, @piece.beat_length)
  @mood = Mood {}
  @ensemble = Ensemble()
  @phase = :conducting
  Speakers.wake()
  Speakers.send([:hush])
}

pub fn give_beat(at: Int, gesture: Gesture) {
  if @phase != :conducting { return }
  @performance.stroke(at, gesture)
  if @performance.is_over() {
    @phase = :over
    Speakers.send([:hush, :applaud])
  }
}

pub fn advance(frame_time: Int, stance: Stance) {
  seconds = F64(frame_time - @now) / 1000.0
  @now = frame_time
  @mood = mood_of(@performance, @now, stance)
  cues = @performance.play(@now)
  Speakers.send([Order.follow(@mood)] + cues.map(cue => Order.play(cue.note, cue.at - @now)))
  for cue in cues { @ensemble.start(cue.note) }
  @ensemble.move(min(seconds, 0.1), @mood, @beats_given, @performance.unplayed())
}

// A hidden tab gets no frames, so its chord wouldn't die away by itself.
pub fn fall_silent() { Speakers.send([:follow(Mood { ..@mood, presence: 0.0 })]) }
