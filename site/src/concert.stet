// The piece on the stands, and how far the orchestra has got with it.
import ./music/piece { Piece, compose }
import ./rules/performance { Gesture, Performance }

pub type Phase = choosing | conducting | over

pub var phase = Phase.choosing
pub var piece = compose(:waltz, 1)
pub var performance = Performance(@piece.score, @piece.beat_length)

// The time of the latest frame, in milliseconds.
pub var now = 0

pub live beats_given = @performance.beats.size
pub live is_paused = @performance.is_paused(@now)

pub fn begin() {
  @performance = Performance(@piece.score, @piece.beat_length)
  @phase = :conducting
}

pub fn give_beat(at: Int, gesture: Gesture) {
  if @phase != :conducting { return }
  @performance.stroke(at, gesture)
  if @performance.is_over() { @phase = :over }
}

pub fn advance(frame_time: Int) {
  @now = frame_time
  _ = @performance.play(@now)
}
