// Notes down what each chord of a live performance does, and keeps the performance at its end.
import ./archive
import ./musicians
import ./recording/recording { PendingHold, record }
import ./recording/showing { Showing }
import ./repertoire
import ./rules/mood { Mood }

// There's one for each beat so far.
var pending: List<PendingHold> = []

pub fn begin() { @pending = [] }
pub fn start_chord() { @pending.push(PendingHold {}) }

pub fn note_down(sounding: Mood) {
  if @pending.is_empty() { return }
  @pending[@pending.size - 1].note_down(musicians.performance.wait(musicians.now), sounding)
}

// Returns it ready for its review.
pub fn keep_performance() -> Showing {
  recording =
    record(repertoire.piece.style, repertoire.piece.opus, musicians.performance.beats, @pending)
  is_kept = archive.keep(recording)
  Showing { ..Showing.own(recording), is_unkept: not is_kept }
}
