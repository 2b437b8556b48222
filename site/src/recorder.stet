// Notes down what each chord of a live performance does, and keeps the performance at its end.
import ./archive
import ./musicians
import ./recording/recording { Heard, record }
import ./recording/showing { Showing }
import ./repertoire
import ./rules/mood { Mood }

// There's one for each beat so far.
var heard: List<Heard> = []

pub fn begin() { @heard = [] }
pub fn start_chord() { @heard.push(Heard {}) }

pub fn note_down(sounding: Mood) {
  if @heard.is_empty() { return }
  @heard[@heard.size - 1].listen(musicians.performance.wait(musicians.now), sounding)
}

// Returns it ready for its review.
pub fn keep_performance() -> Showing {
  recording =
    record(repertoire.piece.style, repertoire.piece.opus, musicians.performance.beats, @heard)
  is_kept = archive.keep(recording)
  Showing { ..Showing.own(recording), is_unkept: not is_kept }
}
