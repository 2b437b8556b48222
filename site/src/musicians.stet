// How far the orchestra has got with the piece, and what it plays. A conductor and a replay both
// lead it through here.
import ./recording/recording { Recording }
import ./recording/replay
import ./repertoire
import ./rules/mood { Mood }
import ./rules/performance { Gesture, Performance }
import ./sound/synth { Order, orders_for }
import ./speakers { Speakers }
import ./stage/ensemble { Ensemble }

pub var performance = Performance(repertoire.piece.score, repertoire.piece.beat_length)
pub var mood = Mood {}
pub var ensemble = Ensemble()

// The time of the latest frame, in milliseconds. In a replay, it counts from the press of Listen.
pub var now = 0

pub live beats_given = @performance.beats.size
pub live is_paused = @performance.is_paused(@now)

pub fn open_score() {
  @performance = Performance(repertoire.piece.score, repertoire.piece.beat_length)
  Speakers.wake()
  rest()
}

// A replay has a clock of its own.
pub fn reset_clock() { @now = 0 }

pub fn rest() {
  signal([:hush])
  @mood = Mood {}
  @ensemble = Ensemble()
}

pub fn take_stroke(at: Int, gesture: Gesture) {
  @performance.stroke(at, gesture)
  if @performance.is_over() { applaud() }
}

// Takes the recording's strokes that are due by `time`.
pub fn take_recorded_strokes(recording: Recording, time: Int) {
  was_over = @performance.is_over()
  replay.catch_up(recording, edit @performance, time)
  if @performance.is_over() and not was_over { applaud() }
}

pub fn watch_baton(time: Int, is_up: Bool) { @performance.watch(time, is_up) }

pub fn play_notes(time: Int, asked: Mood) {
  // The notes that come due are sent on, once, and no others are.
  claim Performance.play.calls.size == 1 and Speakers.send.calls.size == 1
  claim before Speakers.send(orders) {
    last Performance.play(_, time) returned cues
      and orders.size == 1 + cues.size
      and orders[0] is :follow(_)
      and every i, cue in cues {
        orders[1 + i] is :play(note, wait) and note == cue.note and time + wait == cue.at
      }
  }

  seconds = F64(time - @now) / 1000.0
  @now = time
  @mood = asked
  cues = @performance.play(@now)
  Speakers.send(orders_for(@mood, cues, @now))
  for cue in cues { @ensemble.start(cue.note, @mood) }
  @ensemble.move(min(seconds, 0.1), @mood, @beats_given, @performance.unplayed())
}

// A hidden tab gets no frames, so its chord wouldn't die away by itself. The chord is kept, and the
// next frame can bring it back.
pub fn fall_silent() {
  signal([if @performance.is_over() { :hush } else { :follow(Mood { ..@mood, presence: 0.0 }) }])
}

// Applause that fell silent has to start again.
pub fn resume_applause() {
  if @performance.is_over() { signal([:applaud]) }
}

fn applaud() { signal([:hush, :applaud]) }

// Sends orders that play no notes, and bring no chord back.
fn signal(orders: [Order]) {
  proved require every order in orders { order is not :play(_, _) }
  proved require every order in orders {
    if order is :follow(mood) { mood.presence == 0.0 }
  }

  Speakers.send(orders)
}
