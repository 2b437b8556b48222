// How far the orchestra has got with the piece.
import ./archive
import ./recording/dedication { Dedication }
import ./recording/recording { Heard, Recording, record }
import ./recording/replay { bow_time }
import ./recording/showing { Showing }
import ./repertoire
import ./rules/mood { Mood, Stance, mood_of }
import ./rules/performance { Gesture, Performance }
import ./sound/synth { Order, orders_for }
import ./speakers { Speakers }
import ./stage/ensemble { Ensemble }

pub type Phase = choosing | conducting | bowing(Recording) | reviewing(Showing) | listening(Showing)

pub var phase = Phase.choosing
pub var performance = Performance(repertoire.piece.score, repertoire.piece.beat_length)
pub var performances_begun = 0
pub var mood = Mood {}
pub var ensemble = Ensemble()

// The browser wouldn't keep the performance that's being reviewed.
pub var is_unkept = false

// What each beat's chord has done, for the recording.
var heard: List<Heard> = []

// The time of the latest frame, in milliseconds. In a replay, it counts from the press of Listen.
pub var now = 0

pub live beats_given = @performance.beats.size
pub live is_paused = @performance.is_paused(@now)
pub live is_listening = @phase is :listening(_)
pub live is_bowing = @phase is :bowing(_) or (@is_listening and @performance.is_over())
pub live is_playing = @phase == :conducting or (@is_listening and not @is_bowing)

pub fn begin() {
  repertoire.put_piece_in_address()
  open_score()
  @heard = []
  @phase = :conducting
  @performances_begun += 1
}

fn open_score() {
  @performance = Performance(repertoire.piece.score, repertoire.piece.beat_length)
  Speakers.wake()
  rest()
}

fn rest() {
  signal([:hush])
  @mood = Mood {}
  @ensemble = Ensemble()
}

pub fn give_beat(at: Int, gesture: Gesture) {
  claim Performance.stroke.calls.size == if old @phase == :conducting { 1 } else { 0 }

  if @phase != :conducting { return }
  @performance.stroke(at, gesture)
  @heard.push(Heard {})
  if @performance.is_over() {
    signal([:hush, :applaud])
    @phase = :bowing(keep_performance())
  }
}

pub fn advance(frame_time: Int, stance: Stance) {
  claim play_notes.calls.size == 1
  claim before play_notes(time, _) { time == frame_time }

  // In a silent pause that has set in, they're told to be silent, and only a stroke ends it.
  claim before Speakers.send(orders) {
    if old @performance.is_hushed or @performance.is_hushed {
      @performance.is_hushed and orders[0] is :follow(mood) and mood.presence == 0.0
    }
  }

  @performance.watch(frame_time, stance.lift is not none)
  play_notes(frame_time, mood_of(@performance, frame_time, stance))
  note_down(@mood)
}

fn play_notes(time: Int, asked: Mood) {
  // The notes that come due are sent on, once, and no others are.
  claim Performance.play.calls.size == 1 and Speakers.send.calls.size == 1
  claim before Speakers.send(orders) {
    last Performance.play(_, time) returned cues
      and orders.size == 1 + cues.size
      and orders[0] is :follow(_)
      and every i, cue in cues {
        orders[1 + i] is :play(note, wait) and note == cue.note and time + wait == cue.at
      }
  }

  seconds = F64(time - @now) / 1000.0
  @now = time
  @mood = asked
  cues = @performance.play(@now)
  Speakers.send(orders_for(@mood, cues, @now))
  for cue in cues { @ensemble.start(cue.note, @mood) }
  @ensemble.move(min(seconds, 0.1), @mood, @beats_given, @performance.unplayed())
}

fn note_down(sounding: Mood) {
  if @heard.is_empty() { return }
  @heard[@heard.size - 1].listen(@performance.wait(@now), sounding)
}

// Sends orders that play no notes, and bring no chord back.
fn signal(orders: [Order]) {
  proved require every order in orders { order is not :play(_, _) }
  proved require every order in orders {
    if order is :follow(mood) { mood.presence == 0.0 }
  }

  Speakers.send(orders)
}

// A hidden tab gets no frames, so its chord wouldn't die away by itself.
pub fn fall_silent() {
  @performance.watch(@now, false)
  silent = Mood { ..@mood, presence: 0.0 }
  note_down(silent)
  signal([:follow(silent)])
}

task take_a_bow {
  run while @phase is :bowing(_)

  await sleep(Duration.from_ms(bow_time))
  if copy @phase is :bowing(recording) { @phase = :reviewing(Showing.own(recording)) }
}

fn keep_performance() -> Recording {
  recording = record(repertoire.piece.style, repertoire.piece.opus, @performance.beats, @heard)
  @is_unkept = not archive.keep(recording)
  recording
}

// It takes two strokes for a performance to have a shape.
pub fn stop() {
  back_to_program()
  if @beats_given >= 2 { @phase = :reviewing(Showing.own(keep_performance())) }
}

// The address may have been a link to the performance that's being left.
pub fn back_to_program() {
  repertoire.put_piece_in_address()
  show_program()
}

pub fn show_program() {
  if @phase != :choosing { rest() }
  @phase = :choosing
}

// The recording's piece goes on the stands, for Listen and Encore.
pub fn open_review(showing: Showing) {
  show_program()
  @is_unkept = false
  repertoire.put_on_stands(showing.recording.style, showing.recording.opus)
  @phase = :reviewing(showing)
}

pub fn dedicate(typed: Dedication) {
  // It changes neither the performance, nor a dedication that came with one.
  claim if old @phase is :reviewing(shown) and shown.is_own {
    @phase == :reviewing(Showing { ..shown, dedication: typed })
  } else {
    @phase == old @phase
  }

  if edit @phase is :reviewing(showing) and showing.is_own { showing.dedication = typed }
}

pub fn listen(showing: Showing) {
  open_score()
  @now = 0
  @phase = :listening(showing)
}

// Brings a replay up to `time`. At its end, the applause is left to die away over the review.
pub fn play_back(time: Int) {
  // It plays the recording that's being listened to, and returns to that one's review.
  claim replay.catch_up.calls.size == if old @phase is :listening(_) { 1 } else { 0 }
  claim play_notes.calls.size == replay.catch_up.calls.size
  claim before replay.catch_up(played, _, until) {
    old @phase is :listening(shown) and shown.recording == played and until == time
  }

  claim if old @phase is :listening(played) and time >= replay.end_of(played.recording) {
    @phase == :reviewing(played)
  }

  :listening(showing) = copy @phase else return
  recording = showing.recording
  was_over = @performance.is_over()
  replay.catch_up(recording, edit @performance, time)
  if @performance.is_over() and not was_over { signal([:hush, :applaud]) }
  play_notes(time, replay.mood_at(recording, @performance, time))
  if time < replay.end_of(recording) { return }
  if not recording.is_finished() { rest() }
  @phase = :reviewing(showing)
}

// The chord is kept, to come back when the replay goes on. The applause has to start again.
pub fn suspend_replay() {
  signal([if @performance.is_over() { :hush } else { :follow(Mood { ..@mood, presence: 0.0 }) }])
}

pub fn resume_replay() {
  if @performance.is_over() { signal([:applaud]) }
}

pub fn stop_listening() {
  claim if old @phase is :listening(played) { @phase == :reviewing(played) }

  :listening(showing) = copy @phase else return
  rest()
  @phase = :reviewing(showing)
}
