// What the page is doing, from the choice of a piece to its review.
import ./musicians
import ./recorder
import ./recording/dedication { Dedication }
import ./recording/replay { bow_time }
import ./recording/showing { Showing }
import ./repertoire
import ./rules/mood { Mood, Stance, mood_of }
import ./rules/performance { Gesture, Performance }
import ./speakers { Speakers }

pub type Phase = choosing | conducting | bowing(Showing) | reviewing(Showing) | listening(Showing)

pub var phase = Phase.choosing
pub var performances_begun = 0

pub live is_listening = @phase is :listening(_)
pub live is_bowing = @phase is :bowing(_) or (@is_listening and musicians.performance.is_over())
pub live is_playing = @phase == :conducting or (@is_listening and not @is_bowing)

pub fn begin() {
  repertoire.put_piece_in_address()
  musicians.open_score()
  recorder.begin()
  @phase = :conducting
  @performances_begun += 1
}

pub fn give_beat(at: Int, gesture: Gesture) {
  claim Performance.stroke.calls.size == if old @phase == :conducting { 1 } else { 0 }

  if @phase != :conducting { return }
  musicians.take_stroke(at, gesture)
  recorder.start_chord()
  if musicians.performance.is_over() { @phase = :bowing(recorder.keep_performance()) }
}

pub fn advance(frame_time: Int, stance: Stance) {
  claim musicians.play_notes.calls.size == 1
  claim before musicians.play_notes(time, _) { time == frame_time }

  // In a silent pause that has set in, they're told to be silent, and only a stroke ends it.
  claim before Speakers.send(orders) {
    if old musicians.performance.is_hushed or musicians.performance.is_hushed {
      musicians.performance.is_hushed and orders[0] is :follow(mood) and mood.presence == 0.0
    }
  }

  musicians.watch_baton(frame_time, stance.lift is not none)
  musicians.play_notes(frame_time, mood_of(musicians.performance, frame_time, stance))
  recorder.note_down(musicians.mood)
}

// The tab has been hidden, which puts the baton down.
pub fn fall_silent() {
  musicians.watch_baton(musicians.now, false)
  recorder.note_down(Mood { ..musicians.mood, presence: 0.0 })
  musicians.fall_silent()
}

task take_a_bow {
  run while @phase is :bowing(_)

  await sleep(Duration.from_ms(bow_time))
  if copy @phase is :bowing(showing) { @phase = :reviewing(showing) }
}

// It takes two strokes for a performance to have a shape.
pub fn stop() {
  back_to_program()
  if musicians.beats_given >= 2 { @phase = :reviewing(recorder.keep_performance()) }
}

// The address may have been a link to the performance that's being left.
pub fn back_to_program() {
  repertoire.put_piece_in_address()
  show_program()
}

pub fn show_program() {
  if @phase != :choosing { musicians.rest() }
  @phase = :choosing
}

// The recording's piece goes on the stands, for Listen and Encore.
pub fn open_review(showing: Showing) {
  show_program()
  repertoire.put_on_stands(showing.recording.style, showing.recording.opus)
  @phase = :reviewing(showing)
}

pub fn dedicate(typed: Dedication) {
  // It changes neither the performance, nor a dedication that came with one.
  claim if old @phase is :reviewing(shown) and shown.is_own {
    @phase == :reviewing(Showing { ..shown, dedication: typed })
  } else {
    @phase == old @phase
  }

  if edit @phase is :reviewing(showing) and showing.is_own { showing.dedication = typed }
}

pub fn listen(showing: Showing) {
  musicians.open_score()
  musicians.reset_clock()
  @phase = :listening(showing)
}

// Brings a replay up to `time`. At its end, the applause is left to die away over the review.
pub fn play_back(time: Int) {
  // It plays the recording that's being listened to, and returns to that one's review.
  claim replay.catch_up.calls.size == if old @phase is :listening(_) { 1 } else { 0 }
  claim musicians.play_notes.calls.size == replay.catch_up.calls.size
  claim before replay.catch_up(played, _, until) {
    old @phase is :listening(shown) and shown.recording == played and until == time
  }

  claim if old @phase is :listening(played) and time >= replay.end_of(played.recording) {
    @phase == :reviewing(played)
  }

  :listening(showing) = copy @phase else return
  recording = showing.recording
  musicians.take_recorded_strokes(recording, time)
  musicians.play_notes(time, replay.mood_at(recording, musicians.performance, time))
  if time < replay.end_of(recording) { return }
  if not recording.is_finished() { musicians.rest() }
  @phase = :reviewing(showing)
}

pub fn stop_listening() {
  claim if old @phase is :listening(played) { @phase == :reviewing(played) }

  :listening(showing) = copy @phase else return
  musicians.rest()
  @phase = :reviewing(showing)
}
