// A performance that's being conducted, from picking up the baton until its last stroke.
import ./musicians
import ./recorder
import ./repertoire
import ./rules/mood { Mood, Stance, mood_of }
import ./rules/performance { Gesture, Performance }
import ./screen
import ./speakers { Speakers }

pub var performances_begun = 0

pub fn begin() {
  repertoire.put_piece_in_address()
  musicians.open_score()
  recorder.begin()
  screen.show_podium()
  @performances_begun += 1
}

pub fn give_beat(at: Int, gesture: Gesture) {
  claim Performance.stroke.calls.size == if old screen.phase == :conducting { 1 } else { 0 }

  if screen.phase != :conducting { return }
  musicians.take_stroke(at, gesture)
  recorder.start_chord()
  if musicians.performance.is_over() { screen.show_bow(recorder.keep_performance()) }
}

pub fn advance(frame_time: Int, stance: Stance) {
  claim musicians.play_notes.calls.size == 1
  claim before musicians.play_notes(time, _) { time == frame_time }

  // In a silent pause that has set in, they're told to be silent, and only a stroke ends it.
  claim before Speakers.send(orders) {
    if old musicians.performance.is_hushed or musicians.performance.is_hushed {
      musicians.performance.is_hushed and orders[0] is :follow(mood) and mood.presence == 0.0
    }
  }

  musicians.watch_baton(frame_time, stance.lift is not none)
  musicians.play_notes(frame_time, mood_of(musicians.performance, frame_time, stance))
  recorder.note_down(musicians.mood)
}

// The tab has been hidden, which puts the baton down.
pub fn fall_silent() {
  musicians.watch_baton(musicians.now, false)
  recorder.note_down(Mood { ..musicians.mood, presence: 0.0 })
  musicians.fall_silent()
}

// It takes two strokes for a performance to have a shape.
pub fn stop() {
  if musicians.beats_given < 2 { return screen.back_to_program() }
  repertoire.put_piece_in_address()
  screen.cut_to_review(recorder.keep_performance())
}
