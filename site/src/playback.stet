// Runs a replay, by keeping its time, giving its strokes and moving its baton.
import ./musicians
import ./recording/replay
import ./recording/showing { Showing }
import ./rules/point { Point }
import ./screen
import ./stage/mime
import ./stage/trace { Ring, Trace, extend_trail, rings_kept }
import ./window_size

// When Listen was pressed, moved on by however long the tab has been hidden since.
var started_at = Clock.monotonic()
var hidden_at: MonotonicTime? = none

live is_running = screen.is_listening and @hidden_at is none

var trail: List<Point> = []

live tip: Point? = if screen.phase is :listening(showing) {
  mime.tip_at(
    replay.between(showing.recording, musicians.performance, musicians.now),
    window_size.room,
  )
} else {
  none
}

live rings = List.filled_by(min(musicians.beats_given, rings_kept), back => {
  beat = musicians.beats_given - 1 - back
  gesture = musicians.performance.beats[beat].gesture
  Ring { beat, center: mime.landing_of(gesture, window_size.room), loudness: gesture.loudness }
})

pub live trace = Trace { tip: @tip, trail: @trail, rings: @rings }

pub fn begin(showing: Showing) {
  @started_at = Clock.monotonic()
  @hidden_at = none
  @trail = []
  musicians.open_score()
  musicians.reset_clock()
  screen.show_replay(showing)
}

pub fn stop() {
  claim if old screen.phase is :listening(played) { screen.phase == :reviewing(played) }

  if copy screen.phase is :listening(showing) { screen.cut_to_review(showing) }
}

// Brings a replay up to `time`. At its end, the applause is left to die away over the review.
fn play_back(time: Int) {
  // It plays the recording that's being listened to, and returns to that one's review.
  claim replay.catch_up.calls.size == if old screen.phase is :listening(_) { 1 } else { 0 }
  claim musicians.play_notes.calls.size == replay.catch_up.calls.size
  claim before replay.catch_up(played, _, until) {
    old screen.phase is :listening(shown) and shown.recording == played and until == time
  }

  claim if old screen.phase is :listening(played) and time >= replay.end_of(played.recording) {
    screen.phase == :reviewing(played)
  }

  :listening(showing) = copy screen.phase else return
  recording = showing.recording
  musicians.take_recorded_strokes(recording, time)
  musicians.play_notes(time, replay.mood_at(recording, musicians.performance, time))
  if time < replay.end_of(recording) { return }
  if recording.is_finished() { screen.show_review(showing) } else { screen.cut_to_review(showing) }
}

fn position() -> Int { (Clock.monotonic() - @started_at).ms() }

task follow_frames {
  run while @is_running

  loop {
    _ = await Window.next_frame()
    play_back(position())
    extend_trail(edit @trail, @tip)
  }
}

// Frames can be far apart on a slow device, so a stroke doesn't wait for one.
task strike_on_time {
  run while @is_running

  while screen.phase is :listening(showing) {
    await sleep(
      Duration.from_ms(replay.next_time(showing.recording, musicians.beats_given) - position())
    )
    play_back(position())
  }
}

task wait_while_hidden {
  run while screen.is_listening

  loop {
    if not Window.is_visible() and @hidden_at is none {
      @hidden_at = Clock.monotonic()
      musicians.fall_silent()
    } else if Window.is_visible() and @hidden_at is some(since) {
      @started_at += Clock.monotonic() - since
      @hidden_at = none
      musicians.resume_applause()
    }

    await Window.wait_for(["visibilitychange"])
  }
}
