// Keeps time for a replay and moves its baton, as the podium does for a conductor.
import ./concert
import ./musicians
import ./recording/replay
import ./recording/showing { Showing }
import ./rules/point { Point }
import ./stage/mime
import ./stage/trace { Ring, Trace, extend_trail, rings_kept }
import ./window_size

// When Listen was pressed, moved on by however long the tab has been hidden since.
var started_at = Clock.monotonic()
var hidden_at: MonotonicTime? = none

live is_running = concert.is_listening and @hidden_at is none

var trail: List<Point> = []

live tip: Point? = if concert.phase is :listening(showing) {
  mime.tip_at(
    replay.between(showing.recording, musicians.performance, musicians.now),
    window_size.room,
  )
} else {
  none
}

live rings = List.filled_by(min(musicians.beats_given, rings_kept), back => {
  beat = musicians.beats_given - 1 - back
  gesture = musicians.performance.beats[beat].gesture
  Ring { beat, center: mime.landing_of(gesture, window_size.room), loudness: gesture.loudness }
})

pub live trace = Trace { tip: @tip, trail: @trail, rings: @rings }

pub fn begin(showing: Showing) {
  @started_at = Clock.monotonic()
  @hidden_at = none
  @trail = []
  concert.listen(showing)
}

fn position() -> Int { (Clock.monotonic() - @started_at).ms() }

task follow_frames {
  run while @is_running

  loop {
    _ = await Window.next_frame()
    concert.play_back(position())
    extend_trail(edit @trail, @tip)
  }
}

// Frames can be far apart on a slow device, so a stroke doesn't wait for one.
task strike_on_time {
  run while @is_running

  while concert.phase is :listening(showing) {
    await sleep(
      Duration.from_ms(replay.next_time(showing.recording, musicians.beats_given) - position())
    )
    concert.play_back(position())
  }
}

task wait_while_hidden {
  run while concert.is_listening

  loop {
    if not Window.is_visible() and @hidden_at is none {
      @hidden_at = Clock.monotonic()
      musicians.fall_silent()
    } else if Window.is_visible() and @hidden_at is some(since) {
      @started_at += Clock.monotonic() - since
      @hidden_at = none
      musicians.resume_applause()
    }

    await Window.wait_for(["visibilitychange"])
  }
}
