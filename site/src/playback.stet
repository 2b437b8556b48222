// Keeps time for a replay, as the podium does for a conductor.
import ./concert
import ./recording/recording { Recording }
import ./recording/replay

// When Listen was pressed.
var started_at = Clock.monotonic()

pub fn begin(recording: Recording) {
  @started_at = Clock.monotonic()
  concert.listen(recording)
}

fn position() -> Int { (Clock.monotonic() - @started_at).ms() }

task follow_frames {
  run while concert.is_listening

  loop {
    _ = await Window.next_frame()
    concert.play_back(position())
  }
}

// Frames can be far apart on a slow device, so a stroke doesn't wait for one.
task strike_on_time {
  run while concert.is_listening

  while concert.phase is :listening(recording) {
    await sleep(Duration.from_ms(replay.next_time(recording, concert.beats_given) - position()))
    concert.play_back(position())
  }
}
