import ../music/piece { compose }
import ../rules/performance { Percent, Performance }
import ../rules/score { Score }
import ./samples { plain }

// Each stroke comes with the time since the one before.
fn conducted(style: Style, strokes: [(Int, Gesture)]) -> Performance {
  var performance = Performance(Score([], strokes_in(style)), compose(style, 1).beat_length)
  var at = 70_000
  for (wait, gesture) in strokes {
    at += wait
    performance.stroke(at, gesture)
  }

  performance
}

fn held_throughout(style: Style, beats: [Beat]) -> Recording {
  record(style, 1, beats, List.filled(beats.size, PendingHold {}))
}

type Pace = Int where 0 <= it <= 4000

test "a recording has the review of the beats that were given" (
  style: Style,
  strokes: List<(Pace, Gesture)>,
) {
  given = [(0, plain), (61_234, plain)] + strokes.map(((wait, gesture)) => (Int(wait), gesture))
  performance = conducted(style, given)
  expect held_throughout(style, performance.beats).summary()
    == summarize(performance.beats, performance.is_over())
}

test "a recording is finished only if it has the cut-off" (style: Style) {
  beats = conducted(style, List.filled(200, (500, plain))).beats
  expect beats.size == compose(style, 9999).score.beat_count
  expect held_throughout(style, beats).summary() == summarize(beats, true)
  expect not held_throughout(style, beats[1..]).is_finished()
}

test "a stroke that's stamped before the last one comes with it, and the tempo is as it was" {
  beats = conducted(:waltz, [(0, plain), (-7, plain), (600, plain)]).beats
  recorded = held_throughout(:waltz, beats).beats()
  expect recorded.map(beat => beat.at) == [0, 0, 600]
  expect recorded.map(beat => beat.tempo) == beats.map(beat => beat.tempo)
}

test "each stroke keeps its own hold, and the last has 2 seconds for it" {
  beats = conducted(:waltz, [(0, plain), (5100, plain), (500, plain)]).beats
  pending = [
    PendingHold { if_followed: HoldLog { loudest: 90, faded_at: 3000 } },
    PendingHold {},
    PendingHold { if_last: HoldLog { faded_at: 400 } },
  ]
  expect record(:waltz, 1, beats, pending).entries.map(entry => entry.hold)
    == [Hold { swell: 40, silent_from: 150 }, Hold {}, Hold { silent_from: 51 }]
}

data Frame { after: u8, loudness: Percent, is_silent: Bool }

test "the last chord is kept as it would be if another stroke had come after 2 seconds" (
  frames: List<Frame>,
) {
  var until_stopped = PendingHold {}, until_next = PendingHold {}, elapsed = 0
  for frame in frames {
    elapsed += 10 * Int(frame.after)
    mood = Mood {
      loudness: F64(frame.loudness) / 100.0,
      presence: if frame.is_silent { 0.0 } else { 1.0 },
    }

    until_stopped.note_down(elapsed, mood)
    if elapsed < 2000 { until_next.note_down(elapsed, mood) }
  }

  beats = conducted(:waltz, [(0, plain), (2000, plain)]).beats
  entries = record(:waltz, 1, beats, [until_next, until_stopped]).entries
  expect entries[1] == entries[0]
}
