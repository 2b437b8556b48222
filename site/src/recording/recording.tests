import ../music/piece { compose }
import ../rules/performance { Performance }
import ../rules/score { Score }

const plain = Gesture { loudness: 50, crispness: 0 }

// Each stroke comes with the time since the one before.
fn conducted(style: Style, strokes: [(Int, Gesture)]) -> Performance {
  var performance = Performance(Score([], strokes_in(style)), compose(style, 1).beat_length)
  var at = 70_000
  for (wait, gesture) in strokes {
    at += wait
    performance.stroke(at, gesture)
  }

  performance
}

type Pace = Int where 0 <= it <= 4000

test "a recording has the review of the beats that were given" (
  style: Style,
  strokes: List<(Pace, Gesture)>,
) {
  given = [(0, plain), (61_234, plain)] + strokes.map(((wait, gesture)) => (Int(wait), gesture))
  performance = conducted(style, given)
  expect record(style, 1, performance.beats).summary()
    == summarize(performance.beats, performance.is_over())
}

test "a recording is finished only if it has the cut-off" (style: Style) {
  beats = conducted(style, List.filled(200, (500, plain))).beats
  expect beats.size == compose(style, 9999).score.beat_count
  expect record(style, 1, beats).summary() == summarize(beats, true)
  expect not record(style, 1, beats[1..]).is_finished()
}

test "a stroke that's stamped before the last one comes with it, and the tempo is as it was" {
  beats = conducted(:waltz, [(0, plain), (-7, plain), (600, plain)]).beats
  recorded = record(:waltz, 1, beats).beats()
  expect recorded.map(beat => beat.at) == [0, 0, 600]
  expect recorded.map(beat => beat.tempo) == beats.map(beat => beat.tempo)
}
