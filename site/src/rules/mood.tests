import ./score { Score }

// The mood at `now`, after one quiet stroke at 0.
fn mood_at(now: Int, lift: Int?, is_cueing: Bool = false) -> Mood {
  var performance = Performance(Score([], 8), 400)
  performance.stroke(0, Gesture { loudness: 20, crispness: 70 })
  mood_of(performance, now, Stance { lift, stage_height: 800, is_cueing })
}

test "raising the baton swells a held chord, and not one that's in time" {
  expect mood_at(300, 480).loudness == 0.2
  expect mood_at(2000, 480).loudness == 1.0
  expect mood_at(2000, 0).loudness == 0.2
}

test "a chord lasts while the baton is held, and dies away if it's put down" {
  expect mood_at(600_000, 0).presence == 1.0
  expect mood_at(300, none).presence == 1.0 and mood_at(2000, none).presence == 0.0
}

test "a cue is a full upbeat, and changes nothing else" (now: u16, lift: u8) {
  mood = mood_at(now, Int(lift))
  expect mood_at(now, Int(lift), is_cueing: true) == Mood { ..mood, upbeat: 1.0 }
}
