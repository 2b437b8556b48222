import ./expression { loudness_of }
import ./orchestra { Section }
import ./performance { Gesture }
import ./score { Score }

// The mood at `now`, after one quiet stroke at 0.
fn mood_at(now: Int, lift: Int?, is_cueing: Bool = false) -> Mood {
  var performance = Performance(Score([], 8), 400)
  performance.stroke(0, Gesture { loudness: 20, crispness: 70 })
  next_loudness = loudness_of(lift else 0, 800)
  mood_of(performance, now, Stance { lift, next_loudness, stage_height: 800, is_cueing })
}

test "raising the baton swells a held chord, and not one that's in time" {
  expect mood_at(300, 480).loudness == 0.2
  expect mood_at(2000, 480).loudness == 1.0
  expect mood_at(2000, 0).loudness == 0.2
}

test "a chord lasts while the baton is held, and dies away if it's put down" {
  expect mood_at(600_000, 0).presence == 1.0
  expect mood_at(300, none).presence == 1.0 and mood_at(2000, none).presence == 0.0
}

test "a cue is a full upbeat, and changes nothing else" (now: u16, lift: u8) {
  mood = mood_at(now, Int(lift))
  expect mood_at(now, Int(lift), is_cueing: true) == Mood { ..mood, upbeat: 1.0 }
}

type Across = Int where 0 <= it <= 1000
type Height = Int where 0 <= it <= 700

// How loud a section is when the baton is this high, some time after a stroke at the very bottom.
fn level_at(section: Section, x: Across, height: Height, now: Int, gesture: Gesture) -> F64 {
  var performance = Performance(Score([], 8), 400)
  performance.stroke(0, gesture)
  lean = Lean { x: F64(x) / 1000.0, y: 1.0 - F64(height) / 700.0 }
  next_loudness = loudness_of(height, 700)
  stance = Stance { lift: height, next_loudness, leaning: Leaning(lean), stage_height: 700 }
  mood = mood_of(performance, now, stance)
  mood.loudness * mood.lean.gain(section)
}

test "raising the baton over a held chord makes no section quieter, wherever it's raised" (
  gesture: Gesture,
  heights: (Height, Height),
  overdue: u16,
) {
  // A beat for the percussion has already pushed the others back.
  if gesture.favorite == :percussion { return }
  (low, high, now) = (min(heights.0, heights.1), max(heights.0, heights.1), 501 + Int(overdue))
  for x in 0..=1000 by 50 {
    for section in Section.all {
      expect level_at(section, x, high, now, gesture) >= level_at(section, x, low, now, gesture)
    }
  }
}
