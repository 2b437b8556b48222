import ./performance { Gesture }
import ./score { Score }

const high = Lean { y: 0.1 }

// The next stroke is late after 500 ms.
fn after_beat_for(favorite: Section?) -> Performance {
  var performance = Performance(Score([], 8), 400)
  performance.stroke(0, Gesture { loudness: 20, crispness: 0, favorite })
  performance
}

fn raised_at(now: Int, performance: Performance) -> Leaning {
  var leaning = Leaning(high)
  leaning.drift(16.0, performance, now)
  leaning
}

test "a high pointer is held back once the stroke is late, unless the last favored the percussion" {
  (favorite, now, is_forward) =
    each<(Section?, Int, Bool)>((none, 500, true), (none, 501, false), (:percussion, 9000, true))
  performance = after_beat_for(favorite)
  heard = raised_at(now, performance).heard(performance, now)
  expect (heard.favorite() == :percussion) == is_forward
}

test "a stroke's own height decides only after a swell" {
  (now, middle, is_forward) = each((501, 0.5, false), (501, 0.2, true), (500, 0.5, true))
  var leaning = raised_at(now, after_beat_for(none))
  leaning.take_stroke(middle)
  expect (leaning.favorite() == :percussion) == is_forward
}

test "the keys start from what was heard, and aren't held back" {
  performance = after_beat_for(none)
  var leaning = raised_at(2000, performance)
  leaning.aim_by_key(high)
  expect leaning.favorite() is none
  leaning.drift(1000.0, performance, 3000)
  expect leaning.heard(performance, 3000).favorite() == :percussion
}
