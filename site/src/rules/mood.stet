// What the orchestra takes from the conductor at one moment, for both its sound and its picture.
import ./expression { loudness_of }
import ./lean { Lean }
import ./performance { Gesture, Performance }

// `lift` is how many pixels the baton is above its last beat, and is none if it's been put down.
pub data Stance { lift: Int?, lean: Lean = Lean {}, stage_height: Int }

// Each figure is from 0 to 1, but for the beat's length, which is in seconds.
pub data Mood {
  loudness: F64 = 0.5,
  crispness: F64 = 0.0,
  beat_length: F64 = 0.5,
  suspense: F64 = 0.0,
  // This falls to 0 during a pause if the baton is down, and the chord dies away with it.
  presence: F64 = 1.0,
  // How far the baton has risen toward the next stroke.
  upbeat: F64 = 0.0,
  lean: Lean = Lean {},
}

pub fn mood_of(performance: Performance, now: Int, stance: Stance) -> Mood {
  gesture = performance.beats.last()?.gesture else Gesture { loudness: 50, crispness: 0 }
  suspense = performance.suspense(now)
  lift = stance.lift else 0

  // A held chord swells to the loudness that a stroke from the baton's height would have.
  swell = max(0, loudness_of(lift, stance.stage_height) - gesture.loudness)
  Mood {
    loudness: (F64(gesture.loudness) + F64(swell) * suspense) / 100.0,
    crispness: F64(gesture.crispness) / 100.0,
    beat_length: F64(performance.tempo().beat_length) / 1000.0,
    suspense,
    presence: if stance.lift is none { 1.0 - suspense } else { 1.0 },
    upbeat: min(1.0, F64(lift) / (0.2 * F64(stance.stage_height))),
    lean: stance.lean,
  }
}
