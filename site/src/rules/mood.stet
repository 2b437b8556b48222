// What the orchestra takes from the conductor at one moment, for both its sound and its picture.
import ./lean { Lean }
import ./leaning { Leaning }
import ./performance { Gesture, Percent, Performance }

pub data Stance {
  // How many pixels the baton is above its last beat. It's none if it's been put down.
  lift: Int?,
  // How loud the next stroke would be, which is what a held chord swells to.
  next_loudness: Percent,
  leaning: Leaning = Leaning(Lean {}),
  stage_height: Int,
  // A finger or a pen has come down for the next stroke.
  is_cueing: Bool = false,
}

// Each figure is from 0 to 1, but for the beat's length, which is in seconds.
pub data Mood {
  loudness: F64 = 0.5,
  crispness: F64 = 0.0,
  beat_length: F64 = 0.5,
  suspense: F64 = 0.0,
  // This falls to 0 during a pause if the baton is down, and the chord dies away with it. Once
  // that silence has set in, it stays at 0.
  presence: F64 = 1.0,
  is_baton_up: Bool = true,
  // How far the baton has risen toward the next stroke. A cue is as good as all the way.
  upbeat: F64 = 0.0,
  lean: Lean = Lean {},
}

// What a stroke and the clock alone make of the mood, live or played back. `swell` is how many
// percent louder than its stroke the chord has grown.
pub fn Mood.after(gesture: Gesture, swell: F64, performance: Performance, now: Int) -> Mood {
  Mood {
    loudness: (F64(gesture.loudness) + swell) / 100.0,
    crispness: F64(gesture.crispness) / 100.0,
    beat_length: F64(performance.tempo().beat_length) / 1000.0,
    suspense: performance.suspense(now),
  }
}

pub fn mood_of(performance: Performance, now: Int, stance: Stance) -> Mood {
  claim if performance.is_hushed { result.presence == 0.0 }
  claim if not performance.is_hushed and stance.lift is not none { result.presence == 1.0 }

  // During a pause, a pointer favors the percussion only if the last stroke did.
  claim if performance.is_paused(now)
      and not stance.leaning.is_by_key
      and performance.beats.last() is some(last)
      and last.gesture.favorite != :percussion {
    not (result.lean.attention(:percussion) > 0.0)
  }

  gesture = performance.gesture()
  suspense = performance.suspense(now)
  lift = stance.lift else 0
  full_upbeat = 0.2 * F64(stance.stage_height)
  fade = if stance.lift is none { suspense } else { 0.0 }
  swell = max(0, stance.next_loudness - gesture.loudness)
  Mood {
    ..Mood.after(gesture, F64(swell) * suspense, performance, now),
    presence: if performance.is_hushed { 0.0 } else { 1.0 - fade },
    is_baton_up: stance.lift is not none,
    upbeat: if stance.is_cueing { 1.0 } else { min(1.0, F64(lift) / full_upbeat) },
    lean: stance.leaning.heard(performance, now),
  }
}
