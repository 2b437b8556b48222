// What became of a beat's chord before the next stroke. Times are in milliseconds from the beat.
// A HoldLog is written while the chord sounds, and a Hold is the little of it that's recorded.
import ../rules/mood { Mood }
import ../rules/performance { Percent }

pub const longest_played = 10_000

// A wait that's any longer loses its middle, and keeps this much of its start.
const start_kept = 8000

// A moment of a wait as it's played back, from 0 at its stroke to 255 at the next.
pub type Share = u8
const full_share: Share = 255

// `swell` is how much louder than its stroke the chord grew. The baton was down, and the chord
// dying away or silent, from one moment until the other. If it never was, they're the same.
pub data Hold {
  swell: Percent = 0,
  silent_from: Share = full_share,
  silent_until: Share = full_share,
} where silent_from <= silent_until

// What the chord has done so far, in real time, since the length of its wait isn't known yet.
pub data HoldLog { loudest: Percent = 0, faded_at: Int? = none, back_at: Int? = none }

// Takes the mood that the speakers were given `elapsed` after the stroke.
pub fn HoldLog.note_down(edit self, elapsed: Int, mood: Mood) {
  if mood.presence < 1.0 {
    if @faded_at is none or @back_at is not none { @faded_at = elapsed }
    @back_at = none
  } else {
    @loudest = max(@loudest, (mood.loudness * 100.0).round().to_int_clamped(0, 100))
    if @faded_at is not none and @back_at is none { @back_at = elapsed }
  }
}

// The hold of a stroke that was this loud, once the next has come after `wait`.
pub fn HoldLog.hold(self, loudness: Percent, wait: Int) -> Hold {
  require wait >= 0
  claim loudness + result.swell == max(loudness, @loudest)

  // A silence that lasted until the next stroke still does, however long the wait was.
  claim if @faded_at is some(faded) and 0 <= faded < wait and @back_at is none {
    result.silent_from < result.silent_until == 255
  }

  claim if @faded_at is none { result.silent_from == result.silent_until }

  swell = max(0, @loudest - loudness)
  faded = @faded_at else return Hold { swell }
  (from, until) = (as_played(faded, wait), as_played(@back_at else wait, wait))
  if from >= until { return Hold { swell } }
  length = played_length(wait)
  Hold {
    swell,
    silent_from: u8(from * full_share / length),
    silent_until: u8((until * full_share).ceil_div(length)),
  }
}

pub fn played_length(wait: Int) -> Int { min(wait, longest_played) }

// Where a moment of a wait comes when it's played back. A frame isn't stamped as a stroke is, so it
// can seem to be a little outside the wait.
fn as_played(elapsed: Int, wait: Int) -> Int {
  moment = elapsed.clamp(0, wait)
  min(moment, max(start_kept, moment - (wait - played_length(wait))))
}

// When the silence starts and ends, in a wait that's played for `length`.
pub fn Hold.silence(self, length: Int) -> (Int, Int) {
  (@silent_from * length / full_share, @silent_until * length / full_share)
}
