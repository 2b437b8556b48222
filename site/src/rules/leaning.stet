// How the lean moves while someone conducts.
//
// The percussion holds nothing, so a baton that's raised to swell the chord mustn't turn to them.
// Once the next stroke is late, a pointer's lean is held back at their edge, unless the last stroke
// favored them. That height counts for the next stroke only if the stroke is a high one itself.
import ./lean { Lean, percussion_edge }
import ./orchestra { Section }
import ./performance { Performance }

pub type Leaning {
  // It drifts toward the target however high that is, even while it's held back.
  position: Lean,
  target: Lean,
  // The keys set the target last, and they can choose the percussion at any time.
  pub readonly is_by_key: Bool = false,
  // The latest frame was heard at the percussion's edge, which isn't where `position` is.
  is_held_back: Bool = false,
}

pub fn Leaning.new(start: Lean) -> Leaning { Leaning { position: start, target: start } }

pub fn Leaning.aim_by_pointer(edit self, target: Lean) { (@target, @is_by_key) = (target, false) }

// The keys start from the lean that's being heard.
pub fn Leaning.aim_by_key(edit self, target: Lean) {
  if @is_held_back { @position.y = percussion_edge }
  (@target, @is_by_key, @is_held_back) = (target, true, false)
}

pub fn Leaning.aim_at_nobody(edit self) { @target = Lean {} }

// Moves on to the frame at `now`, which is `milliseconds` after the last.
pub fn Leaning.drift(edit self, milliseconds: F64, performance: Performance, now: Int) {
  @position.drift_to(@target, milliseconds)
  @is_held_back = @must_hold_back(performance, now)
}

// The lean that the orchestra follows.
pub fn Leaning.heard(self, performance: Performance, now: Int) -> Lean {
  if @must_hold_back(performance, now) {
    Lean { ..@position, y: percussion_edge }
  } else {
    @position
  }
}

fn Leaning.must_hold_back(self, performance: Performance, now: Int) -> Bool {
  @position.y < percussion_edge
    and not @is_by_key
    and performance.is_late(now)
    and performance.gesture().favorite != :percussion
}

// Takes a pointer's stroke, whose middle is this far down the stage.
pub fn Leaning.take_stroke(edit self, middle: F64) {
  if not @is_held_back { return }
  @position.y = max(@position.y, middle)
  @is_held_back = @position.y != percussion_edge
}

// The section that a beat would favor now.
pub fn Leaning.favorite(self) -> Section? { @position.favorite() }
