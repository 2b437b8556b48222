// Finds the strokes in the pointer's movement. Distances are in CSS pixels, with y growing
// downward, and times are in milliseconds.
//
// A descent lasts until the baton turns back up or comes to rest. It's a stroke if it was long
// enough, and the baton has been lifted since the stroke before.

// Anything shorter is a tremor.
pub const least_stroke = 32
const least_lift = 16

// A descent is over once the baton is this far above its bottom.
const rebound = 4

// The baton is at rest if it takes longer than rest_time to sink by least_progress.
const least_progress = 2
const rest_time = 60

pub data Sample { y: Int, at: Int }

// `landing` is how long the lower half of the stroke took, so a sharp stroke has a short one.
pub data Stroke { size: Int, bottom: Int, landing: Int }

pub type Baton {
  // The samples of the current descent, from its top to its bottom.
  descent: List<Sample>,
  last_progress: Sample,
  // The lowest point since the last stroke, from which a lift is measured.
  lowest: Int,
  is_lifted: Bool,
}
  claim @descent.size > 0 and @last_progress.y <= @descent[@descent.size - 1].y <= @lowest

pub fn Baton.new(start: Sample, is_lifted: Bool) -> Baton {
  Baton { descent: [start], last_progress: start, lowest: start.y, is_lifted }
}

fn Baton.top(self) -> Int { @descent[0].y }
fn Baton.bottom(self) -> Int { @descent[@descent.size - 1].y }

// How far `y` is above the bottom of the last stroke. The players watch this to get ready.
pub fn Baton.lift_at(self, y: Int) -> Int { max(0, @lowest - y) }

// The stroke that the descent makes if it ends here, as it does when a finger leaves the screen.
pub fn Baton.stroke_so_far(self) -> Stroke? {
  claim (result is not none) == (@is_lifted and @bottom() - @top() >= least_stroke)
  claim if result is some(stroke) { stroke.size == @bottom() - @top() }

  size = @bottom() - @top()
  if not @is_lifted or size < least_stroke { return none }
  Stroke { size, bottom: @bottom(), landing: landing_of(@descent) }
}

// Takes the next sample, and returns the stroke that it ends, if any. A pointer that's still sends
// no events, so the caller has to repeat its position as time passes.
pub fn Baton.follow(edit self, sample: Sample) -> Stroke? {
  // A stroke is never too short. None is missed either, since rising lifts the baton, sinking
  // lengthens its descent, and turning back up gives the stroke.
  claim if result is some(stroke) { stroke.size >= least_stroke }
  claim if sample.y <= old @bottom() - least_lift { @is_lifted }
  claim if sample.y >= old @bottom() + least_progress {
    result is none
      and @top() == old @top()
      and @bottom() == sample.y
      and (@is_lifted or not old @is_lifted)
  }

  claim if sample.y <= old @bottom() - rebound { result == old @stroke_so_far() }

  is_sinking = sample.y >= @last_progress.y + least_progress
  has_turned = sample.y <= @bottom() - rebound
  has_rested = not is_sinking and sample.at - @last_progress.at > rest_time
  @lowest = max(@lowest, sample.y)
  if sample.y > @bottom() { @descent.push(sample) }
  if is_sinking { @last_progress = sample }

  stroke = if has_turned or has_rested { @end_descent(sample) } else { none }
  if sample.y <= @lowest - least_lift { @is_lifted = true }
  stroke
}

fn Baton.end_descent(edit self, sample: Sample) -> Stroke? {
  proved require sample.y <= @bottom()

  stroke = @stroke_so_far()
  if stroke is not none {
    @lowest = @bottom()
    @is_lifted = false
  }

  @descent = [sample]
  @last_progress = sample
  stroke
}

// A fast stroke has few samples, so the moment that it passed halfway is read between two of them.
fn landing_of(descent: [Sample]) -> Int {
  (top, bottom) = (descent[0], descent[descent.size - 1])
  halfway = (top.y + bottom.y) / 2
  past = descent.find_where(sample => sample.y > halfway) else panic("a stroke passes its middle")
  (before, after) = (descent[past - 1], descent[past])
  passed_at = before.at + (after.at - before.at) * (halfway - before.y) / (after.y - before.y)
  max(0, bottom.at - passed_at)
}

// The two functions below state the rules about whole movements. The page has no need to call them.

// Shaking within a band that's less than 32 pixels tall never counts, however fast or long it is.
// All that it can do is end a descent that came from outside the band.
pub fn strokes_while_shaking(start: Baton, path: [Sample], band_top: Int) -> Int {
  require every sample in path { band_top <= sample.y < band_top + 32 }
  spec starts_inside = band_top <= start.top() and start.bottom() < band_top + 32
  claim result <= if starts_inside { 0 } else { 1 }

  var baton = start, strokes = 0
  for sample in path {
    invariant if starts_inside or strokes == 1 {
      band_top <= baton.top() and baton.bottom() < band_top + 32
    }

    if baton.follow(sample) is not none { strokes += 1 }
  }

  strokes
}

// A baton that only sinks gives one stroke at most, however often it hesitates on the way.
pub fn strokes_while_sinking(start: Sample, path: [Sample]) -> Int {
  require every i in 0..path.size {
    path[i].y >= if i == 0 { start.y } else { path[i - 1].y }
  }

  claim result <= 1

  var baton = Baton(start, true), strokes = 0
  for i, sample in path {
    invariant baton.lowest == baton.bottom() == if i == 0 { start.y } else { path[i - 1].y }
    invariant strokes <= if baton.is_lifted { 0 } else { 1 }

    if baton.follow(sample) is not none { strokes += 1 }
  }

  strokes
}
