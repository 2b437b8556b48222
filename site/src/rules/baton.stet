// Finds the strokes in the pointer's movement. Distances are in CSS pixels, with y growing
// downward, and times are in milliseconds.
//
// A stroke is under way once a lifted baton has sunk far enough within a second, however unevenly.
// It's given when the baton turns back up or comes to rest, and the next one needs another lift.

// Anything shorter is a tremor.
pub const least_stroke = 32
const least_lift = 16

// This is half of the slowest beat. A hand that takes longer to sink by least_stroke is drooping.
const slowest_start = 1000

// A stroke is over once the baton is this far above its bottom.
const rebound = 4

// The baton is at rest if it takes longer than its rest_time to sink by least_progress.
const least_progress = 2
const shortest_rest = 60
const longest_rest = 250

// A stroke goes by height alone, and `x` only tells whether a finger is resting.
pub data Sample { x: Int = 0, y: Int, at: Int }

// `landing` is how long the lower half of the stroke took, so a sharp stroke has a short one.
pub data Stroke { size: Int, bottom: Int, landing: Int }

pub type Baton {
  // The samples of the current descent, from its top to its bottom. Until it's a stroke, they're
  // those of the last second that the baton has stayed below.
  pub readonly descent: List<Sample>,
  pub readonly last_progress: Sample,
  // The lowest point since the last stroke, from which a lift is measured.
  pub readonly lowest: Int,
  pub readonly is_lifted: Bool,
}
  claim @descent.size > 0 and @last_progress.y <= @descent[@descent.size - 1].y <= @lowest
  claim @descent[@descent.size - 1].y < @last_progress.y + least_progress
  claim every later in 0..@descent.size {
    every earlier in 0..later { @descent[earlier].y < @descent[later].y }
  }

pub fn Baton.new(start: Sample, is_lifted: Bool) -> Baton {
  claim result.descent == [start] and result.is_lifted == is_lifted

  Baton { descent: [start], last_progress: start, lowest: start.y, is_lifted }
}

pub fn Baton.top(self) -> Int { @descent[0].y }
pub fn Baton.bottom(self) -> Int { @descent[@descent.size - 1].y }
pub fn Baton.is_striking(self) -> Bool { @is_lifted and @bottom() - @top() >= least_stroke }

// How far `y` is above the bottom of the last stroke. The players watch this to get ready.
pub fn Baton.lift_at(self, y: Int) -> Int { max(0, @lowest - y) }

// The stroke that the descent makes if it ends here, as it does when a finger leaves the screen.
pub fn Baton.stroke_so_far(self) -> Stroke? {
  claim (result is not none) == (@is_lifted and @bottom() - @top() >= least_stroke)
  claim if result is some(stroke) { stroke.size == @bottom() - @top() }

  if not @is_striking() { return none }
  Stroke { size: @bottom() - @top(), bottom: @bottom(), landing: landing_of(@descent) }
}

// Takes the next sample, and returns the stroke that it ends, if any. A pointer that's still sends
// no events, so the caller has to repeat its position as time passes.
pub fn Baton.follow(edit self, sample: Sample) -> Stroke? {
  // A stroke is never too short. None is missed either, since rising lifts the baton, sinking
  // lengthens its descent, and turning back up gives the stroke.
  claim if result is some(stroke) { stroke.size >= least_stroke }
  claim if sample.y <= old @bottom() - least_lift { @is_lifted }
  claim if sample.y >= old @bottom() + least_progress {
    result is none
      and (@top() == old @top() or not old @is_striking())
      and @bottom() == sample.y
      and (@is_lifted or not old @is_lifted)
  }

  claim if sample.y <= old @bottom() - rebound { result == old @stroke_so_far() }

  @lowest = max(@lowest, sample.y)
  var stroke: Stroke? = none
  if @is_striking() { stroke = @strike(sample) } else { @hover(sample) }
  if sample.y <= @lowest - least_lift { @is_lifted = true }
  stroke
}

// Neither a rest nor a turn matters yet, since a slow or trembling hand makes both on its way down.
fn Baton.hover(edit self, sample: Sample) {
  proved require sample.y <= @lowest

  is_lifted = @is_lifted
  @descent.retain(past => is_lifted and past.y < sample.y and sample.at - past.at <= slowest_start)
  @descent.push(sample)
  @last_progress = sample
}

fn Baton.strike(edit self, sample: Sample) -> Stroke? {
  proved require sample.y <= @lowest and @is_striking()

  is_sinking = sample.y >= @last_progress.y + least_progress
  has_turned = sample.y <= @bottom() - rebound
  has_rested = not is_sinking and sample.at - @last_progress.at > @rest_time()
  if sample.y > @bottom() { @descent.push(sample) }
  if is_sinking { @last_progress = sample }
  if not has_turned and not has_rested { return none }

  stroke = @finish()
  @start_descent(sample)
  stroke
}

// Ends the stroke that's under way, if there is one.
pub fn Baton.finish(edit self) -> Stroke? {
  stroke = try @stroke_so_far()
  @lowest = @bottom()
  @is_lifted = false
  stroke
}

// Forgets the descent, but not whether the baton has been lifted.
pub fn Baton.abandon(edit self) { @start_descent(@descent[@descent.size - 1]) }

fn Baton.start_descent(edit self, top: Sample) {
  proved require top.y <= @lowest

  @descent = [top]
  @last_progress = top
}

// A tremor can stall a slow stroke well before its bottom. So a stroke gets as long as it has
// lately taken to sink by 8 pixels.
fn Baton.rest_time(self) -> Int {
  proved require @is_striking()

  lower_half = (@bottom() - @top()) / 2
  (time_to_sink(@descent, lower_half) * 8 / lower_half).clamp(shortest_rest, longest_rest)
}

// A hand goes on settling after a flick. So the stroke's last eighth counts for no longer than the
// three before it, which is still all that a smooth wave takes.
fn landing_of(descent: [Sample]) -> Int {
  size = descent[descent.size - 1].y - descent[0].y
  (lower_half, last_eighth) = (time_to_sink(descent, size / 2), time_to_sink(descent, size / 8))
  min(lower_half, 2 * max(0, lower_half - last_eighth))
}

// How long the descent's last `distance` took. A fast stroke has few samples, so the moment that it
// passed that height is read between two of them.
fn time_to_sink(descent: [Sample], distance: Int) -> Int {
  bottom = descent[descent.size - 1]
  height = bottom.y - distance
  past = descent.find_where(sample => sample.y > height) else panic("the bottom is below it")
  (before, after) = (descent[past - 1], descent[past])
  passed_at = before.at + (after.at - before.at) * (height - before.y) / (after.y - before.y)
  max(0, bottom.at - passed_at)
}
