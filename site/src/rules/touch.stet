// One finger's stay on the screen. Each is followed by itself, so that whichever turns out to be
// beating has lost none of its stroke to the others.
import ./baton { Baton, Sample }

// A finger is only resting until it strays further than this from where it landed, either way.
const resting_reach = 8

pub type Touch {
  pub readonly landed: Sample,
  pub readonly latest: Sample,
  // The stroke that it's making, which counts only if the hand takes this baton over.
  pub readonly baton: Baton,
  pub readonly is_resting: Bool = true,
  // It has come down since the last stroke.
  pub readonly is_fresh: Bool,
}
  claim @baton.bottom() - 4 < @latest.y <= @baton.bottom()
  claim @baton.is_lifted or @baton.lowest - @latest.y < 16
  claim if @is_resting {
    @landed.y - 8 <= @baton.top() and @baton.bottom() <= @landed.y + 8
  }
  claim if @is_resting {
    -8 <= @latest.x - @landed.x <= 8 and @landed.y - 8 <= @latest.y
  }

// Coming down is a finger's upbeat. One that was there before the piece began has had none.
pub fn Touch.new(landed: Sample, has_come_down: Bool) -> Touch {
  Touch { landed, latest: landed, baton: Baton(landed, has_come_down), is_fresh: has_come_down }
}

pub fn Touch.follow(edit self, sample: Sample) {
  claim @landed == old @landed and @continues(old self, sample.y)
  claim @is_resting
    == (old @is_resting and -8 <= sample.x - @landed.x <= 8 and -8 <= sample.y - @landed.y <= 8)

  distance = max((sample.x - @landed.x).abs(), (sample.y - @landed.y).abs())
  if distance > resting_reach { @is_resting = false }
  @latest = sample
  _ = @baton.follow(sample)
}

// The finger has got here from `before` by way of one position, and its baton shows no others.
pub spec fn Touch.continues(self, before: Touch, y: Int) -> Bool {
  was = before.baton
  @latest.y == y
    and (before.is_resting or not @is_resting)
    and (was.is_lifted
      or not @baton.is_lifted
      or (y <= was.lowest - 16 and @baton.top() == y == @baton.bottom()))
    and @baton.top() >= min(was.top(), y)
    and @baton.bottom() <= max(was.bottom(), y)
    and @baton.lowest <= max(was.lowest, y)
}

// A stroke has been given or dropped. A finger that was moving had its part in that one, so it
// needs a new upbeat. A resting one may still start a swipe.
pub fn Touch.pass_over(edit self) {
  @is_fresh = false
  if not @is_resting { @baton = Baton(@latest, false) }
}
