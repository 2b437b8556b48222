// On a slow device a pointer's positions lag behind the frames, and a baton that's still moving
// seems to have stopped. Times are in milliseconds.

// A browser holds a position back for the next frame, so one that's no later than this is on time.
const keeping_up = 25

// A device that's behind may fall twice as far behind, up to this.
const longest_foreseen = 150

// When the latest position was stamped, and how much later it reached the page.
pub data Arrival { stamped_at: Int = 0, delay: Int = 0 }

// How long the pointer is known to have stayed there, on a frame at `now`. Any position from after
// that may still be on its way.
pub fn Arrival.still_until(self, now: Int) -> Int {
  // A device that keeps up waits for nothing.
  claim if @delay <= 25 { result == now }

  // On another, no time passes for the baton that a position with the same delay could still fill.
  claim if @delay > 25 { @stamped_at <= result <= max(@stamped_at, now - @delay) }

  // Nor does it wait for over 150 ms, unless the delay itself is longer.
  claim result >= now - max(150, @delay)

  if @delay <= keeping_up { return now }
  foreseen = max(@delay, min(2 * @delay, longest_foreseen))
  max(@stamped_at, now - foreseen)
}

expect [0, 25, 26, 70, 100, 400].map(delay => Arrival { delay }.still_until(1000))
  == [1000, 1000, 948, 860, 850, 600]
