// The hold of a quiet stroke, where each frame is a time, a loudness and a presence.
fn hold_after(wait: Int, frames: [(Int, F64, F64)]) -> Hold {
  var log = HoldLog {}
  for (elapsed, loudness, presence) in frames {
    log.note_down(elapsed, Mood { loudness, presence })
  }

  log.hold(20, wait)
}

// In tenths of a second, as it's played back. Each frame is a time and whether the baton is up.
fn silence_after(wait: Int, frames: [(Int, Bool)]) -> (Int, Int) {
  hold = hold_after(wait, frames.map(((at, is_up)) => (at, 0.2, if is_up { 1.0 } else { 0.0 })))
  (from, until) = hold.silence(played_length(wait))
  ((from + 50) / 100, (until + 50) / 100)
}

test "a swell is the loudest that the chord was heard, and a silent upbeat is none" {
  expect hold_after(5000, [(0, 0.2, 1.0), (2000, 0.87, 1.0), (4000, 0.4, 1.0)])
    == Hold { swell: 67 }
  expect hold_after(5000, [(0, 0.2, 1.0), (2000, 0.2, 0.0), (4000, 1.0, 0.0)]).swell == 0
  expect hold_after(0, []) == Hold {}
}

test "a silence lasts until the chord is back, and only the last one is kept" {
  expect silence_after(6000, [(0, true), (3000, false), (5000, false)]) == (30, 60)
  expect silence_after(6000, [(1500, false), (1800, true), (5000, true)]) == (15, 18)
  expect silence_after(6000, [(1500, false), (1800, true), (4000, false)]) == (40, 60)
}

test "a long wait keeps its first 8 seconds and its last 2" {
  expect silence_after(60_000, [(3000, false)]) == (30, 100)
  expect silence_after(60_000, [(30_000, false)]) == (80, 100)
  expect silence_after(60_000, [(59_400, false)]) == (94, 100)
  expect silence_after(60_000, [(30_000, false), (30_300, true)]) == (100, 100)
}

test "a frame that's stamped outside its wait does no harm" {
  expect silence_after(2000, [(-10, false)]) == (0, 20)
  expect silence_after(2000, [(2010, false)]) == (20, 20)
  expect silence_after(0, [(0, false)]) == (0, 0)
}
