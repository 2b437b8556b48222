// The orchestra's guess at the tempo, by which it places the notes between two strokes. Times are
// in milliseconds.

// From 300 beats a minute down to 30.
pub type BeatLength = Int where 200 <= it <= 2000

const shortest_pause = 1200
const slowest_beat = 2000

pub data Tempo { beat_length: BeatLength, follows_pause: Bool = false }

pub fn per_minute(beat_length: Int) -> Int { (60_000 + beat_length / 2) / beat_length }

// After a wait of this long, the next stroke is late.
pub fn Tempo.late_after(self) -> Int { @beat_length * 5 / 4 }

// A wait of this long is a dramatic pause, and not a slow beat.
pub fn Tempo.pause_length(self) -> Int { max(shortest_pause, @beat_length * 7 / 4) }

// The tempo after a stroke that came `gap` after the one before. A pause leaves it alone, so the
// music picks up where it was. A second one in a row means that the conductor is just slow, unless
// it's too long to be a beat.
pub fn Tempo.after(self, gap: Int) -> Tempo {
  is_pause = gap >= @pause_length()
  if is_pause and (not @follows_pause or gap > slowest_beat) {
    return Tempo { beat_length: @beat_length, follows_pause: true }
  }

  heard = gap.clamp(200, slowest_beat)
  if is_pause { return Tempo { beat_length: heard, follows_pause: true } }
  Tempo { beat_length: (@beat_length + 2 * heard) / 3 }
}

test "a steady beat is soon followed" {
  var tempo = Tempo { beat_length: 400 }
  for _ in 0..5 { tempo = tempo.after(700) }
  expect 697 <= tempo.beat_length <= 700
}

test "one pause leaves the tempo alone, and two in a row set it" {
  paused = Tempo { beat_length: 400 }.after(1600)
  expect paused == Tempo { beat_length: 400, follows_pause: true }
  expect paused.after(400) == Tempo { beat_length: 400 }
  expect paused.after(1600).after(1600) == Tempo { beat_length: 1600 }
}

test "a second pause sets the tempo only if it's 2 seconds or less" {
  paused = Tempo { beat_length: 400 }.after(3000)
  expect paused.after(2001) == paused and paused.after(2000).beat_length == 2000
}

test "a wait of over 2 seconds that isn't a pause still slows a slow beat" {
  expect Tempo { beat_length: 1400 }.after(2400) == Tempo { beat_length: 1800 }
}
