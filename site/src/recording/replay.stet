// How a recording is played back. Times are in milliseconds from the press of Listen, and leave out
// any while that the tab was hidden.
import math { pi }
import ../rules/lean { Lean }
import ../rules/mood { Mood }
import ../rules/performance { Gesture, Performance, gesture_before_first }
import ../rules/tempo { Tempo }
import ./hold { Hold, played_length }
import ./recording { Entry, Recording, Wait }

const lead_in = 1000
const longest_upbeat = 700

// A swell stays at its top for long enough that a frame comes meanwhile.
const shortest_top = 50

// How long the players bow for, live or played back.
pub const bow_time = 3500

const before_first = Entry { gesture: gesture_before_first, wait: lead_in }

// When the stroke comes that has `given` others before it.
pub fn time_of(recording: Recording, given: Int) -> Int {
  require 0 <= given <= recording.entries.size
  claim result == 1000 + recording.entries[..given].sum(entry => min(entry.wait, 10_000))

  lead_in + recording.entries[..given].sum(entry => played_length(entry.wait))
}

pub fn end_of(recording: Recording) -> Int {
  count = recording.entries.size
  if recording.is_finished() {
    time_of(recording, count - 1) + bow_time
  } else {
    time_of(recording, count)
  }
}

// When there's next something to do, which is a stroke or the end.
pub fn next_time(recording: Recording, given: Int) -> Int {
  if given < recording.entries.size { time_of(recording, given) } else { end_of(recording) }
}

// Gives the strokes whose time has come.
pub fn catch_up(recording: Recording, edit performance: Performance, now: Int) {
  require performance.beats.size <= recording.entries.size <= performance.score.beat_count
  spec first = old performance.beats.size
  claim first <= performance.beats.size <= recording.entries.size
  claim performance.beats[..first] == old performance.beats
  claim performance.score == old performance.score
  claim performance.unplayed() == old performance.unplayed()

  // Each new beat is the recording's next stroke, at its own time. None is early, or left waiting.
  claim every i in first..performance.beats.size {
    performance.beats[i].gesture == recording.entries[i].gesture
      and performance.beats[i].at == time_of(recording, i)
      and performance.beats[i].at <= now
  }

  claim performance.beats.size == recording.entries.size
    or now < time_of(recording, performance.beats.size)

  while performance.beats.size < recording.entries.size {
    at = time_of(recording, performance.beats.size)
    if at > now { break }
    performance.stroke(at, recording.entries[performance.beats.size].gesture)
  }
}

// Where a replay is between two strokes. `swollen` and `upbeat` each run from 0 to 1.
pub data Between { entry: Entry, next: Gesture?, is_silent: Bool, swollen: F64, upbeat: F64 }

pub fn between(recording: Recording, performance: Performance, now: Int) -> Between {
  given = performance.beats.size
  entry = recording.entries.get(given - 1) else before_first
  next = recording.entries.get(given)?.gesture
  (elapsed, length) = (now - (performance.beats.last()?.at else 0), played_length(entry.wait))
  (silent_from, silent_until) = entry.hold.silence(length)
  (start, top) = swell_times(entry.hold, length, performance.tempo().late_after())
  Between {
    entry,
    next,
    is_silent: silent_from <= elapsed < silent_until,
    swollen: progress(elapsed, start, top),
    upbeat: if next is none {
      0.0
    } else {
      progress(elapsed, max(0, length - longest_upbeat), length)
    },
  }
}

// A swell starts once the next stroke is late, and is at its top for the last quarter of the time
// that it has. If a silence parts that time in two, it takes the longer part.
fn swell_times(hold: Hold, length: Int, late: Int) -> (Int, Int) {
  (silent_from, silent_until) = hold.silence(length)
  (start, end) = if length - silent_until > max(0, silent_from - late) {
    (silent_until, length)
  } else {
    (min(late, silent_from / 2), silent_from)
  }

  (start, end - max(shortest_top, (end - start) / 4))
}

fn progress(now: Int, start: Int, end: Int) -> F64 {
  if now >= end { 1.0 } else if now <= start { 0.0 } else { F64(now - start) / F64(end - start) }
}

// The upbeat rises and falls again, so this is 1 in its middle.
pub fn Between.arc(self) -> F64 { (pi * @upbeat).sin() }
pub fn Between.is_baton_up(self) -> Bool { not @is_silent or @upbeat > 0.0 }

pub fn mood_at(recording: Recording, performance: Performance, now: Int) -> Mood {
  // A chord that was held is held.
  claim if recording.entries.get(performance.beats.size - 1) is some(entry)
      and entry.hold.silent_from == entry.hold.silent_until {
    result.presence == 1.0
  }

  moment = between(recording, performance, now)
  gesture = moment.entry.gesture
  held = Mood.after(gesture, F64(moment.entry.hold.swell) * moment.swollen, performance, now)
  Mood {
    ..held,
    presence: if moment.is_silent { 1.0 - held.suspense } else { 1.0 },
    is_baton_up: moment.is_baton_up(),
    upbeat: min(1.0, 1.5 * moment.arc()),
    lean: if performance.is_over() { Lean {} } else { lean.favoring(gesture.favorite) },
  }
}

// So a long wait that's cut short leaves the stand showing the tempo that it did.
pub proof fn cutting_a_wait_keeps_the_tempo(tempo: Tempo, wait: Wait) {
  claim tempo.after(played_length(wait)) == tempo.after(wait)
}
