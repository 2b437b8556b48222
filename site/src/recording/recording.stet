// All that's kept of a performance. Its review and its replay are made from this alone, so they're
// the same wherever it's opened. Times are in milliseconds.
import ../music/figures { Style }
import ../music/piece { Opus, strokes_in, written_beat }
import ../review/summary { Summary, summarize }
import ../rules/mood { Mood }
import ../rules/performance { Beat, Gesture }
import ../rules/tempo { Tempo }
import ./hold { Heard, Hold }

// No conductor has waited a hundred years.
pub type Wait = Int where 0 <= it <= 100 * 366 * 86_400_000

// The last stroke has no next one to wait for, so it's given this long.
pub const last_wait = 2000

// A stroke, how long it was until the next, and what its chord did meanwhile.
pub data Entry { gesture: Gesture, wait: Wait, hold: Hold = Hold {} }
  where gesture.loudness + hold.swell <= 100

pub data Recording { style: Style, opus: Opus, entries: List<Entry> }
  where is_possible(style, entries)

// Whether a conductor could have given these strokes, and had a review for them.
pub fn is_possible(style: Style, entries: [Entry]) -> Bool {
  if not (2 <= entries.size <= strokes_in(style)) { return false }
  last = entries[entries.size - 1]
  last.wait == last_wait and (entries.size < strokes_in(style) or last.hold == Hold {})
}

pub fn record(style: Style, opus: Opus, beats: [Beat], heard: [Heard]) -> Recording {
  require 2 <= beats.size <= strokes_in(style) and heard.size == beats.size
  claim result.style == style and result.opus == opus and result.entries.size == beats.size
  claim every i, beat in beats { result.entries[i].gesture == beat.gesture }
  claim every i in 1..beats.size {
    if beats[i - 1].at <= beats[i].at {
      beats[i - 1].at + result.entries[i - 1].wait == beats[i].at
    }
  }

  entries = List.filled_by(beats.size, i => {
    // A key's event can be stamped a little earlier than a frame that has already given a stroke.
    wait = if i + 1 < beats.size { max(0, beats[i + 1].at - beats[i].at) } else { last_wait }
    gesture = beats[i].gesture
    is_cut_off = i + 1 == strokes_in(style)
    Entry {
      gesture,
      wait,
      hold: if is_cut_off { Hold {} } else { heard[i].hold(gesture.loudness, wait) },
    }
  })

  Recording { style, opus, entries }
}

// Nothing that the last chord does after its first 2 seconds gets into the recording.
pub proof fn late_sounds_are_left_out(
  style: Style,
  opus: Opus,
  beats: [Beat],
  before: [Heard],
  after: [Heard],
  elapsed: Int,
  mood: Mood,
) {
  require 2 <= beats.size <= strokes_in(style) and before.size == after.size == beats.size

  spec last = beats.size - 1

  require elapsed >= 2000 and after[last] == having_heard(before[last], elapsed, mood)

  claim record(style, opus, beats, after).entries[last]
    == record(style, opus, beats, before).entries[last]
}

// This is Heard.listen in a form that a claim can call.
fn having_heard(before: Heard, elapsed: Int, mood: Mood) -> Heard {
  var heard = before
  heard.listen(elapsed, mood)
  heard
}

pub fn Recording.is_finished(self) -> Bool { @entries.size == strokes_in(@style) }

pub fn Recording.summary(self) -> Summary {
  claim never panics

  summarize(@beats(), @is_finished())
}

// The beats as the orchestra took them, with the first at 0.
pub fn Recording.beats(self) -> List<Beat> {
  claim result.size == @entries.size
  claim every i, beat in result { beat.gesture == @entries[i].gesture }
  claim every i in 1..result.size { result[i].at == result[i - 1].at + @entries[i - 1].wait }

  var beats = List<Beat>(), at = 0, tempo = Tempo { beat_length: written_beat(@style) }
  for entry in @entries {
    beats.push(Beat { at, gesture: entry.gesture, tempo })
    at += entry.wait
    tempo = tempo.after(entry.wait)
  }

  beats
}
