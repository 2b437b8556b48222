// All that's kept of a performance. Its review and its replay are made from this alone, so they're
// the same wherever it's opened. Times are in milliseconds.
import ../music/figures { Style }
import ../music/piece { Opus, strokes_in, written_beat }
import ../review/summary { Summary, summarize }
import ../rules/mood { Mood }
import ../rules/performance { Beat, Gesture }
import ../rules/tempo { Tempo }
import ./hold { Hold, HoldLog }

// No conductor has waited a hundred years.
pub type Wait = Int where 0 <= it <= 100 * 366 * 86_400_000

// The last stroke has no next one to wait for, so it's given this long.
pub const last_wait = 2000

// A stroke, how long it was until the next, and what its chord did meanwhile.
pub data Entry { gesture: Gesture, wait: Wait, hold: Hold = Hold {} }
  where gesture.loudness + hold.swell <= 100

pub data Recording { style: Style, opus: Opus, entries: List<Entry> }
  where is_possible(style, entries)

// Whether a conductor could have given these strokes, and had a review for them.
pub fn is_possible(style: Style, entries: [Entry]) -> Bool {
  if not (2 <= entries.size <= strokes_in(style)) { return false }
  last = entries[entries.size - 1]
  last.wait == last_wait and (entries.size < strokes_in(style) or last.hold == Hold {})
}

// A chord has two logs until it's known whether another stroke follows it. The one for a last chord
// stops after 2 seconds.
pub data PendingHold { if_followed: HoldLog = HoldLog {}, if_last: HoldLog = HoldLog {} }

pub fn PendingHold.note_down(edit self, elapsed: Int, mood: Mood) {
  @if_followed.note_down(elapsed, mood)
  if elapsed < last_wait { @if_last.note_down(elapsed, mood) }
}

pub fn record(style: Style, opus: Opus, beats: [Beat], pending: [PendingHold]) -> Recording {
  require 2 <= beats.size <= strokes_in(style) and pending.size == beats.size
  claim result.style == style and result.opus == opus and result.entries.size == beats.size
  claim every i, beat in beats { result.entries[i].gesture == beat.gesture }
  claim every i in 1..beats.size {
    if beats[i - 1].at <= beats[i].at {
      beats[i - 1].at + result.entries[i - 1].wait == beats[i].at
    }
  }

  entries = List.filled_by(beats.size, i => {
    // A key's event can be stamped a little earlier than a frame that has already given a stroke.
    wait = if i + 1 < beats.size { max(0, beats[i + 1].at - beats[i].at) } else { last_wait }
    gesture = beats[i].gesture
    log = if i + 1 < beats.size { pending[i].if_followed } else { pending[i].if_last }
    is_cut_off = i + 1 == strokes_in(style)
    Entry {
      gesture,
      wait,
      hold: if is_cut_off { Hold {} } else { log.hold(gesture.loudness, wait) },
    }
  })

  Recording { style, opus, entries }
}

pub fn Recording.is_finished(self) -> Bool { @entries.size == strokes_in(@style) }

pub fn Recording.summary(self) -> Summary {
  claim never panics

  summarize(@beats(), @is_finished())
}

// The beats as the orchestra took them, with the first at 0.
pub fn Recording.beats(self) -> List<Beat> {
  claim result.size == @entries.size
  claim every i, beat in result { beat.gesture == @entries[i].gesture }
  claim every i in 1..result.size { result[i].at == result[i - 1].at + @entries[i - 1].wait }

  var beats = List<Beat>(), at = 0, tempo = Tempo { beat_length: written_beat(@style) }
  for entry in @entries {
    beats.push(Beat { at, gesture: entry.gesture, tempo })
    at += entry.wait
    tempo = tempo.after(entry.wait)
  }

  beats
}
