// The rule about the chord at which a performance was stopped. It's a function only so that it can
// have a claim, as those in rules/movements.stet are, and the page has no need to call it.
import ../music/figures { Style }
import ../rules/mood { Mood }
import ../rules/performance { Beat }
import ./recording { PendingHold, record }

// Nothing that the last chord does after its first 2 seconds gets into the recording.
pub fn is_changed_by_late_sound(
  style: Style,
  beats: [Beat],
  take pending: List<PendingHold>,
  elapsed: Int,
  mood: Mood,
) -> Bool {
  require elapsed >= 2000
  claim not result

  last = beats.size - 1
  before = record(style, 1, beats, pending)
  pending[last].note_down(elapsed, mood)
  record(style, 1, beats, pending).entries[last] != before.entries[last]
}
