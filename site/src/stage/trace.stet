// What there is to see of a baton, whether a conductor has it or a replay.
import ../rules/point { Point }

const trail_frames = 14
pub const rings_kept = 3

// Where a beat landed.
pub data Ring { key beat: Int, center: Point, loudness: Int }

// The tip is none while the baton is down.
pub data Trace { tip: Point?, trail: List<Point>, rings: List<Ring> }

// Adds a frame's tip to the trail, which goes as soon as the baton does.
pub fn extend_trail(edit trail: List<Point>, tip: Point?) {
  if trail.size >= trail_frames { _ = trail.remove(0) }
  if tip is some(point) { trail.push(point) } else { trail.clear() }
}
