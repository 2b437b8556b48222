// The path of the baton that beats along with a replay. The hand's own isn't recorded.
import ../recording/replay { Between }
import ../rules/lean
import ../rules/performance { Gesture }
import ../rules/point { Point, at, blend }
import ./seating { Room }

// A beat lands over its favored section, which for the percussion is high up.
pub fn landing_of(gesture: Gesture, room: Room) -> Point {
  down = if gesture.favorite == :percussion { 0.45 } else { 0.7 }
  at(lean.favoring(gesture.favorite).x * room.width, down * room.height)
}

// It bounces from each beat to the next, higher for a louder one, and rises with a swell.
pub fn tip_at(moment: Between, room: Room) -> Point? {
  if not moment.is_baton_up() { return none }
  next = moment.next else moment.entry.gesture
  (from, to) = (landing_of(moment.entry.gesture, room), landing_of(next, room))
  bounce = (0.06 + 0.003 * F64(next.loudness)) * moment.arc()
  swell = 0.003 * F64(moment.entry.hold.swell) * moment.swollen
  height = max(bounce, swell * if moment.upbeat < 0.5 { 1.0 } else { moment.arc() })
  at(blend(from.x, to.x, moment.upbeat), blend(from.y, to.y, moment.upbeat) - height * room.height)
}
