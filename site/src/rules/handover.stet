// After a beat by key, each pointer is parked where it was, and has to move off to take over.
import ./hand { Pointer }
import ./point { Point }

// A pointer is parked until it strays further than this, either way.
const parked_reach = 8.0

pub type Handover { origins: Map<Pointer, Point>, strayed: Set<Pointer> = Set() }

pub fn Handover.new(take origins: Map<Pointer, Point>) -> Handover { Handover { origins } }

pub fn Handover.is_parked(self, pointer: Pointer) -> Bool { not @strayed.has(pointer) }

// A pointer that wasn't on the stage at the beat is parked where it's first seen.
pub fn Handover.follow(edit self, pointer: Pointer, position: Point) {
  offset = position - @origins.get_or_insert(pointer, position)
  if max(offset.x.abs(), offset.y.abs()) > parked_reach { @strayed.add(pointer) }
}

// Coming down on the screen is no nudge, unless it's a pen that was hovering there already.
pub fn Handover.touch_down(edit self, pointer: Pointer, position: Point) {
  if pointer.device == :pen and @origins.has(pointer) { return }
  @origins[pointer] = position
  @strayed.add(pointer)
}

// How far `position` is above where the pointer was at the beat.
pub fn Handover.rise(self, pointer: Pointer, position: Point) -> Int {
  origin = @origins.get(pointer) else panic("a pointer that has a position has been followed")
  max(0, (origin.y - position.y).to_int_clamped())
}
