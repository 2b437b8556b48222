// Whether the keys or a pointer is in charge. Among the pointers, the Hand decides.
//
// A beat by key gives the keys the baton, and parks every pointer. A pointer that moves off takes
// the baton and the lean back, and its stroke frees the others too. The lean alone goes to the keys
// whenever they choose one.
import ./expression { loudness_of }
import ./hand { Hand, Pointer }
import ./handover { Handover }
import ./lean { Lean }
import ./leaning { Leaning }
import ./mood { Stance }
import ./performance { Percent }
import ./point { Point }

data Keys { is_beat_held: Bool, loudness: Percent }

pub type Control {
  // Where each pointer that's on the stage is.
  positions: Map<Pointer, Point> = Map(),
  // It's there from a beat by key until a pointer takes over, or the baton is put down.
  keys: Keys? = none,
  // It's there from a beat by key until a pointer's stroke.
  handover: Handover? = none,
  pub leaning: Leaning = Leaning(Lean {}),
}

pub fn Control.new() -> Control { Control {} }

// The pointers are still where they were.
pub fn Control.start_over(edit self) { self = Control { positions: @positions } }

pub fn Control.beat_by_key(edit self, loudness: Percent) {
  @keys = Keys { is_beat_held: true, loudness }
  @handover = Handover(@positions)
}

pub fn Control.release_key(edit self) {
  if edit @keys is some(keys) { keys.is_beat_held = false }
}

pub fn Control.swell_by_key(edit self, loudness: Percent) {
  if edit @keys is some(keys) { keys.loudness = loudness }
}

pub fn Control.put_down_keys(edit self) { @keys = none }

pub fn Control.locate(edit self, pointer: Pointer, position: Point) {
  @positions[pointer] = position
  if edit @handover is some(handover) { handover.follow(pointer, position) }
}

pub fn Control.touch_down(edit self, pointer: Pointer, position: Point) {
  if edit @handover is some(handover) { handover.touch_down(pointer, position) }
  @locate(pointer, position)
}

pub fn Control.forget(edit self, pointer: Pointer) { _ = @positions.swap_remove(pointer) }

// The leader has moved, and is over this part of the stage.
pub fn Control.pass_to_pointer(edit self, lean: Lean) {
  @keys = none
  @leaning.aim_by_pointer(lean)
}

// `middle` is how far down the stage the stroke's middle is.
pub fn Control.beat_by_pointer(edit self, middle: F64) {
  @handover = none
  @leaning.take_stroke(middle)
}

pub fn Control.is_key_held(self) -> Bool { @keys?.is_beat_held else false }

pub fn Control.position_of(self, pointer: Pointer) -> Point {
  @positions.get(pointer) else panic("a pointer that's on the stage has a position")
}

// The pointer that leans and sustains.
pub fn Control.leader(self, hand: Hand) -> Pointer? {
  pointer = try hand.leader()
  if @is_parked(pointer) { none } else { pointer }
}

// A nudge may start a stroke, so the hand gets it, unless another pointer has taken over.
pub fn Control.heeds(self, pointer: Pointer, hand: Hand) -> Bool {
  not @is_parked(pointer) or @leader(hand) is none
}

fn Control.is_parked(self, pointer: Pointer) -> Bool { @handover?.is_parked(pointer) else false }

// What the players see of whoever is in charge. `is_overdue` says that their suspense has begun.
pub fn Control.stance(self, hand: Hand, is_overdue: Bool, stage_height: Int) -> Stance {
  Stance {
    lift: if @leader(hand) is none { @key_lift(is_overdue, stage_height) } else { hand.lift() },
    next_loudness: @next_loudness(hand, stage_height),
    leaning: @leaning,
    stage_height,
    is_cueing: hand.is_cueing(),
  }
}

// Letting the key go is the upbeat, and leaving it for too long puts the baton down.
fn Control.key_lift(self, is_overdue: Bool, stage_height: Int) -> Int? {
  keys = try @keys
  if keys.is_beat_held { 0 } else if is_overdue { none } else { stage_height / 5 }
}

// After a beat by key, a pointer has only as much of an upbeat as it has risen since.
fn Control.next_loudness(self, hand: Hand, stage_height: Int) -> Percent {
  if @keys is some(keys) { return keys.loudness }
  pointer = @leader(hand) else return 0
  rise = @handover?.rise(pointer, @position_of(pointer))
  loudness_of(rise else hand.lift() else panic("a leader has a lift"), stage_height)
}
