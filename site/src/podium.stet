// Turns what the conductor does into beats.
import ./concert
import ./rules/baton { Baton, Sample, Stroke }
import ./rules/expression { crispness_of, loudness_of }
import ./rules/lean { Lean }
import ./rules/mood { Stance }
import ./rules/performance { Gesture, Percent }
import ./stage/point { Point, at }
import ./window_size

// The pointer that has the baton. A finger keeps it until it leaves the screen. A mouse never
// leaves, so it gives the baton up to any other pointer.
pub data Hand { pointer: Int, is_finger: Bool, position: Point, baton: Baton }

pub data Ring { key beat: Int, center: Point, loudness: Int }

// The key that gives beats, while it has the baton in place of a pointer.
type BeatKey = unused | down | up

const trail_frames = 14
const rings_kept = 3

pub var hand: Hand? = none
pub var trail: List<Point> = []
pub var rings: List<Ring> = []
var needs_upbeat = true
var beat_key = BeatKey.unused
var lean = Lean {}
var lean_target = Lean {}

pub live is_key_held = @beat_key == :down
live stage_height = window_size.room.height.to_int_clamped()

pub fn begin() {
  step_down()
  wait_for_upbeat()
  @trail = []
  @rings = []
  @lean = Lean {}
  concert.begin()
}

pub fn follow(event: PointerEvent) {
  if concert.phase != :conducting { return }
  position = at(event.client_x, event.client_y)
  time = event.time_stamp.to_int_clamped()
  if @hand?.pointer == event.id { return move_hand(position, time) }
  if @hand?.is_finger == true { return }

  baton = Baton(sample_at(position, time), event.touch or event.pen or not @needs_upbeat)
  @hand = Hand { pointer: event.id, is_finger: event.touch, position, baton }
  @beat_key = :unused
  @needs_upbeat = false
}

// After a button has been pressed, bringing the mouse back down from it mustn't count as a stroke.
pub fn wait_for_upbeat() { @needs_upbeat = true }

// A stroke may end by running off the window, or with the finger leaving the screen.
pub fn leave(event: PointerEvent) {
  if @hand?.pointer != event.id { return }
  if @hand?.baton.stroke_so_far() is some(stroke) {
    give_stroke(stroke, event.time_stamp.to_int_clamped())
  }

  @hand = none
}

// Puts the baton down without finishing its stroke.
pub fn interrupt() {
  @hand = none
  @beat_key = :unused
}

pub fn press_key(time: Int, loudness: Percent, crispness: Percent) {
  @hand = none
  @beat_key = :down
  concert.give_beat(time, Gesture { loudness, crispness, favorite: @lean.favorite() })
}

pub fn release_key() {
  if @beat_key == :down { @beat_key = :up }
}

pub fn lean_by_key(target: Lean) {
  @hand = none
  @lean_target = target
}

fn sample_at(position: Point, time: Int) -> Sample {
  Sample { y: position.y.to_int_clamped(), at: time }
}

fn move_hand(position: Point, time: Int) {
  var stroke: Stroke? = none
  if edit @hand is some(held) {
    held.position = position
    stroke = held.baton.follow(sample_at(position, time))
  }

  if stroke is some(found) { give_stroke(found, time) }
}

fn give_stroke(stroke: Stroke, time: Int) {
  loudness = loudness_of(stroke.size, @stage_height)
  crispness = crispness_of(stroke.landing, concert.performance.tempo().beat_length)
  concert.give_beat(time, Gesture { loudness, crispness, favorite: @lean.favorite() })

  center = at(@hand?.position.x else 0.0, F64(stroke.bottom))
  @rings.push(Ring { beat: concert.beats_given, center, loudness })
  if @rings.size > rings_kept { _ = @rings.remove(0) }
}

// Letting the key go is the upbeat, and leaving it for too long puts the baton down.
fn lift() -> Int? {
  if @hand is some(held) { return held.baton.lift_at(held.position.y.to_int_clamped()) }
  match @beat_key {
    :down => 0
    :up if concert.mood.suspense == 0.0 => @stage_height / 5
    else => none
  }
}

task keep_time {
  run while concert.phase is :conducting | :bowing

  var last_frame = await Window.next_frame()
  loop {
    frame = await Window.next_frame()
    time = frame.to_int_clamped()
    if concert.phase == :bowing { step_down() } else { watch_hand(time) }
    @lean.drift_to(@lean_target, frame - last_frame)
    concert.advance(time, Stance { lift: lift(), lean: @lean, stage_height: @stage_height })
    last_frame = frame
  }
}

fn step_down() {
  interrupt()
  @lean_target = Lean {}
}

fn watch_hand(time: Int) {
  if @trail.size >= trail_frames { _ = @trail.remove(0) }
  position = @hand?.position else {
    @trail = []
    return
  }

  @trail.push(position)
  room = window_size.room
  @lean_target = Lean { x: position.x / room.width, y: position.y / room.height }

  // A pointer that has stopped sends no events, but stopping is one way for a stroke to end.
  move_hand(position, time)
}

task notice_absence {
  run while concert.phase == :conducting

  loop {
    await Window.wait_for(["blur", "visibilitychange"])
    interrupt()
    if not Window.is_visible() { concert.fall_silent() }
  }
}
