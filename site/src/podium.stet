// Turns what the conductor does into beats.
import browser
import ./concert
import ./musicians
import ./rules/baton { Sample, Stroke }
import ./rules/control { Control }
import ./rules/delay { Arrival }
import ./rules/expression { crispness_of, loudness_of }
import ./rules/hand { Hand, Move, Pointer }
import ./rules/lean { Lean }
import ./rules/performance { Gesture, Percent }
import ./rules/point { Point, at }
import ./screen
import ./stage/trace { Ring, Trace, extend_trail, rings_kept }
import ./window_size

var trail: List<Point> = []
var rings: List<Ring> = []
var hand = Hand()
var control = Control()
var arrival = Arrival {}

live leader = @control.leader(@hand)

// Where the baton is, while a pointer has it on the stage.
pub live tip: Point? = @leader.map(pointer => @control.position_of(pointer))
pub live trace = Trace { tip: @tip, trail: @trail, rings: @rings }
pub live is_key_held = @control.is_key_held()
live stage_height = window_size.room.height.to_int_clamped()

pub fn begin() {
  @hand = Hand()
  @control.start_over()
  @trail = []
  @rings = []
  concert.begin()
}

// A mouse that has just clicked "Pick up the baton" is on the stage, though it may never move.
pub fn enter(event: PointerEvent) {
  pointer = pointer_of(event)
  if pointer.device == :mouse { @control.locate(pointer, position_of(event)) }
}

pub fn follow(event: PointerEvent) {
  pointer = pointer_of(event)
  @control.locate(pointer, position_of(event))
  if @control.heeds(pointer, @hand) { wield(:point(pointer, sample_of(event)), event) }
}

// A finger or a pen coming down is a touch, and a click isn't.
pub fn press(event: PointerEvent) {
  pointer = pointer_of(event)
  if pointer.device == :mouse { return follow(event) }
  @control.touch_down(pointer, position_of(event))
  wield(:touch(pointer, sample_of(event)), event)
}

// Gives the hand a pointer's new position. If that pointer then leads, it takes charge.
fn wield(move: Move, event: PointerEvent) {
  if screen.phase != :conducting { return }
  @arrival = arrival_of(event)
  move_hand(move, time_of(event))
  if @leader == pointer_of(event) { @control.pass_to_pointer(lean_of(event)) }
}

// After a button has been pressed, bringing the pointer back down from it mustn't count as a
// stroke.
pub fn wait_for_upbeat() { _ = @hand.follow(:press_button) }

pub fn lift_off(event: PointerEvent) { move_hand(:lift_off(pointer_of(event)), time_of(event)) }

// A stroke may end by running off the window, or with the finger leaving the screen.
pub fn leave(event: PointerEvent) {
  pointer = pointer_of(event)
  move_hand(:leave(pointer), time_of(event))
  @control.forget(pointer)
}

pub fn cancel(event: PointerEvent) {
  if @hand.holder?.id == event.id { interrupt() }
}

// Puts the baton down without finishing its stroke.
fn interrupt() {
  _ = @hand.follow(:interrupt)
  @control.put_down_keys()
}

pub fn press_key(time: Int, loudness: Percent, crispness: Percent) {
  claim concert.give_beat.calls.size == 1

  interrupt()
  @control.beat_by_key(loudness)
  concert.give_beat(time, Gesture { loudness, crispness, favorite: @control.leaning.favorite() })
}

pub fn release_key() { @control.release_key() }
pub fn swell_by_key(loudness: Percent) { @control.swell_by_key(loudness) }
pub fn lean_by_key(target: Lean) { @control.leaning.aim_by_key(target) }

fn move_hand(move: Move, time: Int) {
  claim Hand.follow.calls.size == 1
  claim concert.give_beat.calls.size == if Hand.follow(_, move) returned some(_) { 1 } else { 0 }

  if @hand.follow(move) is some(stroke) { give_stroke(stroke, time) }
}

fn give_stroke(stroke: Stroke, time: Int) {
  @control.beat_by_pointer(F64(stroke.bottom - stroke.size / 2) / window_size.room.height)
  loudness = loudness_of(stroke.size, @stage_height)
  crispness = crispness_of(stroke.landing, musicians.performance.tempo().beat_length)
  concert.give_beat(time, Gesture { loudness, crispness, favorite: @control.leaning.favorite() })

  holder = @hand.holder else panic("a stroke is the holder's")
  center = at(@control.position_of(holder).x, F64(stroke.bottom))
  @rings.push(Ring { beat: musicians.beats_given, center, loudness })
  if @rings.size > rings_kept { _ = @rings.remove(0) }
}

task keep_time {
  run while screen.phase is :conducting | :bowing(_)

  var last_frame = await Window.next_frame()
  loop {
    frame = await Window.next_frame()
    time = frame.to_int_clamped()
    if screen.phase is :bowing(_) { step_down() } else { watch_hand(time) }
    @control.leaning.drift(frame - last_frame, musicians.performance, time)
    concert.advance(time, @control.stance(@hand, musicians.mood.suspense > 0.0, @stage_height))
    last_frame = frame
  }
}

fn step_down() {
  interrupt()
  @control.leaning.aim_at_nobody()
}

fn watch_hand(time: Int) {
  extend_trail(edit @trail, @tip)
  still_until = @arrival.still_until(time)
  move_hand(:frame(still_until), still_until)
}

task notice_absence {
  run while screen.phase == :conducting

  loop {
    await Window.wait_for(["blur", "visibilitychange"])
    interrupt()
    if not Window.is_visible() { concert.fall_silent() }
  }
}

fn pointer_of(event: PointerEvent) -> Pointer {
  Pointer {
    id: event.id,
    device: if event.touch { :finger } else if event.pen { :pen } else { :mouse },
  }
}

fn position_of(event: PointerEvent) -> Point { at(event.client_x, event.client_y) }
fn time_of(event: PointerEvent) -> Int { event.time_stamp.to_int_clamped() }

fn sample_of(event: PointerEvent) -> Sample {
  Sample {
    x: event.client_x.to_int_clamped(),
    y: event.client_y.to_int_clamped(),
    at: time_of(event),
  }
}

fn arrival_of(event: PointerEvent) -> Arrival {
  now = window.performance.now().to_int_clamped()
  Arrival { stamped_at: time_of(event), delay: now - time_of(event) }
}

fn lean_of(event: PointerEvent) -> Lean {
  Lean { x: event.client_x / window_size.room.width, y: event.client_y / window_size.room.height }
}
