// Turns what the conductor does into beats.
import browser
import ./concert
import ./rules/handover { Handover }
import ./rules/baton { Sample, Stroke }
import ./rules/delay { Arrival }
import ./rules/expression { crispness_of, loudness_of }
import ./rules/hand { Hand, Move, Pointer }
import ./rules/lean { Lean }
import ./rules/leaning { Leaning }
import ./rules/mood { Stance }
import ./rules/performance { Gesture, Percent }
import ./rules/point { Point, at }
import ./window_size

pub data Ring { key beat: Int, center: Point, loudness: Int }

// The key that gives beats, while it has the baton in place of a pointer.
type BeatKey = unused | down | up

pub const trail_frames = 14
pub const rings_kept = 3

pub var trail: List<Point> = []
pub var rings: List<Ring> = []
var hand = Hand()
var positions = Map<Pointer, Point>()
var arrival = Arrival {}
var beat_key = BeatKey.unused
var key_loudness: Percent = 0
var leaning = Leaning(Lean {})

// There's one from a beat by key until a pointer's stroke.
var handover: Handover? = none

// The pointer that leans and sustains.
live leader: Pointer? = match @hand.leader() {
  some(pointer) if not is_parked(pointer) => pointer
  else => none
}

// Where the baton is, while a pointer has it on the stage.
pub live tip: Point? = @leader.map(position_of)
pub live is_key_held = @beat_key == :down
live stage_height = window_size.room.height.to_int_clamped()

pub fn begin() {
  step_down()
  @hand = Hand()
  @handover = none
  @trail = []
  @rings = []
  @leaning = Leaning(Lean {})
  concert.begin()
}

// A mouse that has just clicked "Pick up the baton" is on the stage, though it may never move.
pub fn enter(event: PointerEvent) {
  if pointer_of(event).device == :mouse { locate(event) }
}

fn locate(event: PointerEvent, is_touching_down: Bool = false) {
  (pointer, position) = (pointer_of(event), at(event.client_x, event.client_y))
  @positions[pointer] = position
  if edit @handover is some(handover) {
    if is_touching_down { handover.touch_down(pointer, position) }
    handover.follow(pointer, position)
  }
}

pub fn follow(event: PointerEvent, is_touching_down: Bool = false) {
  pointer = pointer_of(event)
  locate(event, is_touching_down: is_touching_down)
  if concert.phase != :conducting { return }

  // A nudge may start a stroke, so the hand gets it, unless another pointer has taken over.
  if is_parked(pointer) and @leader is not none and not is_touching_down { return }
  sample = Sample {
    x: event.client_x.to_int_clamped(),
    y: event.client_y.to_int_clamped(),
    at: event.time_stamp.to_int_clamped(),
  }

  now = window.performance.now().to_int_clamped()
  @arrival = Arrival { stamped_at: sample.at, delay: now - sample.at }
  move_hand(
    if is_touching_down { :touch(pointer, sample) } else { :point(pointer, sample) },
    sample.at,
  )

  if @leader != pointer { return }
  room = window_size.room
  @leaning.aim_by_pointer(Lean { x: event.client_x / room.width, y: event.client_y / room.height })
  @beat_key = :unused
}

// After a button has been pressed, bringing the pointer back down from it mustn't count as a
// stroke.
pub fn wait_for_upbeat() { _ = @hand.follow(:press_button) }

pub fn lift_off(event: PointerEvent) {
  move_hand(:lift_off(pointer_of(event)), event.time_stamp.to_int_clamped())
}

// A stroke may end by running off the window, or with the finger leaving the screen.
pub fn leave(event: PointerEvent) {
  pointer = pointer_of(event)
  move_hand(:leave(pointer), event.time_stamp.to_int_clamped())
  _ = @positions.swap_remove(pointer)
}

pub fn cancel(event: PointerEvent) {
  if @hand.holder?.id == event.id { interrupt() }
}

// Puts the baton down without finishing its stroke.
fn interrupt() {
  _ = @hand.follow(:interrupt)
  @beat_key = :unused
}

pub fn press_key(time: Int, loudness: Percent, crispness: Percent) {
  claim concert.give_beat.calls.size == 1

  interrupt()
  @handover = Handover(@positions)
  @beat_key = :down
  @key_loudness = loudness
  concert.give_beat(time, Gesture { loudness, crispness, favorite: @leaning.favorite() })
}

pub fn release_key() {
  if @beat_key == :down { @beat_key = :up }
}

pub fn swell_by_key(loudness: Percent) { @key_loudness = loudness }

// It lasts until a pointer that isn't parked next moves.
pub fn lean_by_key(target: Lean) { @leaning.aim_by_key(target) }

fn pointer_of(event: PointerEvent) -> Pointer {
  Pointer {
    id: event.id,
    device: if event.touch { :finger } else if event.pen { :pen } else { :mouse },
  }
}

fn position_of(pointer: Pointer) -> Point {
  @positions.get(pointer) else panic("a pointer that's on the stage has a position")
}

fn is_parked(pointer: Pointer) -> Bool { @handover?.is_parked(pointer) else false }

fn move_hand(move: Move, time: Int) {
  claim Hand.follow.calls.size == 1
  claim concert.give_beat.calls.size == if Hand.follow(_, move) returned some(_) { 1 } else { 0 }

  if @hand.follow(move) is some(stroke) { give_stroke(stroke, time) }
}

fn give_stroke(stroke: Stroke, time: Int) {
  @handover = none
  @leaning.take_stroke(F64(stroke.bottom - stroke.size / 2) / window_size.room.height)
  loudness = loudness_of(stroke.size, @stage_height)
  crispness = crispness_of(stroke.landing, concert.performance.tempo().beat_length)
  concert.give_beat(time, Gesture { loudness, crispness, favorite: @leaning.favorite() })

  holder = @hand.holder else panic("a stroke is the holder's")
  center = at(position_of(holder).x, F64(stroke.bottom))
  @rings.push(Ring { beat: concert.beats_given, center, loudness })
  if @rings.size > rings_kept { _ = @rings.remove(0) }
}

fn stance() -> Stance {
  Stance {
    lift: lift(),
    rise: rise(),
    leaning: @leaning,
    stage_height: @stage_height,
    key_loudness: if @beat_key != :unused { @key_loudness } else { none },
    is_cueing: @hand.is_cueing(),
  }
}

// Letting the key go is the upbeat, and leaving it for too long puts the baton down.
fn lift() -> Int? {
  if @leader is not none { return @hand.lift() }
  match @beat_key {
    :down => 0
    :up if concert.mood.suspense == 0.0 => @stage_height / 5
    else => none
  }
}

fn rise() -> Int? {
  pointer = try @leader
  @handover?.rise(pointer, position_of(pointer))
}

task keep_time {
  run while concert.phase is :conducting | :bowing(_)

  var last_frame = await Window.next_frame()
  loop {
    frame = await Window.next_frame()
    time = frame.to_int_clamped()
    if concert.phase is :bowing(_) { step_down() } else { watch_hand(time) }
    @leaning.drift(frame - last_frame, concert.performance, time)
    concert.advance(time, stance())
    last_frame = frame
  }
}

fn step_down() {
  interrupt()
  @leaning.aim_at_nobody()
}

fn watch_hand(time: Int) {
  if @trail.size >= trail_frames { _ = @trail.remove(0) }
  if @tip is some(tip) { @trail.push(tip) } else { @trail = [] }
  still_until = @arrival.still_until(time)
  move_hand(:frame(still_until), still_until)
}

task notice_absence {
  run while concert.phase == :conducting

  loop {
    await Window.wait_for(["blur", "visibilitychange"])
    interrupt()
    if not Window.is_visible() { concert.fall_silent() }
  }
}
