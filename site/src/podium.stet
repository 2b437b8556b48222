// Turns what the conductor does into beats.
import ./concert
import ./rules/baton { Baton, Sample, Stroke }
import ./rules/expression { crispness_of, loudness_of }
import ./rules/lean { Lean }
import ./rules/performance { Gesture }
import ./stage/point { Point, at }
import ./window_size

// The pointer that has the baton. Any other finger is ignored until this one has left.
pub data Hand { pointer: Int, position: Point, baton: Baton }

pub var hand: Hand? = none
pub var lean = Lean {}

pub fn begin() {
  @hand = none
  @lean = Lean {}
  concert.begin()
}

pub fn follow(event: PointerEvent) {
  if concert.phase != :conducting { return }
  position = at(event.client_x, event.client_y)
  time = event.time_stamp.to_int_clamped()
  if @hand is none {
    // A mouse has to give an upbeat first, or moving it off the button could start the music.
    is_lifted = event.touch or concert.beats_given > 0
    @hand = Hand { pointer: event.id, position, baton: Baton(sample_at(position, time), is_lifted) }
  } else if @hand?.pointer == event.id {
    move_hand(position, time)
  }
}

// A stroke may end by running off the window, or with the finger leaving the screen.
pub fn leave(event: PointerEvent) {
  if @hand?.pointer != event.id { return }
  if @hand?.baton.stroke_so_far() is some(stroke) {
    give_stroke(stroke, event.time_stamp.to_int_clamped())
  }

  @hand = none
}

// Puts the baton down without finishing its stroke.
pub fn interrupt() { @hand = none }

fn sample_at(position: Point, time: Int) -> Sample {
  Sample { y: position.y.to_int_clamped(), at: time }
}

fn move_hand(position: Point, time: Int) {
  var stroke: Stroke? = none
  if edit @hand is some(held) {
    held.position = position
    stroke = held.baton.follow(sample_at(position, time))
  }

  if stroke is some(found) { give_stroke(found, time) }
}

fn give_stroke(stroke: Stroke, time: Int) {
  concert.give_beat(time, Gesture {
    loudness: loudness_of(stroke.size, window_size.room.height.to_int_clamped()),
    crispness: crispness_of(stroke.landing, concert.performance.tempo().beat_length),
    favorite: @lean.favorite(),
  })
}

task keep_time {
  run while concert.phase == :conducting

  var last_frame = await Window.next_frame()
  loop {
    frame = await Window.next_frame()
    watch_hand(frame.to_int_clamped(), frame - last_frame)
    concert.advance(frame.to_int_clamped())
    last_frame = frame
  }
}

fn watch_hand(time: Int, elapsed: F64) {
  position = @hand?.position else return
  room = window_size.room
  @lean.drift_to(Lean { x: position.x / room.width, y: position.y / room.height }, elapsed)

  // A pointer that has stopped sends no events, but stopping is one way for a stroke to end.
  move_hand(position, time)
}

task notice_absence {
  loop {
    await Window.wait_for(["blur", "visibilitychange"])
    interrupt()
  }
}
