// Which pointer has the baton, and what becomes of a stroke as pointers come and go. All that the
// page learns of a pointer goes through here.
import ./baton { Baton, Sample, Stroke }

pub type Device = mouse | pen | finger
pub data Pointer { id: Int, device: Device }

pub type Move =
  | point(Pointer, Sample)
  // A finger or a pen comes down on the screen. It had to be lifted to do so, which is its upbeat.
  | touch(Pointer, Sample)
  // A pointer that has stopped sends no events, but stopping is one way for a stroke to end.
  | frame(at: Int)
  // It ran off the window or onto a button, or it's a finger that left the screen.
  | leave(Pointer)
  // Space was pressed, say, or the window lost the focus.
  | interrupt
  | press_button

pub type Hand {
  // A pointer keeps its baton while it's away, or the rest of one stroke would be another.
  pub readonly holder: Pointer?,
  pub readonly baton: Baton,
  // Where the holder is, while it's on the stage.
  pub readonly y: Int?,
}
  claim if @y is some(y) {
    @holder is not none and @baton.bottom() - 4 < y <= @baton.bottom()
  }
  claim if @y is none { not @baton.is_striking() }

pub fn Hand.new() -> Hand {
  claim result.holder is none and result.y is none

  Hand { holder: none, baton: Baton(Sample { y: 0, at: 0 }, false), y: none }
}

// How far the baton is above its last beat, if it's on the stage.
pub fn Hand.lift(self) -> Int? { @baton.lift_at(try @y) }

// A finger keeps the baton until it leaves the screen. A mouse may never leave, so between
// strokes it gives the baton up to any other pointer.
pub fn Hand.heeds(self, pointer: Pointer) -> Bool {
  @holder == pointer or @y is none or (@holder?.device != :finger and not @baton.is_striking())
}

// Returns the stroke that the move ends, if any.
pub fn Hand.follow(edit self, move: Move) -> Stroke? {
  // The baton gets each of its holder's positions, and the latest again on each frame.
  claim if move is :point(pointer, sample) and old @holder == pointer {
    (@baton, result) == followed(old @baton, sample) and @holder == pointer and @y == sample.y
  }

  claim if move is :frame(at) and old @y is some(y) {
    (@baton, result) == followed(old @baton, Sample { y, at })
      and @holder == old @holder
      and @y == y
  }

  // Leaving gives the stroke that's under way, and no other move gives any but that one.
  claim if move is :leave(pointer) and old @holder == pointer {
    result == old @baton.stroke_so_far() and @y is none
  }

  claim if result is not none { old @baton.is_striking() and not @baton.is_striking() }

  // Only an interruption drops a stroke that's under way.
  claim if old @baton.is_striking() and move is not :interrupt {
    result is not none
      or (@baton.is_striking() and @holder == old @holder and @baton.top() == old @baton.top())
  }

  // An interruption or a button gives no stroke, so the page needn't look for one.
  claim if move is :interrupt | :press_button { result is none }

  // Another pointer can take the baton, unless a finger has it or a stroke is under way.
  spec is_kept = (old @holder?.device == :finger and old @y is not none) or old @baton.is_striking()
  claim if move is :point(pointer, sample) and old @holder != pointer {
    if is_kept {
      result is none and identical(self, old self)
    } else {
      result is none and @holder == pointer and @baton == Baton(sample, false)
    }
  }

  // A touch starts a swipe, unless a hovering pen has made its upbeat already.
  claim if move is :touch(pointer, sample) {
    if old @holder != pointer and is_kept {
      result is none and identical(self, old self)
    } else if old @holder == pointer and old @y is not none and old @baton.is_lifted {
      (@baton, result) == followed(old @baton, sample) and @holder == pointer and @y == sample.y
    } else {
      result is none and @holder == pointer and @baton == Baton(sample, true)
    }
  }

  // Another pointer's leaving changes nothing.
  claim if move is :leave(pointer) and old @holder != pointer {
    result is none and identical(self, old self)
  }

  match move {
    :point(pointer, sample) if @holder == pointer => return @move_to(sample)
    :point(pointer, sample) => if @heeds(pointer) { @pass_to(pointer, sample, is_lifted: false) }
    :touch(pointer, sample) if @holder == pointer and @y is not none and @baton.is_lifted =>
      return @move_to(sample)
    :touch(pointer, sample) => if @heeds(pointer) { @pass_to(pointer, sample, is_lifted: true) }
    :frame(at) => if @y is some(y) { return @move_to(Sample { y, at }) }
    :leave(pointer) => if @holder == pointer { return @leave() }
    :interrupt => {
      @y = none
      @baton.abandon()
    }
    // The way back down from the button isn't a stroke, so the pointer has to start afresh.
    :press_button => if @y is none { @holder = none }
  }

  none
}

fn Hand.move_to(edit self, sample: Sample) -> Stroke? {
  proved require @holder is not none

  @y = sample.y
  @baton.follow(sample)
}

fn Hand.pass_to(edit self, pointer: Pointer, sample: Sample, is_lifted: Bool) {
  self = Hand { holder: pointer, baton: Baton(sample, is_lifted), y: sample.y }
}

fn Hand.leave(edit self) -> Stroke? {
  @y = none
  @baton.finish()
}

// This is Baton.follow in a form that a claim can call.
fn followed(start: Baton, sample: Sample) -> (Baton, Stroke?) {
  var baton = start
  stroke = baton.follow(sample)
  (baton, stroke)
}
