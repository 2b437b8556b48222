// Which pointer has the baton, and what becomes of a stroke as pointers come and go. All that the
// page learns of a pointer goes through here.
import ./baton { Baton, Sample, Stroke }
import ./touch { Touch }

pub type Device = mouse | pen | finger
pub data Pointer { id: Int, device: Device }

pub type Move =
  | point(Pointer, Sample)
  // A finger or a pen comes down on the screen. It had to be lifted to do so, which is its upbeat.
  | touch(Pointer, Sample)
  // It comes off the screen again. A finger then leaves too, but a pen may go on hovering.
  | lift_off(Pointer)
  // A pointer that has stopped sends no events, but stopping is one way for a stroke to end.
  | frame(at: Int)
  // It ran off the window or onto a button, or it's a finger that left the screen.
  | leave(Pointer)
  // Space was pressed, say, or the window lost the focus.
  | interrupt
  | press_button

pub type Hand {
  // A pointer keeps its baton while it's away, or the rest of one stroke would be another.
  pub readonly holder: Pointer?,
  pub readonly baton: Baton,
  // Where the holder is, while it's on the stage.
  pub readonly y: Int?,
  // The fingers that are on the screen, oldest first. One that's resting never takes the baton.
  pub readonly touches: Map<Pointer, Touch> = Map(),
  // A pen that has come down since the last stroke, and is still on the screen.
  pub readonly fresh_pen: Pointer? = none,
}
  claim if @y is some(y) {
    @holder is not none and @baton.bottom() - 4 < y <= @baton.bottom()
  }
  claim if @y is none { not @baton.is_striking() }
  claim every pointer, _ in @touches { pointer.device == :finger }

pub fn Hand.new() -> Hand {
  claim result.holder is none and result.y is none and result.touches.is_empty()

  Hand { holder: none, baton: Baton(Sample { y: 0, at: 0 }, false), y: none }
}

// The pointer that the players watch, which leans and sustains. A finger that has just come down
// can be that without holding the baton.
pub fn Hand.leader(self) -> Pointer? {
  // A finger that has rested through a stroke is never the one.
  claim if result is some(pointer) {
    (@holder == pointer and @y is not none) or @touches.get(pointer)?.is_fresh == true
  }

  var leader = if @y is none { none } else { @holder }
  if @is_busy() { return leader }
  for pointer, touch in @touches {
    if touch.is_fresh { leader = pointer }
  }

  leader
}

// How far the leader is above the last beat, if there's one on the stage.
pub fn Hand.lift(self) -> Int? {
  leader = try @leader()
  if @holder == leader and @y is some(y) { @baton.lift_at(y) } else { 0 }
}

// Coming down on the screen tells the players to get ready, until the stroke is given.
pub fn Hand.is_cueing(self) -> Bool {
  @fresh_pen is not none or (@leader() is some(leader) and @touches.get(leader)?.is_fresh == true)
}

// A finger that's moving keeps the baton between its strokes. A mouse may never leave, so it gives
// the baton up to any other pointer.
fn Hand.is_busy(self) -> Bool {
  @y is not none and (@holder?.device == :finger or @baton.is_striking())
}

fn Hand.heeds(self, pointer: Pointer) -> Bool { @holder == pointer or not @is_busy() }

// This goes for a finger that hasn't been seen yet, too.
pub fn Hand.is_resting(self, pointer: Pointer) -> Bool {
  pointer.device == :finger and (@touches.get(pointer)?.is_resting else true)
}

// Returns the stroke that the move ends, if any. Its claims are in five groups, from which
// movements.stet proves the rules about whole movements.
pub fn Hand.follow(edit self, move: Move) -> Stroke? {
  // 1. The holder moves the baton.

  // The baton gets each of its holder's positions, and the latest again on each frame.
  claim if move is :point(pointer, sample)
      and old @holder == pointer
      and not old @is_resting(pointer) {
    (@baton, result) == followed(old @baton, sample) and @holder == pointer and @y == sample.y
  }

  claim if move is :frame(at) and old @y is some(y) {
    (@baton, result) == followed(old @baton, Sample { y, at })
      and @holder == old @holder
      and @y == y
  }

  // Leaving gives the stroke that's under way.
  claim if move is :leave(pointer) and old @holder == pointer {
    result == old @baton.stroke_so_far() and @y is none
  }

  // 2. Another pointer can take it.

  // It's kept from them while a finger has it or a stroke is under way.
  spec is_kept = (old @holder?.device == :finger and old @y is not none) or old @baton.is_striking()

  // A mouse or a pen takes it otherwise, and needs an upbeat.
  claim if move is :point(pointer, sample)
      and pointer.device != :finger
      and old @holder != pointer {
    if is_kept {
      result is none and identical(self, old self)
    } else {
      result is none and @holder == pointer and @baton == Baton(sample, false)
    }
  }

  // A pen's touch starts a swipe, unless it has made its upbeat in the air already.
  claim if move is :touch(pointer, sample) and pointer.device != :finger {
    if old @holder != pointer and is_kept {
      result is none and identical(self, Hand { ..old self, fresh_pen: @fresh_pen })
    } else if old @holder == pointer and old @y is not none and old @baton.is_lifted {
      (@baton, result) == followed(old @baton, sample) and @holder == pointer and @y == sample.y
    } else {
      result is none and @holder == pointer and @baton == Baton(sample, true)
    }
  }

  // A finger that has stopped resting takes the baton if it's free, with all of its stroke so far.
  // It takes it from another finger by being the first to get a stroke under way.
  claim if move is :point(pointer, sample) and @touches.get(pointer) is some(touch) {
    had_baton = old @holder == pointer and not old @is_resting(pointer)
    is_first = not is_kept or old @holder == pointer or touch.baton.is_striking()
    had_baton
      or if is_first and not touch.is_resting and not old @baton.is_striking() {
        result is none and @holder == pointer and @baton == touch.baton and @y == sample.y
      } else {
        result is none and has_same_baton(self, old self)
      }
  }

  // 3. Little else disturbs it.

  // Only an interruption drops a stroke that's under way.
  claim if old @baton.is_striking() and move is not :interrupt {
    result is not none
      or (@baton.is_striking() and @holder == old @holder and @baton.top() == old @baton.top())
  }

  // Neither lifting off nor another pointer's leaving disturbs the baton.
  claim if (move is :leave(pointer) and old @holder != pointer) or move is :lift_off(_) {
    result is none and has_same_baton(self, old self)
  }

  // Nor does a finger that lands or rests.
  claim if move is :touch(pointer, sample) and pointer.device == :finger {
    result is none
      and has_same_baton(self, old self)
      and @touches.get(pointer) == Touch(sample, true)
  }

  claim if move is :point(pointer, _) and @is_resting(pointer) {
    result is none and has_same_baton(self, old self)
  }

  // 4. A stroke is given once.

  // No move gives any but the one that's under way.
  claim if result is not none { old @baton.is_striking() and not @baton.is_striking() }

  // An interruption or a button gives no stroke, so the page needn't look for one.
  claim if move is :interrupt | :press_button { result is none }

  // The next stroke starts afresh from where that one ended, and needs an upbeat of its own.
  claim if result is not none {
    @holder == old @holder
      and @baton.lowest == max(old @baton.bottom(), @y else @baton.lowest)
      and @baton.is_lifted == (@y is some(y) and y <= @baton.lowest - 16)
      and if @y is some(y) {
        @baton.top() == y == @baton.bottom()
      } else {
        @baton.lowest == old @baton.bottom()
      }
  }

  // After a stroke, no finger is fresh, and those that were moving need a new upbeat.
  claim if result is not none {
    every _, touch in @touches {
      not touch.is_fresh and (touch.is_resting or touch.baton == Baton(touch.latest, false))
    }
  }

  // No cue outlasts a stroke.
  claim if result is not none { not @is_cueing() }

  // 5. Each finger has a baton of its own, whoever holds the hand's.

  // It gets each of the finger's positions until that leaves. The finger rests until one of them
  // is more than 8 pixels from where it landed.
  claim if move is :leave(pointer) { not @touches.has(pointer) }
  claim if move is :point(pointer, sample) and (old @touches).get(pointer) is some(before) {
    @touches.get(pointer) is some(touch)
      and (result is not none or touch.baton == followed(before.baton, sample).0)
      and touch.landed == before.landed
      and touch.is_resting
        == (before.is_resting
          and -8 <= sample.x - before.landed.x <= 8
          and -8 <= sample.y - before.landed.y <= 8)
  }

  // No other move takes it anywhere.
  claim every pointer, touch in @touches { is_own_doing(touch, pointer, move, old @touches) }

  // A resting finger's own stroke is nothing to do with the others'.
  claim every pointer, before in old @touches {
    is_own = move is :point(mover, _) | :touch(mover, _) | :leave(mover) and mover == pointer
    if before.is_resting and not is_own {
      @touches.get(pointer) is some(touch)
        and touch.is_resting
        and touch.landed == before.landed
        and (move is :frame(_) or touch.baton == before.baton)
    }
  }

  if move is :touch(pointer, _) and pointer.device == :pen { @fresh_pen = pointer }
  if move is :lift_off(pointer) | :leave(pointer) and @fresh_pen == pointer { @fresh_pen = none }
  stroke = @respond(move)
  if stroke is not none or move is :interrupt {
    pass_over_all(edit @touches)
    @fresh_pen = none
  }

  stroke
}

fn Hand.respond(edit self, move: Move) -> Stroke? {
  claim every pointer, touch in @touches { is_own_doing(touch, pointer, move, old @touches) }

  match move {
    :point(pointer, sample) if pointer.device == :finger => return @move_finger(pointer, sample)
    :touch(pointer, sample) if pointer.device == :finger => @touches[pointer] = Touch(sample, true)
    :point(pointer, sample) if @holder == pointer => return @move_to(sample)
    :point(pointer, sample) => if @heeds(pointer) {
      @pass_to(pointer, Baton(sample, false), sample.y)
    }
    :touch(pointer, sample) if @holder == pointer and @y is not none and @baton.is_lifted =>
      return @move_to(sample)
    :touch(pointer, sample) => if @heeds(pointer) {
      @pass_to(pointer, Baton(sample, true), sample.y)
    }
    :lift_off(_) => {}
    :frame(at) => {
      repeat_all(edit @touches, at)
      if @y is some(y) { return @move_to(Sample { y, at }) }
    }
    :leave(pointer) => {
      @touches.retain((other, _) => other != pointer)
      if @holder == pointer { return @leave() }
    }
    :interrupt => {
      @y = none
      @baton.abandon()
    }
    // The way back down from the button isn't a stroke, so the pointer has to start afresh.
    :press_button => if @y is none { @holder = none }
  }

  none
}

fn Hand.move_finger(edit self, pointer: Pointer, sample: Sample) -> Stroke? {
  proved require pointer.device == :finger

  has_baton = @holder == pointer and not @is_resting(pointer)
  var touch = @touches.get(pointer) else Touch(sample, false)
  touch.follow(sample)
  @touches[pointer] = touch
  if has_baton { return @move_to(sample) }
  if touch.is_resting or @baton.is_striking() { return none }
  if touch.baton.is_striking() or @heeds(pointer) { @pass_to(pointer, touch.baton, sample.y) }
  none
}

fn Hand.move_to(edit self, sample: Sample) -> Stroke? {
  proved require @holder is not none

  @y = sample.y
  @baton.follow(sample)
}

fn Hand.pass_to(edit self, pointer: Pointer, baton: Baton, y: Int) {
  proved require baton.bottom() - 4 < y <= baton.bottom()

  (@holder, @baton, @y) = (pointer, baton, y)
}

fn Hand.leave(edit self) -> Stroke? {
  @y = none
  @baton.finish()
}

fn repeat_all(edit touches: Map<Pointer, Touch>, at: Int) {
  claim every pointer: Pointer { touches.has(pointer) == (old touches).has(pointer) }
  claim every pointer, touch in touches {
    (old touches).get(pointer) is some(before)
      and touch.continues(before, before.latest.y)
      and (touch.landed, touch.is_resting) == (before.landed, before.is_resting)
  }

  for _, edit touch in touches { touch.follow(Sample { ..touch.latest, at }) }
}

fn pass_over_all(edit touches: Map<Pointer, Touch>) {
  claim every pointer: Pointer { touches.has(pointer) == (old touches).has(pointer) }
  claim every pointer, touch in touches {
    (old touches).get(pointer) is some(before)
      and not touch.is_fresh
      and touch.latest == before.latest
      and (touch.landed, touch.is_resting) == (before.landed, before.is_resting)
      and touch.baton == if touch.is_resting { before.baton } else { Baton(touch.latest, false) }
  }

  for _, edit touch in touches { touch.pass_over() }
}

// This is Baton.follow in a form that a claim can call.
fn followed(start: Baton, sample: Sample) -> (Baton, Stroke?) {
  var baton = start
  stroke = baton.follow(sample)
  (baton, stroke)
}

spec fn has_same_baton(hand: Hand, other: Hand) -> Bool {
  hand.holder == other.holder and hand.baton == other.baton and hand.y == other.y
}

// No move but a finger's own takes its baton anywhere.
pub spec fn is_own_doing(
  touch: Touch,
  pointer: Pointer,
  move: Move,
  before: Map<Pointer, Touch>,
) -> Bool {
  if move is :point(mover, sample) | :touch(mover, sample) and mover == pointer {
    if move is :point(_, _) and before.get(pointer) is some(was) {
      touch.continues(was, sample.y)
    } else {
      touch.latest.y == touch.baton.top() == touch.baton.lowest == sample.y
        and (move is :touch(_, _) or not touch.baton.is_lifted)
    }
  } else {
    before.get(pointer) is some(was) and touch.continues(was, was.latest.y)
  }
}
