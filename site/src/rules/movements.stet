// The rules about whole movements, each as a function that counts a movement's strokes. The page
// has no need to call them. Their figures are written out, so that a change to the code's can't
// change them too. A path may repeat a position as often as it likes, as the page does on each
// frame.
import ./baton { Baton, Sample }
import ./hand { Hand, Move, Pointer, is_own_doing }
import ./touch { Touch }

// A real stroke isn't missed. The baton is lifted already, or has risen 16 pixels by `top`. It's 32
// below that within a second, at `bottom`, whatever it does in between. Then it ends 4 pixels above
// there, or stays no lower for a quarter of a second.
pub fn strokes_in_wave(start: Baton, path: [Sample], top: Size, bottom: Size, from: Int) -> Int {
  require not start.is_striking() and top < bottom < path.size - 1
  require start.is_lifted or path[top].y <= start.bottom() - 16
  require path[bottom].y >= path[top].y + 32
  require every i in top..=bottom { from <= path[i].at <= from + 1000 }
  spec last = path[path.size - 1]
  spec has_turned = last.y <= path[bottom].y - 4
  spec has_stopped = every i in 0..path.size {
    if i <= bottom { last.at - path[i].at > 250 } else { path[i].y <= path[bottom].y }
  }

  claim if has_turned or has_stopped { result >= 1 }

  var baton = start, strokes = 0
  for i, sample in path {
    invariant strokes >= 0
    invariant if strokes == 0 {
      baton.lowest >= start.bottom() and (baton.is_lifted or not start.is_lifted)
    }

    invariant if strokes == 0 and i > top {
      baton.is_lifted
        and (baton.is_striking()
          or any past in baton.descent { past.y <= path[top].y and past.at >= from })
    }

    invariant if strokes == 0 and i > bottom {
      baton.is_striking() and baton.bottom() >= path[bottom].y
    }

    invariant if strokes == 0 and has_stopped and baton.is_striking() {
      last.at - baton.last_progress.at > 250
    }

    invariant if i == path.size and (has_turned or has_stopped) { strokes >= 1 }

    if baton.follow(sample) is not none { strokes += 1 }
  }

  strokes
}

// The beat waits for the bottom. There's none while the baton sinks 2 pixels in every 60 ms, and
// never goes back up by 4.
pub fn strokes_on_the_way_down(start: Baton, path: [Sample]) -> Int {
  require not start.is_striking()
  require every later in 0..path.size {
    every earlier in 0..later {
      path[later].y > path[earlier].y - 4
        and (path[later].y >= path[earlier].y + 2 or path[later].at - path[earlier].at <= 60)
    }
  }

  claim result == 0

  var baton = start, strokes = 0
  for i, sample in path {
    invariant if baton.is_striking() {
      (any earlier in 0..i { path[earlier] == baton.last_progress })
        and (any earlier in 0..i { path[earlier].y == baton.bottom() })
    }

    if baton.follow(sample) is not none { strokes += 1 }
  }

  strokes
}

// A hand that never sinks by 32 pixels within a second gives no stroke, however far it droops and
// however it shakes.
pub fn strokes_while_drooping(path: [Sample]) -> Int {
  require path.size > 0
  require every later in 0..path.size {
    every earlier in 0..later {
      path[later].y < path[earlier].y + 32 or path[later].at - path[earlier].at > 1000
    }
  }

  claim result == 0

  var baton = Baton(path[0], true), strokes = 0
  for i in 1..path.size {
    invariant not baton.is_striking()
    invariant every past in baton.descent {
      any earlier in 0..i { path[earlier] == past }
    }

    if baton.follow(path[i]) is not none { strokes += 1 }
  }

  strokes
}

// The two rules below are about all that the page hears: frames, keys and buttons, and pointers
// that come and go.

// Shaking within a band that's less than 32 pixels tall never counts, however fast or long it is,
// and whichever pointers make it. All that it can do is end a descent that came from outside.
pub fn strokes_from_shaking_hand(start: Hand, moves: [Move], band_top: Int) -> Int {
  require every move in moves {
    if move is :point(_, sample) | :touch(_, sample) { band_top <= sample.y < band_top + 32 }
  }

  // A finger that's resting elsewhere would make a real swipe by coming into the band.
  require every _, touch in start.touches {
    if touch.is_resting { is_spent(touch.baton, touch.latest.y, band_top) }
  }

  spec starts_inside = is_all_spent(start, band_top)
  claim result <= if starts_inside { 0 } else { 1 }

  var hand = start, strokes = 0
  for move in moves {
    invariant if starts_inside or strokes == 1 { is_all_spent(hand, band_top) }
    invariant every _, touch in hand.touches {
      if touch.is_resting { is_spent(touch.baton, touch.latest.y, band_top) }
    }

    spec before = hand
    stroke = hand.follow(move)
    prove every pointer, touch in hand.touches {
      stays_spent(touch, before.touches.get(pointer), band_top)
    } by {
      shaking_keeps_it_spent(touch, pointer, move, before.touches, band_top)
    }

    prove if is_all_spent(before, band_top) { stroke is none }
    prove if is_all_spent(before, band_top) or stroke is not none {
      every _, touch in hand.touches { is_spent(touch.baton, touch.latest.y, band_top) }
    }

    prove if stroke is not none { is_spent(hand.baton, hand.y, band_top) }
    prove if is_all_spent(before, band_top) {
      hand.holder is none or is_spent(hand.baton, hand.y, band_top)
    }

    if stroke is not none { strokes += 1 }
  }

  strokes
}

proof fn shaking_keeps_it_spent(
  touch: Touch,
  pointer: Pointer,
  move: Move,
  before: Map<Pointer, Touch>,
  band_top: Int,
) {
  require is_own_doing(touch, pointer, move, before)
  require if move is :point(_, sample) | :touch(_, sample) { band_top <= sample.y < band_top + 32 }
  claim stays_spent(touch, before.get(pointer), band_top)
}

spec fn stays_spent(touch: Touch, before: Touch?, band_top: Int) -> Bool {
  is_spent(touch.baton, touch.latest.y, band_top)
    or (before is some(was)
      and not is_spent(was.baton, was.latest.y, band_top)
      and (was.is_resting or not touch.is_resting))
}

// Nothing is left of a descent from outside the band: the baton is within it, or needs an upbeat.
fn is_spent(baton: Baton, y: Int?, band_top: Int) -> Bool {
  (band_top <= min(baton.top(), y else band_top) and baton.bottom() < band_top + 32)
    or (not baton.is_lifted and baton.lowest - (y else baton.lowest) < 16)
}

spec fn is_all_spent(hand: Hand, band_top: Int) -> Bool {
  (hand.holder is none or is_spent(hand.baton, hand.y, band_top))
    and every _, touch in hand.touches { is_spent(touch.baton, touch.latest.y, band_top) }
}

// Pointers that never go back up by 16 pixels give one stroke at most between them, however often
// they stop, are interrupted, press buttons, take the baton from each other, or leave and come
// back.
pub fn strokes_from_sinking_hand(start: Hand, moves: [Move]) -> Int {
  require every later, move in moves {
    if move is :point(pointer, sample) {
      (start.holder != pointer or sample.y > start.baton.bottom() - 16)
        and (if start.touches.get(pointer) is some(touch) { sample.y > depth_of(touch) - 16 })
        and every earlier in 0..later {
          if moves[earlier] is :point(mover, before) and mover == pointer {
            sample.y > before.y - 16
          }
        }
    }
  }

  // Coming down on the screen starts a new swipe, which a finger that's still resting has yet to
  // make.
  require every _, touch in start.touches { not (touch.is_resting and touch.baton.is_lifted) }
  require every move in moves { move is not :touch(_, _) }
  claim result <= 1

  var hand = start, strokes = 0

  // The lowest that the holder has been since it took the baton.
  spec var deepest = start.baton.bottom()
  for i, move in moves {
    invariant hand.baton.bottom() <= deepest
    invariant if hand.y is some(y) { y > deepest - 16 }
    invariant every later in i..moves.size {
      if moves[later] is :point(pointer, sample) and hand.holder == pointer {
        sample.y > deepest - 16
      }
    }

    invariant strokes == 0
      or (strokes == 1 and not hand.baton.is_lifted and hand.baton.lowest <= deepest)

    invariant every _, touch in hand.touches {
      if touch.is_resting or strokes == 1 { not touch.baton.is_lifted }
    }

    invariant every later in i..moves.size {
      if moves[later] is :point(pointer, sample) and hand.touches.get(pointer) is some(touch) {
        sample.y > (if strokes == 1 { touch.baton.lowest } else { depth_of(touch) }) - 16
      }
    }

    spec before = hand
    stroke = hand.follow(move)
    prove if strokes == 1 { stroke is none }
    prove every _, touch in hand.touches {
      if touch.is_resting or strokes == 1 { not touch.baton.is_lifted }
    }

    if stroke is not none { strokes += 1 }
    if move is :point(pointer, sample) and hand.holder == pointer and not hand.is_resting(pointer) {
      spec had_baton = before.holder == pointer and not before.is_resting(pointer)
      spec taken_at = if strokes == 1 { hand.baton.lowest } else { hand.baton.bottom() }
      spec deepest = if had_baton { max(deepest, sample.y) } else { taken_at }
    }
  }

  strokes
}

// Where a finger would be going back up from.
fn depth_of(touch: Touch) -> Int {
  if touch.is_resting { touch.baton.lowest } else { touch.baton.bottom() }
}
