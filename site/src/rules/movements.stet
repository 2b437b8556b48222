// The rules about whole movements, each as a function that counts a movement's strokes. The page
// has no need to call them. Their figures are written out, so that a change to the code's can't
// change them too. A path may repeat a position as often as it likes, as the page does on each
// frame.
import ./baton { Baton, Sample }
import ./hand { Hand, Move, Pointer }

// Shaking within a band that's less than 32 pixels tall never counts, however fast or long it is.
// All that it can do is end a descent that came from outside the band.
pub fn strokes_while_shaking(start: Baton, path: [Sample], band_top: Int) -> Int {
  require every sample in path { band_top <= sample.y < band_top + 32 }
  spec starts_inside = band_top <= start.top() and start.bottom() < band_top + 32
  claim result <= if starts_inside { 0 } else { 1 }

  var baton = start, strokes = 0
  for sample in path {
    invariant if starts_inside or strokes == 1 {
      band_top <= baton.top() and baton.bottom() < band_top + 32
    }

    if baton.follow(sample) is not none { strokes += 1 }
  }

  strokes
}

// A baton that only sinks gives one stroke at most, however often it hesitates on the way.
pub fn strokes_while_sinking(start: Sample, path: [Sample]) -> Int {
  require every i in 0..path.size {
    path[i].y >= if i == 0 { start.y } else { path[i - 1].y }
  }

  claim result <= 1

  var baton = Baton(start, true), strokes = 0
  for i, sample in path {
    invariant baton.lowest == baton.bottom() == if i == 0 { start.y } else { path[i - 1].y }
    invariant strokes <= if baton.is_lifted { 0 } else { 1 }

    if baton.follow(sample) is not none { strokes += 1 }
  }

  strokes
}

// A real stroke isn't missed. The baton is lifted already, or has risen 16 pixels by `top`. It's 32
// below that within a second, at `bottom`, whatever it does in between. Then it ends 4 pixels above
// there, or stays no lower for a quarter of a second.
pub fn strokes_in_wave(start: Baton, path: [Sample], top: Size, bottom: Size, from: Int) -> Int {
  require not start.is_striking() and top < bottom < path.size - 1
  require start.is_lifted or path[top].y <= start.bottom() - 16
  require path[bottom].y >= path[top].y + 32
  require every i in top..=bottom { from <= path[i].at <= from + 1000 }
  spec last = path[path.size - 1]
  spec has_turned = last.y <= path[bottom].y - 4
  spec has_stopped = every i in 0..path.size {
    if i <= bottom { last.at - path[i].at > 250 } else { path[i].y <= path[bottom].y }
  }

  claim if has_turned or has_stopped { result >= 1 }

  var baton = start, strokes = 0
  for i, sample in path {
    invariant strokes >= 0
    invariant if strokes == 0 {
      baton.lowest >= start.bottom() and (baton.is_lifted or not start.is_lifted)
    }

    invariant if strokes == 0 and i > top {
      baton.is_lifted
        and (baton.is_striking()
          or any past in baton.descent { past.y <= path[top].y and past.at >= from })
    }

    invariant if strokes == 0 and i > bottom {
      baton.is_striking() and baton.bottom() >= path[bottom].y
    }

    invariant if strokes == 0 and has_stopped and baton.is_striking() {
      last.at - baton.last_progress.at > 250
    }

    invariant if i == path.size and (has_turned or has_stopped) { strokes >= 1 }

    if baton.follow(sample) is not none { strokes += 1 }
  }

  strokes
}

// The beat waits for the bottom. There's none while the baton sinks 2 pixels in every 60 ms, and
// never goes back up by 4.
pub fn strokes_on_the_way_down(start: Baton, path: [Sample]) -> Int {
  require not start.is_striking()
  require every later in 0..path.size {
    every earlier in 0..later {
      path[later].y > path[earlier].y - 4
        and (path[later].y >= path[earlier].y + 2 or path[later].at - path[earlier].at <= 60)
    }
  }

  claim result == 0

  var baton = start, strokes = 0
  for i, sample in path {
    invariant if baton.is_striking() {
      (any earlier in 0..i { path[earlier] == baton.last_progress })
        and (any earlier in 0..i { path[earlier].y == baton.bottom() })
    }

    if baton.follow(sample) is not none { strokes += 1 }
  }

  strokes
}

// A hand that never sinks by 32 pixels within a second gives no stroke, however far it droops and
// however it shakes.
pub fn strokes_while_drooping(path: [Sample]) -> Int {
  require path.size > 0
  require every later in 0..path.size {
    every earlier in 0..later {
      path[later].y < path[earlier].y + 32 or path[later].at - path[earlier].at > 1000
    }
  }

  claim result == 0

  var baton = Baton(path[0], true), strokes = 0
  for i in 1..path.size {
    invariant not baton.is_striking()
    invariant every past in baton.descent {
      any earlier in 0..i { path[earlier] == past }
    }

    if baton.follow(path[i]) is not none { strokes += 1 }
  }

  strokes
}

// The two rules below are about all that the page hears: frames, keys and buttons, and pointers
// that come and go.

// Tremors never count, whichever pointers make them.
pub fn strokes_from_shaking_hand(start: Hand, moves: [Move], band_top: Int) -> Int {
  require every move in moves {
    if move is :point(_, sample) | :touch(_, sample) { band_top <= sample.y < band_top + 32 }
  }

  spec starts_inside = start.holder is none or is_within_band(start, band_top)
  claim result <= if starts_inside { 0 } else { 1 }

  var hand = start, strokes = 0
  for move in moves {
    invariant if starts_inside or strokes == 1 {
      hand.holder is none
        or is_within_band(hand, band_top)
        or (not hand.baton.is_lifted and (hand.lift() else 0) < 16)
    }

    if hand.follow(move) is not none { strokes += 1 }
  }

  strokes
}

spec fn is_within_band(hand: Hand, band_top: Int) -> Bool {
  band_top <= min(hand.baton.top(), hand.y else band_top) and hand.baton.bottom() < band_top + 32
}

// Pointers that never go back up by 16 pixels give one stroke at most between them, however often
// they stop, are interrupted, press buttons, take the baton from each other, or leave and come
// back.
pub fn strokes_from_sinking_hand(start: Hand, moves: [Move]) -> Int {
  require every later, move in moves {
    if move is :point(pointer, sample) {
      (start.holder != pointer or sample.y > start.baton.bottom() - 16)
        and every earlier in 0..later {
          if moves[earlier] is :point(mover, before) and mover == pointer {
            sample.y > before.y - 16
          }
        }
    }
  }

  // Coming down on the screen starts a new swipe.
  require every move in moves { move is not :touch(_, _) }
  claim result <= 1

  var hand = start, strokes = 0

  // The lowest that the holder has been since it took the baton.
  spec var deepest = start.baton.bottom()
  for i, move in moves {
    invariant hand.baton.bottom() <= deepest
    invariant if hand.y is some(y) { y > deepest - 16 }
    invariant every later in i..moves.size {
      if moves[later] is :point(pointer, sample) and hand.holder == pointer {
        sample.y > deepest - 16
      }
    }

    invariant strokes == 0
      or (strokes == 1 and not hand.baton.is_lifted and hand.baton.lowest <= deepest)

    if move is :point(pointer, sample) and hand.heeds(pointer) {
      spec deepest = if hand.holder == pointer { max(deepest, sample.y) } else { sample.y }
    }

    if hand.follow(move) is not none { strokes += 1 }
  }

  strokes
}
