const mouse = Pointer { id: 1, device: :mouse }
const pen = Pointer { id: 2, device: :pen }
const finger = Pointer { id: 3, device: :finger }
const other_finger = Pointer { id: 4, device: :finger }

fn points(pointer: Pointer, heights: [Int], at: Int = 0) -> List<Move> {
  heights.map(y => Move.point(pointer, Sample { y, at }))
}

// It comes down on the screen at the first height.
fn swipe(pointer: Pointer, heights: [Int]) -> List<Move> {
  [Move.touch(pointer, Sample { y: heights[0], at: 0 })] + points(pointer, heights[1..])
}

// The sizes of the strokes in some runs of moves.
fn sizes_in(runs: [List<Move>]) -> List<Int> {
  var hand = Hand(), sizes = List<Int>()
  for move in runs.flat_map(run => run) {
    if hand.follow(move) is some(stroke) { sizes.push(stroke.size) }
  }

  sizes
}

test "a stroke that curves off the window and back is one stroke" {
  pointer = each(mouse, pen)
  (inside, back) = (points(pointer, [200, 150, 280]), points(pointer, [420, 550, 500]))
  expect sizes_in([inside, [:leave(pointer)], back]) == [130]
}

test "a stroke that's mostly off the window counts, unless it's away for over a second" {
  start = points(mouse, [200, 150, 160]) + [Move.leave(mouse)]
  expect sizes_in([start, points(mouse, [540, 550, 500], at: 1000)]) == [400]
  expect sizes_in([start, points(mouse, [540, 550, 500], at: 1001)]).is_empty()
}

test "an upbeat may be made off the window" {
  first = points(mouse, [200, 150, 550]) + [Move.leave(mouse)]
  expect sizes_in([first, points(mouse, [100, 300, 200])]) == [400, 200]
}

test "each swipe is a stroke, even if it starts lower and has the same id" {
  pointer = each(finger, pen)
  swipes = [[100, 200], [300, 450]].map(heights => swipe(pointer, heights) + [Move.leave(pointer)])
  expect sizes_in(swipes) == [100, 150]
}

test "two taps make no stroke between them" {
  pointer = each(finger, pen)
  expect sizes_in([100, 400].map(y => swipe(pointer, [y]) + [Move.leave(pointer)])).is_empty()
}

test "a pen's stroke may start in the air and end on the screen" {
  expect sizes_in([points(pen, [200, 100, 250]), swipe(pen, [300, 320, 300])]) == [220]
}

test "a mouse and a second finger can't disturb a swipe" {
  others = points(mouse, [500, 100, 500, 100]) + swipe(other_finger, [100, 500, 100])
  leaving: List<Move> = [:leave(mouse), :leave(other_finger), :press_button]
  expect sizes_in([swipe(finger, [100, 150]), others, leaving, points(finger, [300, 200])]) == [200]
}

test "an interruption drops the stroke that's under way" {
  expect sizes_in([swipe(finger, [100, 300]), [:interrupt, :frame(500), :leave(finger)]]).is_empty()
}

test "a mouse needs an upbeat after a button, and after a finger has had the baton" {
  away = each([Move.leave(mouse), :press_button], swipe(finger, [50, 59]) + [Move.leave(finger)])
  expect sizes_in([points(mouse, [200, 50]), away, points(mouse, [60, 300, 100, 200, 100])])
    == [100]
}

test "a nudge of the mouse doesn't drop a pen's stroke" {
  (start, end) = (swipe(pen, [100, 200]), points(pen, [300, 290]))
  expect sizes_in([start, points(mouse, [500]), end]) == [200]
}

test "of two fingers that move about, the first to sink 32 pixels has the stroke" {
  (first, second) = (swipe(finger, [100, 131]), swipe(other_finger, [300, 332]))
  rest = points(finger, [400, 390]) + points(other_finger, [350, 340])
  expect sizes_in([first, second, rest, points(finger, [500, 490])]) == [50]
}

test "a swipe with two fingers is one stroke, whichever leaves first and however soon" {
  (early, late) = each((finger, other_finger), (other_finger, finger))
  left_at = each(109, 131, 132, 250)
  landing = swipe(finger, [100]) + swipe(other_finger, [100])
  together = [109, left_at].flat_map(y => points(finger, [y]) + points(other_finger, [y]))
  rest = [Move.leave(early)] + points(late, [280, 330]) + [Move.leave(late)]
  expect sizes_in([landing, together, rest]).size == 1
}

test "a wave with two fingers is a stroke each time" {
  heights = [150, 300, 200, 100, 200, 300, 250, 100, 300, 290]
  waves = heights.flat_map(y => points(finger, [y]) + points(other_finger, [y]))
  expect sizes_in([swipe(finger, [100]), swipe(other_finger, [100]), waves]) == [200, 200, 200]
}

test "fingers may take turns, with each coming down before the other has left" {
  first = swipe(finger, [100, 300]) + swipe(other_finger, [100, 108]) + [Move.leave(finger)]
  expect sizes_in([first, points(other_finger, [250]), [:leave(other_finger)]]) == [200, 150]
}

test "a finger that has rested for a long time has all of its swipe" {
  rest: List<Move> = [:frame(2500), :frame(5000)]
  end = points(finger, [132], at: 5010) + [Move.leave(finger)]
  expect sizes_in([swipe(finger, [100]), rest, end]) == [32]
}

test "a finger that has slipped, or was there from the start, blocks no swipes" {
  idle = each(swipe(other_finger, [560, 575]), points(other_finger, [560, 562]))
  one = swipe(finger, [100, 120, 300]) + [Move.leave(finger)] + points(other_finger, [570])
  expect sizes_in([idle, one, one]) == [200, 200]
}

test "a finger rests until it's more than 8 pixels from where it landed" {
  (x, y) = each((8, 0), (-8, 8), (9, 0), (0, -9))
  var hand = Hand()
  for move in swipe(finger, [0])
      + [Move.point(finger, Sample { x, y, at: 0 })]
      + points(finger, [0]) {
    _ = hand.follow(move)
  }

  expect hand.is_resting(finger) == (max(x.abs(), y.abs()) == 8) and hand.leader() == finger
}

// Whether there's a cue after each run of moves.
fn cues_in(runs: [List<Move>]) -> List<Bool> {
  var hand = Hand(), cues = List<Bool>()
  for run in runs {
    for move in run { _ = hand.follow(move) }
    cues.push(hand.is_cueing())
  }

  cues
}

test "a touch is a cue until its stroke is given" {
  pointer = each(finger, pen)
  moves = [120, 300, 290, 100].map(y => points(pointer, [y]))
  expect cues_in([swipe(pointer, [100]), moves[0], moves[1], moves[2], moves[3]])
    == [true, true, true, false, false]
}

test "a cue ends with its touch, and not with another pointer's" {
  pointer = each(finger, pen)
  others =
    points(mouse, [500]) + swipe(other_finger, [560]) + [Move.lift_off(mouse), :leave(other_finger)]
  end = each(Move.leave(pointer), :interrupt)
  expect cues_in([swipe(pointer, [100]), others, [end]]) == [true, true, false]
}

test "a pen that's only hovering is no cue" {
  hovering = points(pen, [100, 102])
  expect cues_in([hovering, swipe(pen, [100]), [:lift_off(pen)], hovering])
    == [false, true, false, false]
}

const thumb = Pointer { id: 5, device: :finger }

table Beater | pointer: Pointer {
  by_mouse   | mouse
  by_pen     | pen
  by_finger  | finger
  by_another | other_finger
}

type Shake = Int where -8 <= it <= 8

// The thumb lands if it has to, before it shakes.
type Step =
  | reach(Beater, y: u8)
  | come_down(Beater, y: u8)
  | go_away(Beater)
  | wait(u8)
  | shake_thumb(across: Shake, down: Shake)
  | lift_thumb

fn moves_for(steps: [Step]) -> List<Move> {
  var moves = List<Move>(), at = 0, is_thumb_down = false
  for step in steps {
    match step {
      :reach(beater, y) => moves.push(:point(beater.pointer, Sample { y, at }))
      :come_down(beater, y) => moves.push(:touch(beater.pointer, Sample { y, at }))
      :go_away(beater) => moves.push(:leave(beater.pointer))
      :wait(time) => {
        at += 4 * Int(time)
        moves.push(:frame(at))
      }
      :shake_thumb(across, down) => {
        if not is_thumb_down { moves.push(:touch(thumb, Sample { y: 560, at })) }
        is_thumb_down = true
        moves.push(:point(thumb, Sample { x: across, y: 560 + down, at }))
      }
      :lift_thumb => {
        is_thumb_down = false
        moves.push(:leave(thumb))
      }
    }
  }

  moves
}

test "a resting thumb makes no difference to any stroke, whenever it lands" (steps: List<Step>) {
  var with_thumb = Hand(), without = Hand()
  for move in moves_for(steps) {
    is_thumb =
      move is :point(pointer, _) | :touch(pointer, _) | :leave(pointer) and pointer == thumb
    expect with_thumb.follow(move) == if is_thumb { none } else { without.follow(move) }
  }
}
