// Each rule's conditions are checked as it's called, so these show that real movements meet them.

// A path that has a sample every 16 ms.
fn frames(heights: [Int]) -> List<Sample> {
  List.filled_by(heights.size, i => Sample { y: heights[i], at: i * 16 })
}

fn lowered_at(y: Int) -> Baton { Baton(Sample { y, at: 0 }, false) }

test "a wave that stalls and shakes is a real stroke, whether it turns or stops" {
  wave = [110, 100, 112, 108] + List.filled(40, 120) + [132]
  ending = if each(true, false) { [130, 128] } else { List.filled(16, 132) }
  expect strokes_in_wave(lowered_at(116), frames(wave + ending), 1, 44, 0) == 1
}

test "a baton that moves on every third frame is still on its way down" {
  path = frames([0] + List.filled_by(90, i => 2 + i / 3 * 2))
  expect strokes_on_the_way_down(lowered_at(100), path) == 0
}

test "a pixel on every third frame is a droop" {
  expect strokes_while_drooping(frames(List.filled_by(300, i => i / 3))) == 0
}

const mouse = Pointer { id: 1, device: :mouse }

fn mouse_at(y: Int, at: Int) -> Move { :point(mouse, Sample { y, at }) }

test "a mouse that curves off the window is still only sinking" {
  var hand = Hand()
  for y in [200, 150] { _ = hand.follow(mouse_at(y, 0)) }
  moves: List<Move> = [
    mouse_at(280, 50),
    :leave(mouse),
    :frame(99),
    mouse_at(550, 200),
    :frame(500),
  ]
  expect strokes_from_sinking_hand(hand, moves) == 1
}

test "a mouse that shakes on and off the window's edge is a tremor" {
  moves: List<Move> = [
    mouse_at(31, 0),
    mouse_at(0, 9),
    :leave(mouse),
    mouse_at(31, 20),
    :frame(500),
  ]
  expect strokes_from_shaking_hand(Hand(), moves, 0) == 0
}
