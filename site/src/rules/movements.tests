// Each rule's conditions are checked as it's called, so these show that real movements meet them.

// A path that has a sample every 16 ms.
fn frames(heights: [Int]) -> List<Sample> {
  List.filled_by(heights.size, i => Sample { y: heights[i], at: i * 16 })
}

fn lowered_at(y: Int) -> Baton { Baton(Sample { y, at: 0 }, false) }

test "a wave that stalls and shakes is a real stroke, whether it turns or stops" {
  wave = [110, 100, 112, 108] + List.filled(40, 120) + [132]
  ending = if each(true, false) { [130, 128] } else { List.filled(16, 132) }
  expect strokes_in_wave(lowered_at(116), frames(wave + ending), 1, 44, 0) == 1
}

test "a baton that moves on every third frame is still on its way down" {
  path = frames([0] + List.filled_by(90, i => 2 + i / 3 * 2))
  expect strokes_on_the_way_down(lowered_at(100), path) == 0
}

test "a pixel on every third frame is a droop" {
  expect strokes_while_drooping(frames(List.filled_by(300, i => i / 3))) == 0
}
