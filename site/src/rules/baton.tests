import math { tau }
import ./expression { crispness_of, crispness_name }
import ./tempo { BeatLength }

// The strokes along a path that has a sample every 10 ms.
fn strokes_along(path: [Int], is_lifted: Bool = true) -> List<Stroke> {
  var baton = Baton(Sample { y: path[0], at: 0 }, is_lifted)
  var strokes = List<Stroke>()
  for i, y in path {
    if baton.follow(Sample { y, at: i * 10 }) is some(stroke) { strokes.push(stroke) }
  }

  strokes
}

fn sizes_along(path: [Int]) -> List<Int> { strokes_along(path).map(stroke => stroke.size) }
fn resting(y: Int) -> List<Int> { List.filled(20, y) }

// Smooth strokes that start and end at the top.
fn waving(size: Int, beat_length: Int, beats: Int) -> List<Int> {
  List.filled_by(beats * beat_length / 10 + 1, i => {
    depth = (1.0 - (tau * F64(i * 10) / F64(beat_length)).cos()) / 2.0
    (depth * F64(size)).round().to_int_clamped()
  })
}

test "a stroke is found as the baton turns at its bottom, and no sooner" {
  expect sizes_along([0, 40, 80, 120]).is_empty()
  expect sizes_along([0, 40, 80, 120, 118]).is_empty()
  expect sizes_along([0, 40, 80, 120, 116]) == [120]
}

test "a stroke that stops dead counts once, and not again as the baton rises" {
  expect sizes_along([0, 50, 100] + resting(100)) == [100]
  expect sizes_along([0, 50, 100] + resting(100) + [60, 20, 0]) == [100]
}

test "the smallest stroke is 32 pixels" {
  expect sizes_along([0, 31, 0]).is_empty()
  expect sizes_along([0, 32, 0]) == [32]
}

test "smooth waving gives a stroke for each wave" {
  for size in [48, 150, 600] {
    for beat_length in [250, 500, 1200] {
      sizes = sizes_along(waving(size, beat_length, 8))
      expect sizes.size == 8
      expect sizes.all(found => size * 9 / 10 <= found <= size)
    }
  }
}

test "shaking at the bottom of a stroke adds no others" (shakes: List<u8>) {
  path = [0, 100, 200] + shakes.map(shake => 200 - Int(shake) % 32) + [150]
  expect sizes_along(path) == [200]
}

test "a hand that droops slowly makes no stroke" {
  expect sizes_along(List.filled_by(1000, i => i / 5) + [100]).is_empty()
}

test "a stroke that hesitates halfway counts once" {
  expect sizes_along([0, 50, 100] + resting(100) + [150, 200, 150]) == [100]
}

test "a baton that starts unlifted needs an upbeat" {
  expect strokes_along([100, 200, 190], is_lifted: false).is_empty()
  expect strokes_along([100, 80, 200, 190], is_lifted: false).size == 1
}

test "a flick lands faster than a smooth stroke of the same size" {
  expect strokes_along([0, 20, 60, 200, 100]) == [Stroke { size: 200, bottom: 200, landing: 8 }]
  expect 130 <= strokes_along(waving(200, 600, 1))[0].landing <= 150
}

// The same path from a hand that shakes 2 pixels each way, `hertz` times a second.
fn trembling(path: [Int], hertz: Int) -> List<Int> {
  List.filled_by(path.size, i => {
    path[i] + (2.0 * (tau * F64(hertz * i) / 100.0).sin()).round().to_int_clamped()
  })
}

test "small, slow waves give a stroke each, near the bottom, even from a trembling hand" {
  for size in [36, 40, 60, 100] {
    for beat_length in [1000, 1500, 2000] {
      for hertz in 0..=12 {
        sizes = sizes_along(trembling(waving(size, beat_length, 8), hertz))
        expect sizes.size == 8
        expect sizes.all(found => size - 10 <= found <= size + 4)
      }
    }
  }
}

test "the slowest small waves give a stroke each, however the tremor falls" (shakes: [u8; 13]) {
  waves = waving(40, 2000, 8)
  path = List.filled_by(waves.size, i => waves[i] + Int(shakes[i % shakes.size]) % 5 - 2)
  expect sizes_along(path).size == 8
}

test "a stroke has a second to get under way, and then all the time that it needs" {
  expect sizes_along([0] + List.filled(99, 16) + [32, 0]) == [32]
  expect sizes_along([0] + List.filled(100, 16) + [32, 0]).is_empty()
  expect sizes_along(List.filled_by(501, i => i) + [0]) == [500]
}

test "a trembling hand that droops makes no stroke" {
  expect sizes_along(trembling(List.filled_by(1000, i => i / 5), each(4..=12)) + [100]).is_empty()
}

test "a quick stroke rests after 60 ms, and the slowest after 250" {
  (quick, slowest) = ([0, 50, 100], [0] + List.filled_by(99, i => 17 + i / 7) + [32])
  expect sizes_along(quick + List.filled(6, 100)).is_empty()
  expect sizes_along(quick + List.filled(7, 100)) == [100]
  expect sizes_along(slowest + List.filled(25, 32)).is_empty()
  expect sizes_along(slowest + List.filled(26, 32)) == [32]
}

type StrokeSize = Int where 32 <= it <= 1000
data Settling { depth: Int, samples: Int } where 0 <= depth <= 4 and 1 <= samples <= 8

fn crispness_along(path: [Int], beat_length: BeatLength) -> List<Str> {
  strokes_along(path).map(stroke => crispness_name(crispness_of(stroke.landing, beat_length)))
}

test "a flick of any size is crisp, however the hand settles after it" (
  size: StrokeSize,
  settling: List<Settling>,
) {
  flick = List.filled_by(7, i => size * i / 6)
  after = settling.flat_map(it => List.filled(it.samples, size + it.depth))
  expect crispness_along(flick + after + [0], 480) == ["crisp"]
}

test "a wave of any size is smooth, at any tempo" (size: StrokeSize, beat_length: BeatLength) {
  expect crispness_along(waving(size + 1, beat_length, 3), beat_length) == List.filled(3, "smooth")
}
