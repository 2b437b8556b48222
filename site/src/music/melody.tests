import random
import ./harmony { Mode }

test "a phrase stays in range, leaps no more than an octave, and ends on the tonic" (
  seed: u16,
  style: Style,
  tonic: u8,
  mode: Mode,
) {
  var rng = random.new(seed)
  bars = phrase(edit rng, style, Key { tonic: tonic % 12, mode })
  pitches = bars.flat_map(bar => bar.tune.map(tone => tone.pitch))
  expect bars.size == 8 and pitches.all(pitch => 60 <= pitch <= 84)
  for i in 1..pitches.size { expect (pitches[i] - pitches[i - 1]).abs() <= 12 }
  expect bars[7].last_pitch() % 12 == Int(tonic % 12)
}

test "a figure follows its chord" {
  chord = Chord { key: Key { tonic: 0, mode: :major }, degree: :five }
  bar = fitted([on(0, 4), on(1, 6), on(2, 2)], chord, 67, 65)
  expect bar.tune.map(tone => (tone.offset, tone.pitch)) == [(0, 67), (4, 71), (10, 74)]
}
