import math { tau }
import ../music/piece { compose }
import ../rules/lean
import ../rules/orchestra { Part }

const rate = 16_000.0

// The next stretch of one channel, where 0 is the left.
fn listen(edit synth: Synth, seconds: F64, channel: Int = 0) -> List<F64> {
  var samples = List<F64>(), block = List.filled(256, F32(0.0))
  while F64(samples.size) < seconds * rate {
    synth.fill(edit block)
    for i in 0..128 { samples.push(F64(block[2 * i + channel])) }
  }

  samples
}

fn volume(samples: [F64]) -> F64 { (samples.sum(it => it * it) / F64(samples.size)).sqrt() }

fn strength_at(samples: [F64], frequency: F64) -> F64 {
  var (real, imaginary) = (0.0, 0.0)
  for i, sample in samples {
    real += sample * (tau * frequency * F64(i) / rate).cos()
    imaginary += sample * (tau * frequency * F64(i) / rate).sin()
  }

  real.hypot(imaginary) / F64(samples.size)
}

// A synth that has just been given one beat's note.
fn playing(part: Part, pitch: Int, mood: Mood, is_passing: Bool = false) -> Synth {
  var synth = Synth(rate)
  synth.obey(:follow(mood))
  synth.obey(:play(Note { part, tick: 0, pitch, ticks: 4, is_tune: true, is_passing }, 0))
  synth
}

fn volume_of(part: Part, mood: Mood, channel: Int = 0) -> F64 {
  var synth = playing(part, 69, mood)
  volume(listen(edit synth, 0.4, channel: channel))
}

test "every pitched part plays the A below middle C at 220 Hz" {
  var synth = Synth(rate)
  for part in Part.all {
    if part.section == :percussion { continue }
    synth.obey(:play(Note { part, tick: 0, pitch: 57, ticks: 8 }, 0))
    samples = listen(edit synth, 0.25)
    for neighbor in [207.65, 233.08] {
      expect strength_at(samples, 220.0) > 4.0 * strength_at(samples, neighbor)
    }

    synth.obey(:hush)
    _ = listen(edit synth, 0.8)
    expect volume(listen(edit synth, 0.1)) == 0.0
  }
}

test "a big stroke is far louder than a small one" {
  expect volume_of(:horn, Mood { loudness: 1.0 }) > 7.0 * volume_of(:horn, Mood { loudness: 0.0 })
}

test "a lean turns its section up and the others down" {
  leaning = Mood { lean: lean.toward(:brass) }
  expect volume_of(:horn, leaning) > 1.8 * volume_of(:horn, Mood {})
  expect volume_of(:flute, leaning) < 0.55 * volume_of(:flute, Mood {})
}

test "the violins are on the left and the cellos on the right" {
  expect volume_of(:viola, Mood {}) > 2.0 * volume_of(:viola, Mood {}, channel: 1)
  expect volume_of(:cello, Mood {}, channel: 1) > 2.0 * volume_of(:cello, Mood {})
}

test "a crisp note starts harder and stops sooner than a smooth one" {
  var crisp = playing(:flute, 72, Mood { crispness: 1.0 }), smooth = playing(:flute, 72, Mood {})
  expect volume(listen(edit crisp, 0.04)) > 2.0 * volume(listen(edit smooth, 0.04))
  _ = (listen(edit crisp, 0.3), listen(edit smooth, 0.3))
  expect volume(listen(edit crisp, 0.1)) < 0.05 * volume(listen(edit smooth, 0.1))
}

test "a held baton sustains even a crisp note, but not a passing one" {
  held = Mood { crispness: 1.0, suspense: 1.0 }
  var chord_tone = playing(:flute, 72, held), passing = playing(:flute, 74, held, is_passing: true)
  _ = (listen(edit chord_tone, 3.0), listen(edit passing, 3.0))
  expect volume(listen(edit chord_tone, 0.1)) > 0.01 and volume(listen(edit passing, 0.1)) < 0.0001

  chord_tone.obey(:follow(Mood { ..held, presence: 0.0 }))
  _ = listen(edit chord_tone, 0.5)
  expect volume(listen(edit chord_tone, 0.1)) < 0.0001
}

test "a note can't overtake one that was sent before it" {
  var synth = Synth(rate)
  synth.obey(:play(Note { part: :flute, tick: 0, pitch: 69 }, 100))
  synth.obey(:play(Note { part: :flute, tick: 1, pitch: 72, ticks: 8 }, 0))
  expect volume(listen(edit synth, 0.09)) == 0.0
  samples = listen(edit synth, 0.3)
  expect strength_at(samples, 523.25) > 10.0 * strength_at(samples, 440.0)
}

test "the timpani are in tune, and die away unless the baton is held" {
  var struck = playing(:timpani, 48, Mood {}), held = playing(:timpani, 48, Mood { suspense: 1.0 })
  samples = listen(edit struck, 0.5)
  expect strength_at(samples, 130.81) > 4.0 * strength_at(samples, 138.59)
  _ = (listen(edit struck, 2.0), listen(edit held, 2.5))
  expect volume(listen(edit struck, 0.2)) == 0.0 and volume(listen(edit held, 0.2)) > 0.005
}

test "the applause ends by itself" {
  var synth = Synth(rate)
  synth.obey(:applaud)
  expect volume(listen(edit synth, 3.0)) > 0.01
  _ = listen(edit synth, 3.3)
  expect volume(listen(edit synth, 0.2)) == 0.0
}

test "the whole orchestra at its loudest has room to spare" {
  piece = compose(:march, 1)
  var synth = Synth(rate)
  synth.obey(:follow(Mood { loudness: 1.0, crispness: 1.0, lean: lean.toward(:brass) }))
  for note in piece.score.notes {
    if note.beat() == piece.closing_beat() { synth.obey(:play(note, 0)) }
  }

  samples = listen(edit synth, 0.3, channel: 1)
  expect volume(samples) > 0.1 and samples.all(sample => sample.abs() < 0.95)
}

test "a note starts within a block of its wait, which runs from when it's sent" {
  wait = each(0, 18, 100, 700)
  var synth = Synth(rate)
  _ = listen(edit synth, 0.5)
  synth.obey_all([:play(Note { part: :flute, tick: 0, pitch: 69 }, wait)])
  silence = listen(edit synth, 0.8).find_where(sample => sample != 0.0) else panic("it never did")
  expect wait * 16 <= silence <= wait * 16 + 129
}

test "a hush drops the notes before it in its batch, and not those after" {
  var synth = Synth(rate)
  synth.obey_all([
    :play(Note { part: :horn, tick: 0, pitch: 69, ticks: 8 }, 50),
    :hush,
    :play(Note { part: :flute, tick: 0, pitch: 72, ticks: 8 }, 0),
  ])
  samples = listen(edit synth, 0.4)
  expect strength_at(samples, 523.25) > 10.0 * strength_at(samples, 440.0)
}

test "a late synthesizer gets the latest mood, and each part's latest note since the last hush" {
  notes = [Part.tuba, :flute, :horn, :flute].map(part => Note { part, tick: 0, pitch: 60 })
  (soft, loud) = (Order.follow(Mood { loudness: 0.1 }), Order.follow(Mood { loudness: 0.9 }))
  plays = List.filled_by(4, i => Order.play(notes[i], i))
  expect still_in_force([soft, plays[0], loud, :hush, plays[1], plays[2], plays[3]])
    == [loud, :hush, plays[2], plays[3]]
}

test "orders don't pile up for a synthesizer that never comes" (orders: List<Order>) {
  kept = still_in_force(orders + orders)
  expect kept.size == still_in_force(orders).size and kept.size <= Part.all.size + 3
}
