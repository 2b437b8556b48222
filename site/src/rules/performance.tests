const plain = Gesture { loudness: 50, crispness: 50 }

// Four beats of a flute's sixteenth notes, whose pitches count up from 0, at 400 ms a beat.
fn scale() -> Performance {
  notes = List.filled_by(16, tick => Note { part: :flute, tick, pitch: tick })
  Performance(Score(notes.reversed(), 4), 400)
}

// The pitch and the start of each note that's played from `from` until `to`.
fn listen(edit performance: Performance, from: Int, to: Int) -> List<(Int?, Int)> {
  var heard = List<(Int?, Int)>()
  for now in from..to by 10 {
    for cue in performance.play(now) { heard.push((cue.note.pitch, cue.at)) }
  }

  heard
}

test "nothing is played before the first stroke" {
  var performance = scale()
  expect listen(edit performance, 0, 5000).is_empty()
  expect not performance.is_paused(5000)
}

test "a stroke plays one beat at the written tempo, and then the orchestra waits" {
  var performance = scale()
  performance.stroke(1000, plain)
  expect listen(edit performance, 1000, 60_000) == [(0, 1000), (1, 1100), (2, 1200), (3, 1300)]
}

test "a slower beat spreads the notes out" {
  var performance = scale()
  performance.stroke(0, plain)
  _ = listen(edit performance, 0, 700)
  performance.stroke(700, plain)
  expect listen(edit performance, 700, 2000) == [(4, 700), (5, 850), (6, 1000), (7, 1150)]
}

test "an early stroke hurries through the notes that it cuts off" {
  var performance = scale()
  performance.stroke(0, plain)
  expect listen(edit performance, 0, 150) == [(0, 0), (1, 100)]
  performance.stroke(150, plain)
  expect listen(edit performance, 150, 160) == [(2, 150), (3, 168), (4, 186)]
}

test "suspense builds from a late stroke to a pause" {
  var performance = scale()
  performance.stroke(0, plain)
  expect [500, 850, 1200].map(now => performance.suspense(now)) == [0.0, 0.5, 1.0]
  expect not performance.is_paused(1199) and performance.is_paused(1200)
}

test "a silence sets in half a second after both the pause and the baton's going down" {
  (down_at, sets_in_at) = each((100, 1700), (3000, 3500))
  for back_at in [sets_in_at - 1, sets_in_at] {
    var performance = scale()
    performance.stroke(0, plain)
    performance.watch(down_at, false)
    for now in [back_at, 9000] { performance.watch(now, true) }
    expect performance.is_hushed == (back_at == sets_in_at)
  }
}

test "every note is played once and in order, however the strokes are timed" (gaps: [u8; 6]) {
  var performance = scale(), now = 0
  var heard = List<(Int?, Int)>()
  for gap in gaps {
    performance.stroke(now, plain)
    heard.append(listen(edit performance, now, now + Int(gap) * 4))
    now += Int(gap) * 4
  }

  heard.append(listen(edit performance, now, now + 2000))
  expect performance.is_over() and performance.beats.size == 4
  expect heard.map(it => it.0) == List.filled_by(16, pitch => some(Int(pitch)))
  for i in 1..16 { expect heard[i].1 > heard[i - 1].1 }
}

test "after a flurry of strokes, the orchestra catches up and is on time again" {
  var performance = scale()
  for at in [0, 0, 0] { performance.stroke(at, plain) }
  expect listen(edit performance, 0, 500) == List.filled_by(12, i => (some(Int(i)), 18 * i))
  performance.stroke(500, plain)
  expect listen(edit performance, 500, 510) == [(12, 500)]
}
