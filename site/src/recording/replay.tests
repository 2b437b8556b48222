import ../music/piece { strokes_in, written_beat }
import ../rules/orchestra { Section }
import ../rules/score { Score }
import ./recording { last_wait }

const quiet = Gesture { loudness: 20, crispness: 0 }

fn waltz_of(entries: [Entry]) -> Recording {
  Recording {
    style: :waltz,
    opus: 1,
    entries: entries + [Entry { gesture: quiet, wait: last_wait }],
  }
}

fn played_to(recording: Recording, now: Int) -> Performance {
  style = recording.style
  var performance = Performance(Score([], strokes_in(style)), written_beat(style))
  catch_up(recording, edit performance, now)
  performance
}

// The mood at `elapsed` after a quiet first stroke. The next is late after 600 ms.
fn mood_during(wait: u32, hold: Hold, elapsed: Int) -> Mood {
  recording = waltz_of([Entry { gesture: quiet, wait, hold }])
  mood_at(recording, played_to(recording, 1000 + elapsed), 1000 + elapsed)
}

test "the strokes start after a second, and a wait of over 10 seconds plays as 10" {
  recording =
    waltz_of([Entry { gesture: quiet, wait: 500 }, Entry { gesture: quiet, wait: 60_000 }])
  expect [999, 1000, 1499, 1500, 11_499, 11_500, 99_000].map(
    now => played_to(recording, now).beats.size
  ) == [0, 1, 1, 2, 2, 3, 3]
  expect end_of(recording) == 13_500
}

test "a finished performance ends with the bow" {
  recording = waltz_of(List.filled(115, Entry { gesture: quiet, wait: 400 }))
  expect end_of(recording) == 47_000 + 3500 and played_to(recording, 47_000).is_over()
}

// With a first stroke and a last, they fill a waltz.
type Strokes = List<(u16, Gesture)> where it.size <= 114

test "each beat has the readings that it first had" (strokes: Strokes) {
  first = [Entry { gesture: quiet, wait: 700 }]
  recording = waltz_of(first + strokes.map(((wait, gesture)) => Entry { gesture, wait }))
  expect played_to(recording, end_of(recording)).beats.map(beat => (beat.gesture, beat.tempo))
    == recording.beats().map(beat => (beat.gesture, beat.tempo))
}

test "a held chord is held, and a swell rises evenly to its top" {
  expect mood_during(60_000, Hold {}, 9900).presence == 1.0
  expect [0, 600, 2100, 3600, 4599].map(at => mood_during(4600, Hold { swell: 60 }, at).loudness)
    == [0.2, 0.2, 0.5, 0.8, 0.8]
}

test "a silence is silent, though the players get ready in it" {
  hold = Hold { silent_from: 102 }
  expect [1999, 2000, 4999].map(at => mood_during(5000, hold, at).presence) == [1.0, 0.0, 0.0]
  expect not mood_during(5000, hold, 3000).is_baton_up
  expect mood_during(5000, hold, 4650).is_baton_up and mood_during(5000, hold, 4650).upbeat == 1.0
  expect mood_during(5000, hold, 5000).presence == 1.0
}

test "a chord that came back from a slip comes back again" {
  hold = Hold { silent_from: 102, silent_until: 127 }
  expect [1999, 2300, 2500].map(at => mood_during(5000, hold, at).presence) == [1.0, 0.0, 1.0]
}

test "a swell is heard at its top, wherever the silence is" (from: u8, until: u8, extra: u16) {
  hold = Hold { swell: 60, silent_from: min(from, until), silent_until: max(from, until) }

  // A chord can only have swollen if it was held at some point.
  if hold.silent_from == 0 and hold.silent_until == 255 { return }
  wait = 700 + u32(extra)
  var loudest = 0.0

  // The shortest stretch that a hold can describe is 2 ms.
  for elapsed in 0..played_length(wait) by 2 {
    mood = mood_during(wait, hold, elapsed)
    if mood.presence == 1.0 { loudest = max(loudest, mood.loudness) }
  }

  expect loudest == 0.8
}

test "a swell reaches its top even if the chord is back for just one frame" {
  expect mood_during(700, Hold { swell: 60, silent_from: 0, silent_until: 250 }, 686).loudness
    == 0.8
}

test "a chord that's back for its last 3 ms is at the top of its swell" {
  mood = mood_during(700, Hold { swell: 60, silent_from: 0, silent_until: 254 }, 697)
  expect mood.presence == 1.0 and mood.loudness == 0.8
}

test "the favored section is forward from its stroke until the next" (favorite: Section?) {
  recording = waltz_of([Entry { gesture: Gesture { ..quiet, favorite }, wait: 500 }])
  expect [999, 1000, 1499, 1500].map(
    now => mood_at(recording, played_to(recording, now), now).lean.favorite()
  ) == [none, favorite, favorite, none]
}

test "nobody gets ready for a stroke that isn't coming" {
  expect mood_during(500, Hold {}, 250).upbeat == 1.0
  expect [750, 2150].all(at => mood_during(500, Hold {}, at).upbeat == 0.0)
}
