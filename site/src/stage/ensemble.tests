import ../rules/lean

const coming: List<Note> = [
  Note { part: :first_violin, tick: 0, pitch: 72 },
  Note { part: :tuba, tick: 0, pitch: none },
  Note { part: :flute, tick: 8, pitch: 84 },
  Note { part: :trumpet, tick: 40, pitch: 72 },
]

fn settled(mood: Mood) -> Ensemble {
  var ensemble = Ensemble()
  ensemble.move(5.0, mood, 0, coming)
  ensemble
}

test "only those who play on the next beat breathe with the upbeat" {
  ensemble = settled(Mood { upbeat: 1.0 })
  expect Part.all.filter(part => ensemble.pose_of(part).anticipation > 0.0) == [:first_violin]
  expect settled(Mood { upbeat: 0.0 }).pose_of(:first_violin).anticipation == 0.0
}

test "instruments come up shortly before they're needed" {
  ensemble = settled(Mood {})
  expect Part.all.filter(part => ensemble.pose_of(part).raised > 0.0) == [:first_violin, :flute]
}

test "in a silent pause, instruments come up only with the baton" (is_baton_up: Bool) {
  pose = settled(Mood { presence: 0.0, is_baton_up }).pose_of(:first_violin)
  expect pose.raised == if is_baton_up { 1.0 } else { 0.0 }
}

test "the bow changes direction for each note, and a rest ends the effort" {
  var ensemble = Ensemble()
  var bows = List<F64>()
  for pitch in [some(72), some(74), none] {
    ensemble.start(Note { part: :viola, tick: 0, pitch }, Mood {})
    ensemble.move(5.0, Mood { loudness: 1.0 }, 1, [])
    expect ensemble.pose_of(:viola).effort == if pitch is none { 0.0 } else { 1.0 }
    bows.push(ensemble.pose_of(:viola).bow)
  }

  expect bows == [-1.0, 1.0, 1.0]
}

test "notes rise from the tune and from the favorite" {
  var ensemble = Ensemble()
  for part in [Part.flute, Part.horn, Part.viola] {
    note = Note { part, tick: 0, pitch: 72, is_tune: part == :flute }
    ensemble.start(note, Mood { lean: lean.toward(:brass) })
  }

  expect ensemble.rising.map(note => note.part) == [:flute, :horn]
}
