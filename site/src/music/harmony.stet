// Keys and chords. A pitch is a MIDI number, so twelve of them make an octave and 60 is middle C.
pub type Mode = major | minor

// `tonic` counts semitones up from C.
pub data Key { tonic: Int, mode: Mode }

// The step of the scale that a chord is built on.
pub table Degree | step: Int {
  one            | 0
  two            | 1
  four           | 3
  five           | 4
  six            | 5
}

pub data Chord { key: Key, degree: Degree }

const note_names: List<Text> = ["C", "D♭", "D", "E♭", "E", "F", "F♯", "G", "A♭", "A", "B♭", "B"]

pub fn Key.title(self) -> Text { "{note_names[@tonic.floor_mod(12)]} {@mode.name}" }

// The key that a trio traditionally moves to.
pub fn Key.for_trio(self) -> Key {
  Key { tonic: @tonic + if @mode == :major { 5 } else { 3 }, mode: :major }
}

// In a minor key, the dominant chord raises the seventh step so that it leads home.
fn Chord.scale(self) -> [Int; 7] {
  if @key.mode == :major { return [0, 2, 4, 5, 7, 9, 11] }
  [0, 2, 3, 5, 7, 8, if @degree == :five { 11 } else { 10 }]
}

// Member 0 is the root, 1 the third and 2 the fifth.
fn Chord.is_member(self, pitch: Int, member: Int) -> Bool {
  (pitch - @key.tonic).floor_mod(12) == @scale()[(@degree.step + 2 * member) % 7]
}

pub fn Chord.has(self, pitch: Int) -> Bool { [0, 1, 2].any(member => @is_member(pitch, member)) }

// The lowest pitch from `floor` up that is this member of the chord.
pub fn Chord.member(self, member: Int, floor: Int) -> Int {
  var pitch = floor
  while not @is_member(pitch, member) { pitch += 1 }
  pitch
}

// A chord's tones make a ladder through the octaves. Rung 0 is the lowest from `floor` up, and the
// negative rungs are below it.
pub fn Chord.rung(self, rung: Int, floor: Int) -> Int {
  var pitch = floor
  while not @has(pitch) { pitch += 1 }
  direction = if rung < 0 { -1 } else { 1 }
  for _ in 0..rung.abs() {
    pitch += direction
    while not @has(pitch) { pitch += direction }
  }

  pitch
}

pub fn Chord.step_above(self, pitch: Int) -> Int {
  var above = pitch + 1
  while not @scale().has((above - @key.tonic).floor_mod(12)) { above += 1 }
  above
}

test "the ladder of C major climbs C, E and G" {
  chord = Chord { key: Key { tonic: 0, mode: :major }, degree: :one }
  expect [-2, -1, 0, 1, 2].map(rung => chord.rung(rung, 59)) == [52, 55, 60, 64, 67]
  expect chord.member(2, 56) == 67 and chord.step_above(64) == 65
}

test "the dominant of A minor has a G sharp" {
  chord = Chord { key: Key { tonic: 9, mode: :minor }, degree: :five }
  expect [0, 1, 2].map(rung => chord.rung(rung, 64)) == [64, 68, 71]
  expect chord.key.title() == "A minor" and chord.key.for_trio().title() == "C major"
}
