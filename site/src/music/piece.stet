// A whole piece. Its style and its opus number are the seed, so they always give the same music.
import random { Rng }
import ../rules/orchestra { Part }
import ../rules/score { Score }
import ../rules/tempo { BeatLength }
import ./arrangement
import ./figures { Style }
import ./form { Passage }
import ./harmony { Key }
import ./melody { pick }

pub const last_opus = 9999
pub type Opus = Int where 1 <= it <= last_opus

pub data Piece {
  style: Style,
  opus: Opus,
  title: Text,
  key: Key,
  beat_length: BeatLength,
  score: Score,
}

const epithets: List<Text> = [
  "Lost", "Blue", "Velvet", "Imperial", "Drowsy", "Gallant", "Midnight", "Merry", "Threadbare",
  "Golden", "Reluctant", "Sunday",
]

const subjects: List<Text> = [
  "Slipper", "Cushion", "Teapot", "Remote", "Footstool", "Biscuit", "Lampshade", "Blanket",
  "Tomcat", "Radiator", "Crossword", "Doily",
]

pub fn compose(style: Style, opus: Opus) -> Piece {
  var rng = random.stream(opus, Int(style))
  title = write_title(edit rng, style)
  key = Key {
    tonic: pick(edit rng, [0, 2, 3, 5, 7, 9, 10]),
    mode: if rng.below(4) == 0 { :minor } else { :major },
  }

  bars = form.write_bars(edit rng, style, key)
  notes = Part.all.flat_map(part => arrangement.notes_for(part, bars, style))
  score = Score(notes, strokes_in(style))
  Piece { style, opus, title, key, beat_length: written_beat(style), score }
}

const whole_bars = Passage.all.sum(passage => passage.bars) - 1

// The closing chord has one beat, and then there's a silent one that cuts it off.
pub fn strokes_in(style: Style) -> Size { whole_bars * style.beats_in_bar + 2 }

pub fn written_beat(style: Style) -> BeatLength {
  if style == :waltz { 480 } else { 560 }
}

fn write_title(edit rng: Rng, style: Style) -> Text {
  name = "{pick(edit rng, epithets)} {pick(edit rng, subjects)}"
  if rng.below(2) == 0 { "The {name} {style.label}" } else { "{style.label} of the {name}" }
}

pub fn Piece.subtitle(self) -> Text { "Op. {@opus}, in {@key.title()}" }

// Beats and bars both count from 0 here.
pub fn Piece.first_beat_of(self, passage: Passage) -> Int {
  passage.first_bar() * @style.beats_in_bar
}

pub fn Piece.passage_at(self, beat: Int) -> Passage { form.passage_at(beat / @style.beats_in_bar) }

pub fn Piece.beats_in(self, passage: Passage) -> Int {
  min(passage.bars * @style.beats_in_bar, @score.beat_count - @first_beat_of(passage))
}

pub fn Piece.closing_beat(self) -> Int { @score.beat_count - 2 }

// Whether the score invites a pause on this beat. The conductor may take one anywhere.
pub fn Piece.has_fermata(self, beat: Int) -> Bool {
  beat == @first_beat_of(:finale) - 1 or beat == @closing_beat()
}
