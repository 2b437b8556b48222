// Writes tunes, by fitting figures to a progression of chords.
import random { Rng }
import ../rules/score { ticks_per_beat }
import ./figures { Step, Style, on }
import ./harmony { Chord, Degree, Key }

// Every instrument that takes the tune can reach these, in one octave or another.
pub const lowest_pitch = 60
pub const highest_pitch = 84

// `offset` is in ticks from the start of the bar.
pub data Tone { offset: Int, ticks: Int, pitch: Int }
pub data Bar { chord: Chord, tune: List<Tone> }

const progressions: List<List<Degree>> = [
  [:one, :one, :five, :five, :five, :one, :five, :one],
  [:one, :one, :four, :one, :four, :one, :five, :one],
  [:one, :six, :two, :five, :one, :four, :five, :one],
  [:one, :five, :five, :one, :four, :one, :five, :one],
  [:one, :one, :two, :five, :one, :two, :five, :one],
  [:one, :four, :one, :five, :one, :four, :five, :one],
  [:one, :six, :four, :five, :six, :two, :five, :one],
]

// The pitch that each bar of a phrase aims to start near.
const contours: List<List<Int>> = [
  [67, 72, 69, 74, 67, 79, 74, 72],
  [72, 76, 74, 71, 72, 81, 74, 72],
  [76, 74, 72, 69, 76, 79, 72, 70],
  [65, 72, 69, 76, 72, 80, 76, 72],
]

pub fn pick<T: Copy>(edit rng: Rng, choices: [T]) -> T { choices[rng.below(choices.size)] }

// Eight bars that end on the tonic. A lyrical phrase does without the bustle of a call.
pub fn phrase(edit rng: Rng, style: Style, key: Key, is_lyrical: Bool = false) -> List<Bar> {
  figures = style.figures()
  call = pick(edit rng, if is_lyrical { figures.answers } else { figures.calls })
  answer = pick(edit rng, figures.answers.filter(figure => figure != call))
  run = pick(edit rng, figures.runs)
  long_note: List<Step> = [on(0, style.beats_in_bar * ticks_per_beat)]
  degrees = pick(edit rng, progressions)
  contour = pick(edit rng, contours)

  var bars = List<Bar>(), previous = contour[0]
  for i, figure in [call, answer, call, long_note, call, answer, run] {
    bar = fitted(figure, Chord { key, degree: degrees[i] }, contour[i], previous)
    previous = bar.last_pitch()
    bars.push(bar)
  }

  bars.push(home(key, previous, (style.beats_in_bar - 1) * ticks_per_beat))
  bars
}

pub fn Bar.last_pitch(self) -> Int { @tune[@tune.size - 1].pitch }

// A bar that holds the tonic that's nearest to the note before.
pub fn home(key: Key, previous: Int, ticks: Int) -> Bar {
  chord = Chord { key, degree: :one }
  pitch = chord.member(0, (previous - 6).clamp(lowest_pitch, highest_pitch - 11))
  Bar { chord, tune: [Tone { offset: 0, ticks, pitch }] }
}

// Places the figure so that it stays in range, starts near `aim`, and follows on from `previous`
// with neither a wide leap nor the same note again.
pub fn fitted(figure: [Step], chord: Chord, aim: Int, previous: Int) -> Bar {
  placings =
    List.filled_by(highest_pitch - lowest_pitch, i => placed(figure, chord, lowest_pitch + i))
  in_range = placings.filter(tune => tune.all(tone => lowest_pitch <= tone.pitch <= highest_pitch))
  tune = in_range.min_by(placing => awkwardness(placing[0].pitch, aim, previous))
    else panic("every figure fits in two octaves")
  Bar { chord, tune }
}

fn awkwardness(start: Int, aim: Int, previous: Int) -> Int {
  leap = (start - previous).abs()
  (start - aim).abs() + if leap == 0 { 4 } else { leap * leap / 6 }
}

fn placed(figure: [Step], chord: Chord, floor: Int) -> List<Tone> {
  var tune = List<Tone>(), offset = 0
  for step in figure {
    rung = chord.rung(step.rung, floor)
    pitch = match step.offset {
      :on => rung
      :above => chord.step_above(rung)
      :below => rung - 1
    }

    tune.push(Tone { offset, ticks: step.ticks, pitch })
    offset += step.ticks
  }

  tune
}
