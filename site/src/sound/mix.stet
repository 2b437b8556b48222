// A short stretch of stereo sound, to which the instruments add themselves.
import math { pi }
import ../rules/lean { middle_of }
import ../rules/mood { Mood }
import ../rules/orchestra { Section }

pub data Mix { sample_rate: F64, left: List<F64> = [], right: List<F64> = [] }

pub fn Mix.seconds(self) -> F64 { F64(@left.size) / @sample_rate }

pub fn Mix.clear(edit self, size: Size) {
  if @left.size != size {
    (@left, @right) = (List.filled(size, 0.0), List.filled(size, 0.0))
  }

  @left.fill(0.0)
  @right.fill(0.0)
}

// The gains for the left and the right ear, of a sound that's `across` the stage, from 0 to 1.
pub fn panned(across: F64) -> (F64, F64) {
  angle = pi / 2.0 * (0.15 + 0.7 * across)
  (angle.cos(), angle.sin())
}

pub fn panned_to(section: Section) -> (F64, F64) { panned(middle_of(section)) }

// The conductor has a range of 18 decibels, before any lean.
pub fn gain_for(section: Section, mood: Mood) -> F64 {
  (3.0 * (mood.loudness - 1.0)).exp2() * mood.lean.gain(section) * mood.presence
}
