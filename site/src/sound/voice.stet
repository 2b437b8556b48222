// One note on a bowed or blown instrument. Times are in seconds.
import math { tau }
import ../rules/mood { Mood }
import ../rules/score { Note, ticks_per_beat }
import ./mix { Mix, gain_for, panned_to }
import ./timbre { Timbre, frequency_of, wave_size }

// Three players share the note, each a little out of tune and with a vibrato of their own.
const detunings = [0.0, 0.0032, -0.0027]
const vibrato_rates = [5.6, 5.1, 6.2]

pub type Voice {
  pub readonly note: Note,
  pub readonly timbre: Timbre,
  pub readonly pitch: Int,
  crispness: F64,
  length: F64,
  age: F64 = 0.0,
  is_released: Bool = false,
  level: F64 = 0.0,
  phases: [F64; 3] = [0.0; 3],
  filtered: F64 = 0.0,
}

pub fn Voice.new(note: Note, timbre: Timbre, pitch: Int, mood: Mood) -> Voice {
  // The oom-pah is always a little detached, or it would drown the tune.
  is_oom_pah = not note.is_tune and note.ticks <= ticks_per_beat
  crispness = if is_oom_pah { 0.45 + 0.55 * mood.crispness } else { mood.crispness }
  length = mood.beat_length * F64(note.ticks) / F64(ticks_per_beat)
  Voice { note, timbre, pitch, crispness, length }
}

pub fn Voice.release(edit self) { @is_released = true }
pub fn Voice.is_over(self) -> Bool { @is_released and @level < 0.0001 }

// A crisp note starts with a bite and is cut short. When the baton is held, the chord's notes come
// back to their full strength, and the passing ones give way.
fn Voice.shape(self, suspense: F64) -> F64 {
  bite = 1.0 + 0.8 * @crispness * (-@age / 0.07).exp()
  body = if @note.ticks > ticks_per_beat {
    1.0 - 0.35 * @crispness
  } else if @age < @length * (1.1 - 0.75 * @crispness) {
    1.0
  } else {
    max(0.0, 1.0 - 2.5 * @crispness)
  }

  bite * if @note.is_passing { body * (1.0 - suspense) } else { max(body, suspense) }
}

// The long notes of the accompaniment never let up, so they keep furthest back.
fn Voice.weight(self) -> F64 {
  if @note.is_tune { 1.0 } else if @note.ticks <= ticks_per_beat { 0.5 } else { 0.36 }
}

fn Voice.next_level(self, mood: Mood, seconds: F64) -> F64 {
  full = @timbre.volume * @weight() * @shape(mood.suspense) * gain_for(@note.part.section, mood)
  target = if @is_released { 0.0 } else { full }
  response = if target > @level {
    @timbre.attack * (1.5 - 1.25 * @crispness)
  } else {
    0.06 - 0.035 * @crispness
  }

  target + (@level - target) * (-seconds / response).exp()
}

// How far a player moves through the wave for each sample.
fn Voice.step(self, player: Int, sample_rate: F64) -> F64 {
  depth = @timbre.vibrato * min(1.0, @age / 0.3)
  wobble = depth * (tau * vibrato_rates[player] * @age + F64(player + @pitch)).sin()
  frequency_of(@pitch) * (1.0 + detunings[player] + wobble) * F64(wave_size) / sample_rate
}

pub fn Voice.add_to(edit self, edit mix: Mix, wave: [F64], mood: Mood) {
  (from, to) = (@level, @next_level(mood, mix.seconds()))
  steps = [0, 1, 2].map(player => @step(player, mix.sample_rate))
  (left, right) = panned_to(@note.part.section)

  // An instrument gets brighter as it gets louder.
  cutoff = frequency_of(@pitch) * 1.5 + @timbre.ceiling * (0.15 + 1.6 * mood.loudness.powi(2))
  openness = 1.0 - (-tau * cutoff / mix.sample_rate).exp()
  for i in 0..mix.left.size {
    others = @next_sample(1, steps[1], wave) + @next_sample(2, steps[2], wave)
    together = @next_sample(0, steps[0], wave) + others * @timbre.chorus
    @filtered += (together - @filtered) * openness
    sample = @filtered * (from + (to - from) * F64(i) / F64(mix.left.size))
    mix.left[i] += sample * left
    mix.right[i] += sample * right
  }

  @level = to
  @age += mix.seconds()
}

fn Voice.next_sample(edit self, player: Int, step: F64, wave: [F64]) -> F64 {
  phase = @phases[player]
  @phases[player] = if phase + step < F64(wave_size) {
    phase + step
  } else {
    phase + step - F64(wave_size)
  }

  index = phase.to_int_clamped(0, wave_size - 1)
  wave[index] + (wave[index + 1] - wave[index]) * (phase - F64(index))
}
