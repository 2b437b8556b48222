// What each pitched instrument sounds like. Frequencies are in hertz, and times are in seconds.
import math { tau }
import ../rules/orchestra { Part }

pub const wave_size = 1024
const most_harmonics = 40

// - `slope`: how fast the harmonics weaken
// - `formant`: where the instrument's body resonates, whatever the note
// - `ceiling`: where its harmonics give out
// - `evens`: the strength of the even harmonics, which a clarinet lacks
// - `vibrato`: its depth, as a share of the frequency
// - `chorus`: how strong the other two players are, which is too little to cancel out the first
pub table Timbre | slope: F64 | formant: F64 | ceiling: F64 | evens: F64 | attack: F64
    | vibrato: F64 | chorus: F64 | volume: F64 {
  violin   | 1.15 | 2700.0 | 5500.0 | 1.0  | 0.035 | 0.006  | 0.4  | 1.0
  viola    | 1.15 | 1700.0 | 4200.0 | 1.0  | 0.04  | 0.005  | 0.4  | 0.8
  cello    | 1.05 | 600.0  | 3600.0 | 1.0  | 0.04  | 0.005  | 0.4  | 1.1
  bass     | 1.1  | 220.0  | 1500.0 | 1.0  | 0.025 | 0.002  | 0.2  | 1.7
  flute    | 2.4  | 900.0  | 5000.0 | 1.0  | 0.025 | 0.004  | 0.15 | 0.65
  clarinet | 1.1  | 1500.0 | 3000.0 | 0.12 | 0.02  | 0.0005 | 0.15 | 0.85
  bassoon  | 0.7  | 480.0  | 1700.0 | 0.9  | 0.02  | 0.001  | 0.15 | 0.8
  trumpet  | 0.65 | 1300.0 | 3800.0 | 1.0  | 0.016 | 0.002  | 0.25 | 0.95
  horn     | 1.1  | 450.0  | 1400.0 | 1.0  | 0.025 | 0.001  | 0.3  | 0.95
  tuba     | 0.9  | 240.0  | 750.0  | 1.0  | 0.025 | 0.001  | 0.0  | 1.0
}

pub table timbre_of(part: Part) -> Timbre? {
  :first_violin or :second_violin => :violin
  :viola                          => :viola
  :cello                          => :cello
  :double_bass                    => :bass
  :flute                          => :flute
  :clarinet                       => :clarinet
  :bassoon                        => :bassoon
  :trumpet                        => :trumpet
  :horn                           => :horn
  :tuba                           => :tuba
  :timpani or :snare or :cymbals  => none
}

pub fn frequency_of(pitch: Int) -> F64 { 440.0 * (F64(pitch - 69) / 12.0).exp2() }

// One cycle of each timbre's sound, for each few semitones. They're all made at the start, since
// the audio thread has no time to spare once it's playing.
pub type Waves { waves: List<List<F64>> }

const pitches_per_wave = 4
const waves_per_timbre = 128 / pitches_per_wave

pub fn Waves.new(sample_rate: F64) -> Waves {
  sine = List.filled_by(wave_size, i => (tau * F64(i) / F64(wave_size)).sin())
  var waves = List<List<F64>>()
  for timbre in Timbre.all {
    for i in 0..waves_per_timbre {
      waves.push(timbre.wave(frequency_of((i + 1) * pitches_per_wave), sample_rate, sine))
    }
  }

  Waves { waves }
}

pub fn Waves.get(self, timbre: Timbre, pitch: Int) -> [F64] {
  @waves[Int(timbre) * waves_per_timbre + pitch / pitches_per_wave]
}

// Every wave has the same power. Its first sample is repeated at its end, for interpolation.
fn Timbre.wave(self, frequency: F64, sample_rate: F64, sine: [F64]) -> List<F64> {
  count = (0.45 * sample_rate / frequency).to_int_clamped(1, most_harmonics)
  strengths = List.filled_by(count, i => @strength(i + 1, frequency))
  total = strengths.sum(strength => strength * strength).sqrt()
  var wave = List.filled(wave_size + 1, 0.0)
  for index, strength in strengths {
    harmonic = index + 1

    // Scattering the phases keeps the wave's peak low.
    phase = harmonic * harmonic * 37
    for i in 0..=wave_size {
      wave[i] += strength / total * sine[(i * harmonic + phase) % wave_size]
    }
  }

  wave
}

fn Timbre.strength(self, harmonic: Int, fundamental: F64) -> F64 {
  frequency = fundamental * F64(harmonic)
  resonance = 1.0 + 1.6 * (-3.0 * (frequency / @formant).log2().powi(2)).exp()
  rolloff = 1.0 / (1.0 + (frequency / @ceiling).powi(3))
  F64(harmonic).pow(-@slope) * resonance * rolloff * if harmonic % 2 == 0 { @evens } else { 1.0 }
}
