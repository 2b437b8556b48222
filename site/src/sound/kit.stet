// The sounds that are struck, which are worked out once and then played back like recordings.
import math { tau }
import ./mix { Mix }
import ./noise { Noise }

pub table Strike | seconds: F64 {
  timpani        | 1.8
  snare          | 0.3
  cymbals        | 3.0
  clap           | 0.06
}

// The timpani's recording is of this note, and is sped up or slowed down for the others.
pub const timpani_frequency = 110.0

// A recording that's being played. `gains` are for the left and the right ear.
pub data Hit { strike: Strike, speed: F64, gains: (F64, F64), position: F64 = 0.0 }

pub type Kit { recordings: List<List<F64>>, hits: List<Hit> = [] }

pub fn Kit.new(sample_rate: F64) -> Kit {
  Kit { recordings: Strike.all.map(strike => strike.record(sample_rate)) }
}

pub fn Kit.strike(edit self, hit: Hit) { @hits.push(hit) }

pub fn Kit.add_to(edit self, edit mix: Mix) {
  for edit hit in @hits { hit.add_to(edit mix, @recordings[Int(hit.strike)]) }
  @hits.retain(hit => hit.position < F64(@recordings[Int(hit.strike)].size - 1))
}

fn Hit.add_to(edit self, edit mix: Mix, recording: [F64]) {
  for i in 0..mix.left.size {
    index = @position.to_int_clamped()
    if index + 1 >= recording.size { return }
    sample = recording[index] + (recording[index + 1] - recording[index]) * (@position - F64(index))
    mix.left[i] += sample * @gains.0
    mix.right[i] += sample * @gains.1
    @position += @speed
  }
}

// The noise is split into three bands, from which each sound takes what it needs.
data Bands { low: F64, middle: F64, high: F64 }

fn Strike.record(self, sample_rate: F64) -> List<F64> {
  var noise = Noise(7), below_700 = 0.0, below_3000 = 0.0
  var samples = List<F64>()
  for i in 0..(@seconds * sample_rate).to_int_clamped() {
    white = noise.next()
    below_700 += (white - below_700) * (1.0 - (-tau * 700.0 / sample_rate).exp())
    below_3000 += (white - below_3000) * (1.0 - (-tau * 3000.0 / sample_rate).exp())
    bands = Bands { low: below_700, middle: below_3000 - below_700, high: white - below_3000 }

    // It fades to nothing at both ends, so that it doesn't click.
    time = F64(i) / sample_rate
    samples.push(@sound_at(time, bands) * min(1.0, time / 0.001) * (1.0 - time / @seconds))
  }

  samples
}

fn Strike.sound_at(self, time: F64, noise: Bands) -> F64 {
  match self {
    :timpani => {
      // These are the modes of a kettledrum's skin, which aren't whole multiples as a string's are.
      skin = [(1.0, 1.5, 0.6), (1.5, 0.8, 0.45), (1.98, 0.55, 0.35), (2.44, 0.3, 0.2)].sum(
        ((ratio, strength, life)) => strength * ring(time, ratio * timpani_frequency, life)
      )
      skin + 5.0 * noise.low * fade(time, 0.025)
    }
    :snare =>
      0.5 * ring(time, 195.0, 0.03) + (1.8 * noise.middle + 0.7 * noise.high) * fade(time, 0.06)
    :cymbals => {
      shimmer = 1.0 + 0.4 * (tau * 437.0 * time).sin() * (tau * 613.0 * time).sin()
      1.3 * noise.high * shimmer * fade(time, 0.7) + 2.0 * noise.middle * fade(time, 0.15)
    }
    :clap => (2.5 * noise.middle + 2.0 * noise.low) * fade(time, 0.011)
  }
}

fn fade(time: F64, life: F64) -> F64 { (-time / life).exp() }

fn ring(time: F64, frequency: F64, life: F64) -> F64 {
  (tau * frequency * time).sin() * fade(time, life)
}
