// Reads loudness from a stroke's size, and crispness from its sharpness.
import ./baton { least_stroke }
import ./performance { Percent }
import ./tempo { BeatLength }

// The loudest stroke covers three fifths of the stage, so it's within reach on any screen.
pub fn loudness_of(size: Int, stage_height: Int) -> Percent {
  loudest = max(stage_height * 3 / 5, 4 * least_stroke)
  ((size - least_stroke) * 100 / (loudest - least_stroke)).clamp(0, 100)
}

// A smooth wave spends a quarter of the beat on the lower half of its way down, and a flick spends
// less than a tenth. It's measured against the beat so that fast music can still be smooth.
pub fn crispness_of(landing: Int, beat_length: BeatLength) -> Percent {
  (smooth, sharp) = (220, 80)
  share = landing * 1000 / beat_length
  ((smooth - share) * 100 / (smooth - sharp)).clamp(0, 100)
}

pub proof fn bigger_is_never_quieter(smaller: u16, bigger: u16, stage_height: u16) {
  require smaller <= bigger
  claim loudness_of(smaller, stage_height) <= loudness_of(bigger, stage_height)
}

pub proof fn sharper_is_never_smoother(sharper: u16, softer: u16, beat_length: BeatLength) {
  require sharper <= softer
  claim crispness_of(sharper, beat_length) >= crispness_of(softer, beat_length)
}

pub table dynamic_mark(loudness: Percent) -> Str {
  0..=11  => "pp"
  12..=27 => "p"
  28..=44 => "mp"
  45..=62 => "mf"
  63..=82 => "f"
  else    => "ff"
}

pub table crispness_name(crispness: Percent) -> Str {
  0..=33  => "smooth"
  34..=66 => "firm"
  else    => "crisp"
}

expect [32, 256, 480, 900].map(size => loudness_of(size, 800)) == [0, 50, 100, 100]
expect loudness_of(80, 0) == 50
expect [150, 75, 40, 0].map(landing => crispness_of(landing, 500)) == [0, 50, 100, 100]
