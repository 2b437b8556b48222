import ./noise { Noise }

const echo_seconds = 1.9

// What the hall makes of a single click: noise that dies away, its high notes first.
pub fn hall_echo(sample_rate: F64, seed: u32) -> List<F32> {
  var noise = Noise(seed), muffled = 0.0
  var samples = List<F32>()
  for i in 0..(echo_seconds * sample_rate).to_int_clamped() {
    time = F64(i) / sample_rate
    muffled += (noise.next() - muffled) * (0.08 + 0.5 * (-time / 0.4).exp())

    // The first reflections take a moment to come back from the walls.
    arrival = ((time - 0.015) / 0.02).clamp(0.0, 1.0)
    samples.push(F32(muffled * arrival * (-time / 0.33).exp()))
  }

  samples
}
