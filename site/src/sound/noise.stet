// White noise from a 32-bit generator, which is cheap enough to call for every sample.
pub type Noise { state: u32 }

pub fn Noise.new(seed: u32) -> Noise { Noise { state: seed } }

// From -1 to 1.
pub fn Noise.next(edit self) -> F64 {
  @state = @state *% 1_664_525 +% 1_013_904_223
  F64(@state) / 2_147_483_648.0 - 1.0
}

// From 0 to 1.
pub fn Noise.share(edit self) -> F64 { (@next() + 1.0) / 2.0 }
