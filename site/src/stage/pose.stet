// How a part's players are holding themselves. Each figure is from 0 to 1, unless it says
// otherwise.
pub data Pose {
  // The instrument is in the lap at 0, and ready to play at 1.
  raised: F64 = 0.0,
  // Getting ready for the next beat, with a breath, a lifted bow or a raised stick.
  anticipation: F64 = 0.0,
  // How hard they're playing.
  effort: F64 = 0.0,
  // Where the bow is, from -1 to 1. The other players sway with it.
  bow: F64 = 0.0,
  // This jumps to 1 as a note starts, and dies away.
  attack: F64 = 0.0,
}
