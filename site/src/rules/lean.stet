// Which section the conductor is leaning toward. It follows where the baton has been lately, so a
// wide stroke doesn't sweep through them all. Positions are fractions of the stage.
import ./orchestra { Section }

const settling_time = 400.0

// A lean has to be above this for the percussion to get any of it.
pub const percussion_edge = 0.4

// The middle of the stage favors nobody.
pub data Lean { x: F64 = 0.5, y: F64 = 0.6 }

// Each section has a fifth of the stage's width, and this is the middle of it.
pub fn middle_of(section: Section) -> F64 { 0.1 + 0.2 * F64(Int(section)) }

pub fn toward(section: Section) -> Lean {
  Lean { x: middle_of(section), y: if section == :percussion { 0.2 } else { 0.6 } }
}

pub fn favoring(favorite: Section?) -> Lean {
  favorite.map(section => toward(section)) else Lean {}
}

pub fn Lean.drift_to(edit self, target: Lean, milliseconds: F64) {
  share = 1.0 - (-milliseconds / settling_time).exp()
  @x += (target.x - @x) * share
  @y += (target.y - @y) * share
}

// From 0 to 1. The percussion sits at the back of the middle, so it takes a high baton as well.
pub fn Lean.attention(self, section: Section) -> F64 {
  distance = (@x.clamp(0.1, 0.9) - middle_of(section)).abs()
  across = ((0.14 - distance) / 0.08).clamp(0.0, 1.0)
  if section == :percussion {
    across * ((percussion_edge - @y) / 0.1).clamp(0.0, 1.0)
  } else {
    across
  }
}

pub fn Lean.favorite(self) -> Section? {
  Section.all.first_where(section => @attention(section) > 0.5)
}

// How much louder or softer than usual a section plays. The others make room for the favorite.
pub fn Lean.gain(self, section: Section) -> F64 {
  others = Section.all.sum(other => if other == section { 0.0 } else { @attention(other) })
  1.0 + 0.9 * @attention(section) - 0.5 * others
}

test "leaning toward a section brings it forward and the others back" (section: Section) {
  lean = toward(section)
  expect lean.favorite() == section
  for other in Section.all {
    expect lean.gain(other).is_near(if other == section { 1.9 } else { 0.5 }, 0.001)
  }
}

test "the middle favors nobody, and the edges favor the strings" {
  expect Lean {}.favorite() is none and Section.all.all(section => Lean {}.gain(section) == 1.0)
  expect Lean { x: 0.0 }.favorite() == :violins and Lean { x: 1.0 }.favorite() == :low_strings
}

test "a brief swing isn't a lean" {
  var lean = Lean {}
  lean.drift_to(toward(:violins), 100.0)
  expect lean.favorite() is none
  lean.drift_to(toward(:violins), 900.0)
  expect lean.favorite() == :violins
}
