// A position on the stage or in a drawing, with y pointing down. Angles are in degrees, clockwise
// from the right.
pub data Point { x: F64 = 0.0, y: F64 = 0.0 }
pub Point is vector

pub fn at(x: F64, y: F64) -> Point { Point { x, y } }

pub fn Point.turned(self, degrees: F64) -> Point {
  (sin, cos) = (degrees.to_radians().sin(), degrees.to_radians().cos())
  at(@x * cos - @y * sin, @x * sin + @y * cos)
}

// As a path or a transform writes it.
pub fn Point.svg(self) -> Text { "{@x.round_to(1)} {@y.round_to(1)}" }

pub fn blend(from: F64, to: F64, share: F64) -> F64 { from + (to - from) * share }
