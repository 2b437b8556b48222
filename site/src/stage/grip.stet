// How an instrument is held. A player's hips are at the origin, and their mouth is 62 units up.
import ../rules/point { Point, at, blend }

pub data Grip { anchor: Point, angle: F64 }

pub fn grip(x: F64, y: F64, angle: F64) -> Grip { Grip { anchor: at(x, y), angle } }

pub fn Grip.toward(self, other: Grip, share: F64) -> Grip {
  Grip {
    anchor: @anchor + (other.anchor - @anchor) * share,
    angle: blend(@angle, other.angle, share),
  }
}

// Where a point of the instrument's own drawing ends up, so that a hand can be put on it.
pub fn Grip.place(self, x: F64, y: F64) -> Point { @anchor + at(x, y).turned(@angle) }

pub fn Grip.transform(self) -> Text { "translate({@anchor.svg()}) rotate({@angle.round_to(1)})" }

// `side` is -1 for the arm on the left of the picture, and 1 for the other.
pub view Arm(side: F64, hand: Point) {
  shoulder = at(15.0 * side, -44.0)
  elbow = (shoulder + hand) / 2.0 + at(12.0 * side, 15.0)

  <path class="sleeve" d="M {shoulder.svg()} Q {elbow.svg()} {hand.svg()}"/>
}

pub view Hands(left: Point, right: Point) {
  <path class="hands" d="M {left.svg()} h 0.1 M {right.svg()} h 0.1"/>
}

// Draws an instrument in front of the arms that hold it, and behind their hands.
pub view Held(grip: Grip, left: Point, right: Point, children: view()) {
  <Arm side={-1.0} hand={left}/>
  <Arm side={1.0} hand={right}/>
  <g class="instrument" transform={grip.transform()}>children()</g>
  <Hands left={left} right={right}/>
}
