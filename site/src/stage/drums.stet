// The percussion. The higher the sticks, the sooner the blow.
import ./grip { Arm, Grip, Hands, grip }
import ./pose { Pose }

// One stick's grip, for the hand on `side`. The hands take turns, as the bow goes to and fro.
fn stick(pose: Pose, side: F64) -> Grip {
  turn = (0.5 + pose.bow * side).clamp(0.0, 1.0)
  height = (0.08 * pose.raised + 0.92 * pose.anticipation) * (1.0 - pose.attack * turn)
  grip(26.0 * side, -30.0, 90.0 + 30.0 * side)
    .toward(grip(31.0 * side, -62.0, 90.0 + 170.0 * side), height)
}

view Drummer(pose: Pose, head_size: F64, children: view()) {
  (left, right) = (stick(pose, -1.0), stick(pose, 1.0))

  <Arm side={-1.0} hand={left.anchor}/>
  <Arm side={1.0} hand={right.anchor}/>
  <g class="instrument">children()</g>
  for i, held in [left, right] key i {
    <g class="mallet" transform={held.transform()}>
      <path class="hair" d="M -3 0 H 24"/>
      <circle class="drumhead" cx="24" r={head_size}/>
    </g>
  }
  <Hands left={left.anchor} right={right.anchor}/>
}

pub view Timpani(pose: Pose) {
  <Drummer pose={pose} head_size={3.8}>
    for x in [-27, 27] {
      <g transform="translate({x} -6)">
        <path class="spike" d="M -16 22 l -5 22 M 16 22 l 5 22 M 0 30 v 16"/>
        <path class="copper" d="M -26 0 C -26 44 26 44 26 0 Z"/>
        <ellipse class="drumhead" rx="26" ry="7"/>
      </g>
    }
  </Drummer>
}

pub view Snare(pose: Pose) {
  <Drummer pose={pose} head_size={1.4}>
    <path class="spike" d="M 0 10 V 26 l -13 14 M 0 26 l 13 14"/>
    <path class="shell" d="M -20 -8 V 8 Q 0 18 20 8 V -8 Z"/>
    <path class="crook" d="M -20 -6 l 7 17 l 6 -14 l 7 16 l 7 -16 l 6 14 l 7 -17"/>
    <ellipse class="drumhead" cy="-8" rx="20" ry="5.5"/>
  </Drummer>
}

// The cymbals are flung wide before a crash, and meet on it.
pub view Cymbals(pose: Pose) {
  spread = (14.0 + 8.0 * pose.raised + 24.0 * pose.anticipation) * (1.0 - 0.75 * pose.attack)
  height = -14.0 - 26.0 * pose.raised - 18.0 * pose.anticipation
  (left, right) = (grip(-spread, height, -spread / 2.0), grip(spread, height, 180.0 + spread / 2.0))

  <Arm side={-1.0} hand={left.anchor}/>
  <Arm side={1.0} hand={right.anchor}/>
  <Hands left={left.anchor} right={right.anchor}/>
  for i, held in [left, right] key i {
    <g class="instrument" transform={held.transform()}>
      <ellipse class="gold" cx="5" rx="5.5" ry="20"/>
      <ellipse class="bell" cx="3" rx="2.5" ry="5"/>
    </g>
  }
}
