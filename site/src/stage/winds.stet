// The woodwinds and the brass. Each is drawn with its mouthpiece at the origin.
import ./grip { Held, grip }
import ./pose { Pose }

// A player lifts the bell while breathing in, and keeps it up for a loud note.
fn tilt(pose: Pose) -> F64 { 0.7 * pose.anticipation + 0.5 * pose.effort }

pub view Flute(pose: Pose) {
  held = grip(22.0, -12.0, 184.0).toward(grip(1.0, -60.0, 164.0 + 14.0 * tilt(pose)), pose.raised)

  <Held grip={held} left={held.place(38.0, -1.0 - pose.attack)} right={held.place(18.0, -2.0)}>
    <rect class="silver" x="-7" y="-2" width="61" height="4" rx="1.5"/>
    <path class="tone-holes" d="M 24 0 H 48"/>
  </Held>
}

pub view Clarinet(pose: Pose) {
  held = grip(-20.0, -26.0, 28.0).toward(grip(0.0, -61.0, 76.0 - 24.0 * tilt(pose)), pose.raised)

  <Held grip={held} left={held.place(34.0, 3.0 + pose.attack)} right={held.place(20.0, -3.0)}>
    <path class="blackwood" d="M 0 -1 L 6 -2.6 H 44 Q 50 -3 55 -7 V 7 Q 50 3 44 2.6 H 6 L 0 1 Z"/>
    <path class="keys" d="M 10 0 H 44"/>
  </Held>
}

pub view Bassoon(pose: Pose) {
  held = grip(19.0, -34.0, -80.0).toward(grip(11.0, -44.0, -58.0 - 8.0 * tilt(pose)), pose.raised)

  <Held grip={held} left={held.place(-28.0, -2.0 - pose.attack)} right={held.place(2.0, 3.0)}>
    <path class="rosewood" d="M -52 -4.5 H 8 V -3 H 52 L 58 -4 V 4 H -52 Z"/>
    <path class="keys" d="M -44 0 H 14"/>
    <path class="crook" d="M 6 -4 Q 16 -12 9 -19 M 57 -4 V 4"/>
  </Held>
}

pub view Trumpet(pose: Pose) {
  held = grip(-2.0, -34.0, 100.0).toward(grip(-1.0, -61.0, 158.0 + 26.0 * tilt(pose)), pose.raised)

  <Held grip={held} left={held.place(24.0, 5.0 - pose.attack)} right={held.place(19.0, -7.0)}>
    <path class="tubing" d="M 0 0 H 38 M 14 0 c -6 0 -6 -8 0 -8 H 32 c 6 0 6 8 0 8"/>
    <path class="valves" d="M 19 -9 V 5 M 23 -9 V 5 M 27 -9 V 5"/>
    <path class="gold" d="M 34 -1.6 Q 48 -2 54 -10 V 10 Q 48 2 34 1.6 Z"/>
  </Held>
}

pub view Horn(pose: Pose) {
  held = grip(4.0, -38.0, -14.0).toward(grip(0.0, -61.0, 16.0 * tilt(pose)), pose.raised)

  <Held grip={held} left={held.place(-22.0, 31.0)} right={held.place(11.0, 20.0 - pose.attack)}>
    <path class="tubing" d="M 0 0 Q 2 8 10 16 M -7 22 h 12 M -7 27 h 12"/>
    <circle class="tubing" cx="-1" cy="25" r="13"/>
    <path class="gold" d="M 0 36 Q -14 34 -19 17 L -29 42 Q -14 37 0 40 Z"/>
    <ellipse class="bell" transform="translate(-24 29.5) rotate(22)" rx="4.5" ry="14"/>
  </Held>
}

pub view Tuba(pose: Pose) {
  held = grip(5.0, -53.0, 8.0).toward(grip(0.0, -61.0, -6.0 * tilt(pose)), pose.raised)

  <Held grip={held} left={held.place(-2.0, 27.0 + pose.attack)} right={held.place(26.0, 38.0)}>
    <path class="wide tubing" d="M 23 10 V 46 C 23 66 -9 66 -9 46 V 30 C -9 16 9 16 9 30 V 48"/>
    <path class="tubing" d="M 0 0 Q 8 4 6 20 M -1 26 V 48 M 3 26 V 48"/>
    <path class="gold" d="M 18 30 Q 19 -8 10 -24 H 48 Q 32 -8 28 30 Z"/>
    <ellipse class="bell" cx="29" cy="-24" rx="19" ry="5"/>
  </Held>
}
