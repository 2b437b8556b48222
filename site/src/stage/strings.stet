// The bowed instruments. Each is drawn along the x axis, from its tail to its scroll.
import ../rules/point { Point, at }
import ./grip { Arm, Grip, Hands, grip }
import ./pose { Pose }

pub view Violin(pose: Pose, size: F64) {
  held = grip(16.0, -2.0, -84.0).toward(grip(5.0, -54.0, -4.0 - 5.0 * pose.effort), pose.raised)
  contact = held.place(12.0 * size, 0.0) + at(12.0, -17.0) * pose.anticipation
  playing = bow_across(contact, -62.0 - 14.0 * pose.anticipation, pose)
  bow = grip(-19.0, -4.0, -100.0).toward(playing, pose.raised)

  <Bowed held={held} size={size} bow={bow} finger={held.place(43.0 * size, 2.0)}/>
}

pub view Cello(pose: Pose, size: F64) {
  held = grip(-3.0, 27.0, -76.0)
  contact = held.place(16.0 * size, 0.0) + at(-4.0, -17.0) * pose.anticipation
  playing = bow_across(contact, 8.0 - 28.0 * pose.anticipation, pose)
  bow = grip(-27.0, 0.0, 80.0).toward(playing, pose.raised)

  <path class="spike" d="M -3 27 l -3 12"/>
  <Bowed held={held} size={size} bow={bow} finger={held.place(76.0 + 5.0 * pose.attack, 2.0)}/>
}

// The bow is held at one end, and slides over the point where it meets the strings.
fn bow_across(contact: Point, angle: F64, pose: Pose) -> Grip {
  Grip { anchor: contact - at(29.0 + 15.0 * pose.bow, 0.0).turned(angle), angle }
}

view Bowed(held: Grip, size: F64, bow: Grip, finger: Point) {
  <Arm side={1.0} hand={finger}/>
  <g class="instrument" transform="{held.transform()} scale({size})">
    <path
      class="wood"
      d="M 0 0 C 0 -12 12 -12 14 -7 Q 17 -4 20 -7 C 23 -10 31 -9 31 0 C 31 9 23 10 20 7 Q 17 4 14 7 C 12 12 0 12 0 0"
    />
    <path class="ebony" d="M 2 -1.6 L 8 -2 V 2 L 2 1.6 Z M 18 -2 L 49 -1.2 V 1.2 L 18 2 Z"/>
    <path class="sound-holes" d="M 9 -5.5 q 4 -1 7 2 M 9 5.5 q 4 1 7 -2"/>
    <circle class="wood" cx="51" r="2.4"/>
  </g>
  <Arm side={-1.0} hand={bow.anchor}/>
  <g class="bow" transform={bow.transform()}>
    <path class="hair" d="M 2 1.8 H 58"/>
    <path class="stick" d="M 0 0 H 58 v 2"/>
  </g>
  <Hands left={bow.anchor} right={finger}/>
}
