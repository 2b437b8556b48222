// One musician, drawn with their hips at the origin.
import ../rules/orchestra { Part }
import ../rules/point { Point, at }
import ./drums
import ./pose { Pose }
import ./seating { Seat }
import ./strings
import ./winds

const skins: List<Literal> = [
  "#f3c9a5", "#c68a5e", "#e8b088", "#8d5a3b", "#f6d7bd", "#a9714b", "#6f452e",
]

const hair_colors: List<Literal> = ["#2b1b16", "#d8d2c8", "#8a4520", "#17131a", "#d9a441"]

const haircuts: List<Text> = [
  "M -14 -1 C -18 -21 16 -22 14 -1 Q 11 -9 4 -10 Q -6 -5 -11 -7 Z",
  "M -15 9 C -22 -23 22 -23 15 9 L 12 8 Q 13 -6 2 -10 Q -13 -6 -12 8 Z",
  "M -13 3 Q -20 -4 -11 -10 Q -12 -3 -13 3 M 13 3 Q 20 -4 11 -10 Q 12 -3 13 3",
  "M -14 0 C -17 -19 17 -19 14 0 Q 8 -8 0 -10 Q -8 -8 -14 0 M -6 -18 a 6 6 0 1 0 0 -0.1",
  "M -13 2 a 6 6 0 0 1 -2 -11 a 7 7 0 0 1 9 -8 a 8 8 0 0 1 12 0 a 7 7 0 0 1 9 8 a 6 6 0 0 1 -2 11 Q 12 -9 0 -8 Q -12 -9 -13 2",
  "M -15 18 C -24 -24 24 -24 15 18 L 10 14 Q 15 0 9 -7 Q -2 -4 -10 -8 Q -15 0 -10 14 Z",
]

// At a `prominence` of 1, they've come forward in their chair.
pub view Player(seat: Seat, pose: Pose, gaze: Point, prominence: F64) {
  position = seat.position + at(0.0, 7.0 * seat.scale * prominence)
  scale = (seat.scale * (1.0 + 0.13 * prominence)).round_to(3)

  // No two neighbors sway by quite the same amount.
  sway = (pose.bow * pose.effort * (2.0 + F64(seat.number % 3))).round_to(1)
  breath = (1.0 + 0.09 * pose.anticipation).round_to(3)

  <g
    class="player {seat.part.name}"
    transform="translate({position.svg()}) scale({scale})"
    style.color={skins[seat.number * 3 % skins.size]}
  >
    <Legs/>
    <g class="body" transform="rotate({sway}) scale({breath})">
      <Torso tie={seat.part.section.color}/>
      <Head seat={seat} pose={pose} gaze={gaze}/>
      <Instrument part={seat.part} pose={pose}/>
    </g>
  </g>
}

view Legs() {
  <ellipse class="shadow" cy="38" rx="31" ry="7"/>
  <path class="chair-legs" d="M -19 4 V 36 M 19 4 V 36"/>
  <path class="chair" d="M -21 8 V -30 Q 0 -44 21 -30 V 8 Z"/>
  <path class="trousers" d="M -8 0 L -13 10 L -11 33 M 8 0 L 13 10 L 11 33"/>
  <path class="shoes" d="M -10 37 h -6 M 10 37 h 6"/>
}

view Torso(tie: Literal) {
  <path class="jacket" d="M -15 3 L -18 -42 Q -17 -51 0 -53 Q 17 -51 18 -42 L 15 3 Z"/>
  <path class="shirt" d="M -7 -52 H 7 L 0 -22 Z"/>
  <path fill={tie} d="M -6.5 -52 L 6.5 -45 V -52 L -6.5 -45 Z"/>
}

view Head(seat: Seat, pose: Pose, gaze: Point) {
  blows = seat.part.section is :woodwinds | :brass
  brows = (-4.5 - 2.5 * pose.anticipation).round_to(1)

  <g class="head">
    <g transform="translate(0 -68)">
      <circle fill="currentColor" r="14"/>
      <path
        fill={hair_colors[seat.number * 2 % hair_colors.size]}
        d={haircuts[(seat.number + seat.number / 6) % haircuts.size]}
      />
      <g transform="translate({gaze.svg()})">
        <path class="eyes" d="M -5 -1 v 0.8 M 5 -1 v 0.8"/>
        <path class="line" d="M -7.5 {brows} q 2.2 -1.4 4.4 0 M 7.5 {brows} q -2.2 -1.4 -4.4 0"/>
      </g>
      <path
        class="cheeks"
        d="M -9 5 h 0.1 M 9 5 h 0.1"
        stroke-width={(5.0 + if blows { 8.0 * pose.effort } else { 0.0 }).round()}
      />
      if blows and pose.anticipation > 0.3 {
        <ellipse class="open-mouth" cy="7" rx="3" ry="3.4"/>
      } else {
        <path class="line" d="M -3 7 q 3 2.4 6 0"/>
      }
    </g>
  </g>
}

view Instrument(part: Part, pose: Pose) {
  match part {
    :first_violin | :second_violin => <strings.Violin pose={pose} size={1.0}/>
    :viola => <strings.Violin pose={pose} size={1.12}/>
    :cello => <strings.Cello pose={pose} size={1.95}/>
    :double_bass => <strings.Cello pose={pose} size={2.5}/>
    :flute => <winds.Flute pose={pose}/>
    :clarinet => <winds.Clarinet pose={pose}/>
    :bassoon => <winds.Bassoon pose={pose}/>
    :trumpet => <winds.Trumpet pose={pose}/>
    :horn => <winds.Horn pose={pose}/>
    :tuba => <winds.Tuba pose={pose}/>
    :timpani => <drums.Timpani pose={pose}/>
    :snare => <drums.Snare pose={pose}/>
    :cymbals => <drums.Cymbals pose={pose}/>
  }
}
