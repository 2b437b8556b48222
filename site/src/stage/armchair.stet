// What the conductor can see of home: their own feet, which keep time, and the cat.
import ../musicians
import ../screen
import ./seating { Room }

const loud_enough_to_wake = 0.8

pub view Armchair(room: Room) {
  // On a narrow screen, the music stand needs all the room.
  if room.width < 900.0 { return }

  scale = min(room.scale(), room.width / 1400.0)

  <g class="armchair">
    <g transform="translate({room.width * 0.14} {room.height}) scale({scale})"><Feet/></g>
    <g transform="translate({room.width * 0.86} {room.height}) scale({scale})"><Cat/></g>
  </g>
}

view Cushion() {
  <rect class="velvet" x="-118" y="-38" width="236" height="80" rx="34"/>
  <path class="piping" d="M -112 -8 Q -108 -27 -80 -28 H 80 Q 108 -27 112 -8"/>
}

// The feet take turns to tap.
view Feet() {
  <Cushion/>
  for side in [-1, 1] {
    is_tapping = screen.is_playing and musicians.beats_given % 2 == max(side, 0)
    <g transform="translate({side * 34} 6) scale({side} 1)">
      <g class="foot" class.tapping={is_tapping}>
        <path class="slipper" d="M -21 -20 C -32 -70 -20 -98 0 -98 C 22 -98 30 -66 21 -20 Z"/>
        <path class="tartan" d="M -9 -95 V -48 M 9 -95 V -48 M -22 -79 H 22 M -25 -62 H 24"/>
        <path class="sock" d="M -17 -16 V -40 Q 0 -56 17 -40 V -16 Z"/>
        <path class="fleece" d="M -21 -38 Q 0 -58 21 -38"/>
      </g>
      <path class="pajamas" d="M -23 -24 Q 0 -36 23 -24 L 34 0 H -28 Z"/>
      <path class="stripes" d="M -12 -27 L -14 0 M 0 -29 L 3 0 M 12 -27 L 19 0"/>
    </g>
  }
}

view Cat() {
  live is_awake = musicians.mood.loudness * musicians.mood.presence > loud_enough_to_wake

  <Cushion/>
  <g class="cat" class.awake={@is_awake}>
    <path class="fur" d="M -48 -22 C -52 -84 66 -92 70 -36 Q 70 -22 54 -22 Z"/>
    <path class="tabby" d="M 6 -70 q 5 9 2 19 M 24 -71 q 5 9 2 19 M 42 -65 q 4 8 1 16"/>
    <path class="tail" d="M 62 -30 Q 50 -12 -4 -21"/>
    <g class="cat-head">
      <path
        class="fur"
        d="M -68 -52 L -69 -76 L -51 -63 H -37 L -19 -76 L -20 -52 C -8 -14 -80 -14 -68 -52"
      />
      if @is_awake {
        <path class="wide-eyes" d="M -55 -45 h 0.1 M -33 -45 h 0.1"/>
        <path class="features" d="M -55 -48 v 6 M -33 -48 v 6"/>
      } else {
        <path class="features" d="M -60 -44 q 5 4 10 0 M -38 -44 q 5 4 10 0"/>
      }
      <path class="features" d="M -49 -33 q 5 2 5 -4 q 0 6 5 4"/>
    </g>
  </g>
}
