// The baton as it's drawn, with the trail of its tip and a ring where each beat landed.
import ../musicians
import ../playback
import ../podium
import ../repertoire
import ../rules/point { Point, at }
import ../screen
import ./seating { Room }

// In a replay the baton beats by itself, wherever the pointer is.
live trace = if screen.is_listening { playback.trace } else { podium.trace }

// These change at different times, so each is drawn again only when it has.
pub live tip = @trace.tip
live trail = @trace.trail
live rings = @trace.rings

pub view Wand(room: Room) {
  <svg class="layer wand" viewBox="0 0 {room.width} {room.height}" aria-hidden="true">
    if musicians.beats_given == 0 and not screen.is_listening { <Demonstration room={room}/> }
    for ring in @rings {
      <circle class="ring" cx={ring.center.x} cy={ring.center.y} r={24 + ring.loudness * 3 / 4}/>
    }
    <path class="trail" d={ribbon(@trail)}/>
    if @tip is some(tip) { <Stick room={room} tip={tip}/> }
  </svg>
}

// Until the first stroke, a ghost of the baton's tip shows how it's done, at the written tempo.
view Demonstration(room: Room) {
  <g
    class="demonstration"
    transform="translate({room.width / 2.0} {room.height * 0.74}) scale({room.height / 800.0})"
  >
    <path d="M 0 -190 V 0 M -12 -14 L 0 0 L 12 -14 M -30 12 H 30"/>
    <circle r="10" style.animation-duration="{repertoire.piece.beat_length / 2}ms"/>
  </g>
}

// The baton points from the conductor's shoulder, which is somewhere below the window.
view Stick(room: Room, tip: Point) {
  arm = at(room.width * 0.72, room.height * 1.35) - tip
  angle = arm.y.atan2(arm.x).to_degrees().round_to(1)

  <g transform="translate({tip.svg()}) rotate({angle}) scale({max(room.scale(), 0.7)})">
    <circle class="glow" r="11"/>
    <path class="shaft" d="M 0 -1.2 L 125 -2.6 V 2.6 L 0 1.2 Z"/>
    <path class="cork" d="M 120 -3 Q 150 -11 154 0 Q 150 11 120 3 Z"/>
    <circle class="tip" r="3.5"/>
  </g>
}

// An outline of the trail, which widens toward its newest point.
fn ribbon(trail: [Point]) -> Text {
  var left = List<Text>(), right = List<Text>()
  for i in 1..trail.size {
    step = trail[i] - trail[i - 1]
    side = at(-step.y, step.x) * (4.0 * F64(i) / F64(trail.size) / max(step.x.hypot(step.y), 1.0))
    left.push((trail[i] + side).svg())
    right.push((trail[i] - side).svg())
  }

  if left.is_empty() { "" } else { "M {(left + right.reversed()).join(" L ")} Z" }
}
