// The orchestra on its stage, under the lights.
import ../musicians
import ../rules/lean { middle_of }
import ../rules/orchestra { Section }
import ../rules/point { at, blend }
import ./armchair { Armchair }
import ./hall { front_edge }
import ./player { Player }
import ./rising_notes { RisingNotes }
import ./seating { Room, Seat }
import ./wand

pub view Stage(room: Room) {
  <svg class="layer" viewBox="0 0 {room.width} {room.height}" role="img" aria-label="The orchestra">
    <linearGradient id="beam" x2="0" y2="1">
      <stop offset="0" stop-color="#fff6dd" stop-opacity="0.3"/>
      <stop offset="1" stop-color="#ffe9b8" stop-opacity="0.1"/>
    </linearGradient>
    for section in Section.all { <Players room={room} section={section}/> }
    for section in Section.all { <Spotlight room={room} section={section}/> }
    <RisingNotes room={room}/>
    <Armchair room={room}/>
  </svg>
}

view Players(room: Room, section: Section) {
  live seats = room.seats(section)
  live attention = musicians.mood.lean.attention(section).round_to(2)

  for seat in @seats {
    <Seated room={room} seat={seat} prominence={@attention}/>
  }
  <Nameplate room={room} section={section} is_lit={@attention > 0.5}/>
}

view Seated(room: Room, seat: Seat, prominence: F64) {
  live pose = musicians.ensemble.pose_of(seat.part)
  live gaze = seat.gaze_toward(wand.tip else at(room.width / 2.0, room.height))

  <Player seat={seat} pose={@pose} gaze={@gaze} prominence={prominence}/>
}

// The rest of the hall dims as the light comes up.
view Spotlight(room: Room, section: Section) {
  live brightness = musicians.mood.lean.attention(section).round_to(2)

  if @brightness > 0.0 {
    beam = beam_on(room, section)
    <path fill="url(#beam)" opacity={@brightness} d={beam}/>
    <path
      class="shade"
      opacity={@brightness}
      d="M 0 0 H {room.width} V {room.height} H 0 Z {beam}"
    />
  }
}

fn beam_on(room: Room, section: Section) -> Text {
  last_row = if section == :percussion { room.row_count() / 2 } else { room.row_count() - 1 }
  foot = room.row_point(F64(last_row), middle_of(section)) + at(0.0, 50.0 * room.scale())
  lamp = at(blend(foot.x, room.width / 2.0, 0.08), -0.9 * room.height)
  reach = at(room.width * 0.125, 0.0)
  "M {lamp.svg()} L {(foot - reach).svg()} A {reach.x} {reach.x * 0.2} 0 0 0 {(foot + reach).svg()} Z"
}

// The percussion's name is in the aisle, under its players. The others' are at the stage's edge.
view Nameplate(room: Room, section: Section, is_lit: Bool) {
  // The demonstration stroke has the aisle at first.
  if section == :percussion and musicians.beats_given == 0 and not is_lit { return }

  row = if section == :percussion {
    F64(room.row_count()) / 2.0 + 0.3
  } else {
    front_edge(room) - 0.1
  }

  place = room.row_point(row, middle_of(section))

  <text class="nameplate" class.lit={is_lit} x={place.x} y={place.y}>{section.label}</text>
}
