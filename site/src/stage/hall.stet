// The concert hall behind the players. None of it moves, so it's a drawing of its own.
import ./seating { Room }

const pipes_on_each_side = 11

pub view Hall(room: Room) {
  <svg class="layer" viewBox="0 0 {room.width} {room.height}" aria-hidden="true">
    <defs>
      <radialGradient id="wall" cx="0.5" cy="0.3" r="0.7">
        <stop offset="0" stop-color="#6b3038"/>
        <stop offset="0.55" stop-color="#351826"/>
        <stop offset="1" stop-color="#190c17"/>
      </radialGradient>
      <linearGradient id="pipe">
        <stop offset="0" stop-color="#5c3a22"/>
        <stop offset="0.4" stop-color="#c79a52"/>
        <stop offset="1" stop-color="#4a2c1c"/>
      </linearGradient>
      <radialGradient id="boards" cx="0.5" cy="0.05" r="0.75">
        <stop offset="0" stop-color="#c98d52"/>
        <stop offset="0.55" stop-color="#96592f"/>
        <stop offset="1" stop-color="#4a2619"/>
      </radialGradient>
      <linearGradient id="velvet">
        <stop offset="0" stop-color="#4d0d1b"/>
        <stop offset="0.5" stop-color="#9c2032"/>
        <stop offset="1" stop-color="#3d0915"/>
      </linearGradient>
    </defs>
    <rect width={room.width} height={room.height} fill="url(#wall)"/>
    <Organ room={room}/>
    <Curtain room={room}/>
    <g transform="translate({room.width} 0) scale(-1 1)"><Curtain room={room}/></g>
    for row in 0..room.row_count() { <Tier room={room} row={F64(row)}/> }
    <path class="pit" d={below_row(room, front_edge(room), 0.0)}/>
  </svg>
}

// The row at which the stage ends.
pub fn front_edge(room: Room) -> F64 { F64(room.row_count()) - 0.25 }

// All of the floor that's in front of a row. A quadratic curve follows the row exactly.
fn below_row(room: Room, row: F64, drop: F64) -> Text {
  side = room.row_point(row, 0.0).y + drop
  control = 2.0 * (room.row_point(row, 0.5).y + drop) - side
  bottom = room.height + 20.0
  "M -9 {side} Q {room.width / 2.0} {control} {room.width + 9.0} {side} V {bottom} H -9 Z"
}

view Tier(room: Room, row: F64) {
  if row > 0.0 {
    <path class="riser" d={below_row(room, row - 0.42, -12.0 * room.scale())}/>
  }
  <path class="tier" fill="url(#boards)" d={below_row(room, row - 0.42, 0.0)}/>
}

view Organ(room: Room) {
  unit = room.width / 44.0
  foot = room.row_point(0.0, 0.5).y

  <g class="organ">
    for place in -pipes_on_each_side..=pipes_on_each_side {
      x = room.width / 2.0 + F64(place) * unit * 1.15
      top = foot * (0.27 + 0.022 * F64(place.abs()) - 0.09 * (F64(place) * 0.7).cos())
      <rect
        x={x - unit / 2.0}
        y={top}
        width={unit}
        height={foot - top}
        rx={unit * 0.2}
        fill="url(#pipe)"
      />
      <path d="M {x - unit * 0.25} {top + foot * 0.24} q {unit * 0.25} {-unit * 0.6} {unit * 0.5} 0 Z"/>
    }
  </g>
}

// The left one, which is drawn in a box of 100 by 100 and stretched to fit.
view Curtain(room: Room) {
  <g transform="scale({room.width * 0.0017} {room.row_point(0.0, 0.0).y * 0.0095})">
    for fold in reverse 0..5 {
      top = 20 + fold * 20
      tie = 4 + fold * 4
      <path
        fill="url(#velvet)"
        d="M {top - 24} 0 H {top} Q {top - 4} 45 {tie} 66 Q {tie + 6} 84 {tie + 6} 100 H {tie - 4} V 66 Q {top - 26} 40 {top - 24} 0"
      />
    }
    <path class="cord" d="M -2 68 Q 10 70 21 65"/>
  </g>
}
