// Notes drift up from whoever has the tune, or the conductor's attention.
import ../musicians
import ../rules/point { at }
import ./ensemble { RisingNote }
import ./seating { Room }

pub view RisingNotes(room: Room) {
  live rising = musicians.ensemble.rising

  for note in @rising { <Quaver note={note} room={room}/> }
}

view Quaver(note: RisingNote, room: Room) {
  seats = room.seats(note.part.section).filter(seat => seat.part == note.part)
  seat = seats[note.number % seats.size]
  start = seat.position + at(F64(note.number * 7 % 5) * 9.0 - 8.0, -88.0) * seat.scale

  <g transform="translate({start.svg()}) scale({(seat.scale * (0.7 + 0.8 * note.loudness)).round_to(2)})">
    <path
      fill={note.part.section.color}
      d="M 3 -19 V -3 C -2 -6 -8 -2 -7 1.5 C -6 6 5 4 5 -2 V -13 Q 11 -11 9 -4 Q 15 -13 5 -19 Z"
    />
  </g>
}
