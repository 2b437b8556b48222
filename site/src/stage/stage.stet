// The orchestra on its stage.
import ../rules/orchestra { Section }
import ./player { Player }
import ./point { at }
import ./pose { Pose }
import ./seating { Room }

pub view Stage(room: Room) {
  <svg class="layer" viewBox="0 0 {room.width} {room.height}" role="img" aria-label="The orchestra">
    for section in Section.all { <Players room={room} section={section}/> }
  </svg>
}

view Players(room: Room, section: Section) {
  live seats = room.seats(section)

  for seat in @seats {
    <Player seat={seat} pose={Pose {}} baton={at(room.width / 2.0, room.height)} prominence={0.0}/>
  }
}
