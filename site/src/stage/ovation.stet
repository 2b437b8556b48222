// The audience throws roses while the players bow.
import ./hall { front_edge }
import ./seating { Room }

const rose_count = 26

pub view Ovation(room: Room) {
  <div class="layer ovation">
    <p role="status">"Bravo!"</p>
    for i in 0..rose_count {
      // Multiplying by primes scatters them well enough.
      spot = room.row_point(
        front_edge(room) - 0.1 - F64(i * 11 % 7) * 0.04,
        F64(5 + i * 37 % 90) / 100.0,
      )
      <svg
        viewBox="-20 -20 40 40"
        aria-hidden="true"
        style.left="{spot.x}px"
        style.top="{spot.y}px"
        style.rotate="{i * 83 % 360}deg"
        style.animation-delay="{400 + i * 53 % 29 * 60}ms"
      >
        <path class="stem" d="M 0 -8 Q 3 6 0 19 M 1 6 q 8 -7 9 -2 q -3 5 -9 2"/>
        <circle cy="-11" r="7"/>
        <path class="petals" d="M -4 -11 a 4 4 0 1 1 4 4 a 2.5 2.5 0 1 1 1 -5"/>
      </svg>
    }
  </div>
}
