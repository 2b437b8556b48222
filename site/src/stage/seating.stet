// Where everyone sits. The stage fills the window, and is measured in CSS pixels.
import ../rules/lean
import ../rules/orchestra { Part, Section }
import ../rules/point { Point, at, blend }

pub data Room { width: F64, height: F64 }

// `number` tells the players apart, so that each has a face of their own.
pub data Seat { key number: Int, part: Part, position: Point, scale: F64 }

// From the back of the stage to the front.
table players_of(section: Section) -> List<Part> {
  :violins     => [:viola, :viola, :second_violin, :second_violin, :first_violin, :first_violin]
  :woodwinds   => [:bassoon, :bassoon, :clarinet, :clarinet, :flute, :flute]
  :percussion  => [:timpani, :snare, :cymbals]
  :brass       => [:horn, :tuba, :horn, :horn, :trumpet, :trumpet]
  :low_strings => [:double_bass, :double_bass, :cello, :cello, :cello, :cello]
}

// Players sit in pairs, unless the room is as narrow as a phone's. Then they sit in single file.
fn Room.is_narrow(self) -> Bool { @width < @height * 0.9 }

pub fn Room.row_count(self) -> Int {
  if @is_narrow() { 6 } else { 3 }
}

// How many pixels there are to a unit of a player's drawing.
pub fn Room.scale(self) -> F64 {
  if @is_narrow() {
    min(@width / 560.0, @height / 1150.0)
  } else {
    min(@width / 1120.0, @height / 690.0)
  }
}

// The rows curve round the conductor, so they're lower at the sides. `across` is from 0 to 1.
pub fn Room.row_point(self, row: F64, across: F64) -> Point {
  (back, front, curve) = if @is_narrow() { (0.29, 0.71, 0.1) } else { (0.375, 0.69, 0.28) }
  down = blend(back, front, row / F64(@row_count() - 1)) + curve * (across - 0.5).powi(2)
  at(across * @width, down * @height)
}

// The seats at the back come first, which is the order to draw them in.
pub fn Room.seats(self, section: Section) -> List<Seat> {
  players = players_of(section)
  List.filled_by(players.size, i => {
    // The timpani fill the back row by themselves.
    place = if section == :percussion and not @is_narrow() and i > 0 { i + 1 } else { i }
    row = F64(if @is_narrow() { place } else { place / 2 })
    side = if players[i] == :timpani { 0.0 } else if place % 2 == 0 { -1.0 } else { 1.0 }
    middle = lean.middle_of(section)
    offset = if @is_narrow() { 0.018 * side } else { 0.042 * side + stagger(place / 2, middle) }
    Seat {
      number: Int(section) * 6 + i,
      part: players[i],
      position: @row_point(row, middle + offset),
      scale: @scale() * blend(0.9, 1.08, row / F64(@row_count() - 1)),
    }
  })
}

// How far the player's face turns to watch the baton. It's in steps of half a unit, so that it
// isn't drawn again for every small movement.
pub fn Seat.gaze_toward(self, baton: Point) -> Point {
  away = baton - @position + at(0.0, 68.0 * @scale)
  turn = away * (6.0 / (away.x.hypot(away.y) + 120.0))
  at(turn.x.round(), turn.y.round()) / 2.0
}

// Shifts the back and front rows toward the middle, so that nobody sits right behind another.
fn stagger(row: Int, across: F64) -> F64 {
  [0.026, -0.006, 0.034][row] * ((0.5 - across) * 5.0).clamp(-1.0, 1.0)
}

test "every part has a player, who sits in the fifth of the stage that leans to them" {
  for room in [Room { width: 1280.0, height: 720.0 }, Room { width: 390.0, height: 800.0 }] {
    seats = Section.all.flat_map(section => room.seats(section))
    expect Part.all.all(part => seats.any(seat => seat.part == part))
    for seat in seats {
      leaning = lean.Lean { x: seat.position.x / room.width, y: 0.3 }
      expect leaning.favorite() == seat.part.section
    }
  }
}
