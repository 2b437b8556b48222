import ./baton { Sample }
import ./point { at }

const mouse = Pointer { id: 1, device: :mouse }

// It does what the podium does with a mouse's position.
fn move_mouse(edit control: Control, edit hand: Hand, y: Int) {
  control.locate(mouse, at(500.0, F64(y)))
  _ = hand.follow(:point(mouse, Sample { y, at: 0 }))
  if control.leader(hand) == mouse { control.pass_to_pointer(Lean {}) }
}

// At this height, a stroke of 32 pixels is the quietest and one of 480 the loudest.
fn lift_and_loudness(control: Control, hand: Hand, is_overdue: Bool = false) -> (Int?, Int) {
  stance = control.stance(hand, is_overdue, 800)
  (stance.lift, stance.next_loudness)
}

type Lift = Int where 0 <= it <= 700

test "a pointer swells the chord to the loudness of a stroke from its height" (lift: Lift) {
  var control = Control(), hand = Hand()
  expect lift_and_loudness(control, hand) == (none, 0)
  for y in [700, 700 - lift] { move_mouse(edit control, edit hand, y) }
  expect lift_and_loudness(control, hand) == (lift, loudness_of(lift, 800))
}

test "the keys swell it to their own, and are up for as long as the next beat isn't overdue" {
  var control = Control()
  control.beat_by_key(54)
  control.swell_by_key(74)
  expect lift_and_loudness(control, Hand(), is_overdue: true) == (0, 74) and control.is_key_held()
  control.release_key()
  expect lift_and_loudness(control, Hand()) == (160, 74) and not control.is_key_held()
  expect lift_and_loudness(control, Hand(), is_overdue: true) == (none, 74)
}

test "a pointer takes over from the keys beyond 8 pixels, with only what it has risen since" {
  var control = Control(), hand = Hand()
  for y in [700, 400] { move_mouse(edit control, edit hand, y) }
  control.beat_by_key(74)
  move_mouse(edit control, edit hand, 392)
  expect lift_and_loudness(control, hand) == (0, 74) and control.leader(hand) is none
  move_mouse(edit control, edit hand, 144)
  expect lift_and_loudness(control, hand) == (556, 50) and not control.is_key_held()
}
