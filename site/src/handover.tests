// What the pointer may do after a beat by Space.
import test_tabs { BrowserTab, css, wait }
import ./conductor {
  FakeSpeakers, at_the_keyboard, mood_heard, moods_heard, move_to, place, prompt, stage, tap_beats,
}
import ./speakers { Speakers }

with test_tabs, Speakers = FakeSpeakers {}

fn with_keys_at_pp() -> BrowserTab {
  tab = at_the_keyboard()
  tab.resize(1000, 700)
  for _ in 0..3 { tab.press("down") }
  tab
}

// Space is holding the fourth beat, and the mouse is out of the way at (500, 100).
fn holding_pp() -> BrowserTab {
  tab = with_keys_at_pp()
  for y in [500, 100] { move_to(tab, 500, y) }
  tap_beats(tab, 3)
  tab.key_down("space")
  wait(2s)
  tab
}

fn is_pp_since(frame: Int) -> Bool { moods_heard()[frame..].all(mood => mood.loudness == 0.0) }

test "a nudge of the mouse neither swells nor holds Space's chord, live or played back" {
  set_time_limit(120s)
  tab = holding_pp()
  frame = moods_heard().size
  move_to(tab, 501, 100)
  wait(500ms)
  expect is_pp_since(frame) and mood_heard().presence == 1.0
  tab.key_up("space")
  wait(1s)
  expect mood_heard().presence == 0.0
  tap_beats(tab, 1)
  tab.click("Stop here")

  tab.click("Listen")
  wait(1100ms)
  replayed = moods_heard().size
  wait(3700ms)
  expect place(tab) == "Bar 2, 1" and mood_heard().presence == 1.0
  wait(700ms)
  expect place(tab) == "Bar 2, 1" and mood_heard().presence == 0.0 and is_pp_since(replayed)
}

test "a mouse that moves sideways takes Space's chord over as it is" {
  set_time_limit(120s)
  tab = holding_pp()
  frame = moods_heard().size
  move_to(tab, 520, 100)
  tab.key_up("space")
  wait(2s)
  expect is_pp_since(frame) and mood_heard().presence == 1.0
}

test "a nudge doesn't bring back a chord that's dying away, and a stroke is then one beat" {
  set_time_limit(120s)
  tab = with_keys_at_pp()
  move_to(tab, 500, 450)
  tap_beats(tab, 6)
  wait(800ms)
  frame = moods_heard().size
  move_to(tab, 501, 450)
  wait(300ms)
  expect moods_heard()[frame..].all(mood => mood.presence == 0.0)
  expect prompt(tab) == "They're waiting for your next stroke"
  for y in [350, 450] { move_to(tab, 501, y) }
  wait(500ms)
  expect place(tab) == "Bar 3, 1"
}

// How a pointer came to be where it is when Space is pressed.
type Approach = raised_mouse | mouse_after_stroke | mouse_left_by_click | raised_finger

// Puts a pointer in the violins' or the brass's part of the stage, and says where.
fn approach(tab: BrowserTab, way: Approach) -> (Int, Int) {
  if way == :mouse_left_by_click {
    tab.click("Stop here")
    button = tab.bounding_box(css(".program .primary"))
    tab.point_at("Pick up the baton", 20.0, 20.0)
    tab.click("Pick up the baton")
    for _ in 0..3 { tab.press("down") }
    return ((button.x + 20.0).to_int_clamped(), (button.y + 20.0).to_int_clamped())
  }

  if way == :raised_finger { tab.finger_down(stage(), 100.0, 650.0) }
  for y in if way == :mouse_after_stroke { [400, 200, 650, 450] } else { [650, 650, 550, 450] } {
    slide(tab, way, 100, y)
  }

  (100, 450)
}

fn slide(tab: BrowserTab, way: Approach, x: Int, y: Int) {
  if way == :raised_finger { tab.finger_move(stage(), F64(x), F64(y)) } else { move_to(tab, x, y) }
}

type Nudge = Int where -8 <= it <= 8

test "no pointer changes the loudness, the hold or the lean from within 8 pixels" (
  way: Approach,
  is_held: Bool,
  nudges: [(Nudge, Nudge); 3],
) {
  set_time_limit(120s)
  tab = with_keys_at_pp()
  tab.set_frame_rate(4)
  (x, y) = approach(tab, way)
  tab.key_down("space")
  if not is_held { tab.key_up("space") }
  wait(1250ms)
  frame = moods_heard().size
  for (across, down) in nudges {
    slide(tab, way, x + across, y + down)
    wait(250ms)
  }

  for mood in moods_heard()[frame..] {
    expect mood.loudness == 0.0 and mood.presence == if is_held { 1.0 } else { 0.0 }
    expect mood.lean.favorite() is none
  }
}

data Reach { across: Int, up: Int }
  where -20 <= across <= 20 and -20 <= up <= 420 and max(across.abs(), up.abs()) > 8

test "a pointer that goes further holds the chord, leans, and swells by what it has risen since" (
  way: Approach,
  reach: Reach,
) {
  set_time_limit(120s)
  tab = with_keys_at_pp()
  tab.set_frame_rate(4)
  (x, y) = approach(tab, way)
  tab.key_down("space")
  wait(1250ms)
  slide(tab, way, x + reach.across, y - reach.up)
  tab.key_up("space")
  wait(1250ms)

  // At this height, a stroke of 32 pixels is the quietest and one of 420 the loudest.
  expect mood_heard().loudness == F64(max(0, reach.up - 32) * 100 / 388) / 100.0
  expect mood_heard().presence == 1.0
  expect mood_heard().lean.favorite() == if way == :mouse_left_by_click { :brass } else { :violins }
}
