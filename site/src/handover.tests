// The keys and a pointer together, and above all what the pointer may do after a beat by Space.
import random
import test_tabs { BrowserTab, css, wait }
import ./conductor {
  FakeSpeakers, copy_link, mood_heard, moods_heard, move_to, on_the_podium, place, prompt, stage,
  tap_beats, waiting, with_mouse_raised,
}
import ./recording/link { read_link }
import ./speakers { Speakers }

with test_tabs, Speakers = FakeSpeakers {}

fn with_keys_at_pp() -> BrowserTab {
  tab = on_the_podium()
  for _ in 0..3 { tab.press("down") }
  tab
}

// Space is holding the fourth beat, and the mouse is out of the way at (500, 100).
fn holding_pp() -> BrowserTab {
  tab = with_keys_at_pp()
  for y in [500, 100] { move_to(tab, 500, y) }
  tap_beats(tab, 3)
  tab.key_down("space")
  wait(2s)
  tab
}

fn is_pp_since(frame: Int) -> Bool { moods_heard()[frame..].all(mood => mood.loudness == 0.0) }

test "a nudge of the mouse neither swells nor holds Space's chord, live or played back" {
  set_time_limit(120s)
  tab = holding_pp()
  frame = moods_heard().size
  move_to(tab, 501, 100)
  wait(500ms)
  expect is_pp_since(frame) and mood_heard().presence == 1.0
  tab.key_up("space")
  wait(1s)
  expect mood_heard().presence == 0.0
  tap_beats(tab, 1)
  tab.click("Stop here")

  tab.click("Listen")
  wait(1100ms)
  replayed = moods_heard().size
  wait(3700ms)
  expect place(tab) == "Bar 2, 1" and mood_heard().presence == 1.0
  wait(700ms)
  expect place(tab) == "Bar 2, 1" and mood_heard().presence == 0.0 and is_pp_since(replayed)
}

test "a mouse that moves sideways takes Space's chord over as it is" {
  set_time_limit(120s)
  tab = holding_pp()
  frame = moods_heard().size
  move_to(tab, 520, 100)
  tab.key_up("space")
  wait(2s)
  expect is_pp_since(frame) and mood_heard().presence == 1.0
}

test "a nudge doesn't bring back a chord that's dying away, and a stroke is then one beat" {
  set_time_limit(120s)
  tab = with_keys_at_pp()
  move_to(tab, 500, 450)
  tap_beats(tab, 6)
  wait(800ms)
  frame = moods_heard().size
  move_to(tab, 501, 450)
  wait(300ms)
  expect moods_heard()[frame..].all(mood => mood.presence == 0.0)
  expect prompt(tab) == waiting
  for y in [350, 450] { move_to(tab, 501, y) }
  wait(500ms)
  expect place(tab) == "Bar 3, 1"
}

// How a pointer came to be where it is when Space is pressed.
type Approach = raised_mouse | mouse_after_stroke | mouse_left_by_click | raised_finger

// Puts a pointer in the violins' or the brass's part of the stage, and says where.
fn approach(tab: BrowserTab, way: Approach) -> (Int, Int) {
  if way == :mouse_left_by_click {
    tab.click("Stop here")
    button = tab.bounding_box(css(".program .primary"))
    tab.point_at("Pick up the baton", 700.0 - button.x, 570.0 - button.y)
    tab.pointer_down()
    tab.pointer_up()
    for _ in 0..3 { tab.press("down") }
    return (700, 570)
  }

  if way == :raised_finger { tab.finger_down(stage(), 100.0, 650.0) }
  for y in if way == :mouse_after_stroke { [400, 200, 650, 450] } else { [650, 650, 550, 450] } {
    slide(tab, way, 100, y)
  }

  (100, 450)
}

fn slide(tab: BrowserTab, way: Approach, x: Int, y: Int) {
  if way == :raised_finger { tab.finger_move(stage(), F64(x), F64(y)) } else { move_to(tab, x, y) }
}

// A run takes seconds in Chromium, so these two draw their own movements, several to a run.
test "no pointer changes the loudness, the hold or the lean from within 8 pixels" {
  set_time_limit(120s)
  way = each(Approach.raised_mouse, :mouse_after_stroke, :mouse_left_by_click, :raised_finger)
  is_held = each(true, false)
  var draw = random.new(1)
  tab = with_keys_at_pp()
  tab.set_frame_rate(4)
  (x, y) = approach(tab, way)
  tab.key_down("space")
  if not is_held { tab.key_up("space") }
  wait(1250ms)
  frame = moods_heard().size
  for (across, down) in [(8, -8), (-8, 8)]
      + List.filled_by(4, _ => (draw.below(17) - 8, draw.below(17) - 8)) {
    slide(tab, way, x + across, y + down)
    wait(250ms)
  }

  for mood in moods_heard()[frame..] {
    expect mood.loudness == 0.0 and mood.presence == if is_held { 1.0 } else { 0.0 }
    expect mood.lean.favorite() is none
  }
}

test "a pointer that goes further holds the chord, leans, and swells by what it has risen since" {
  set_time_limit(120s)
  way = each(Approach.raised_mouse, :mouse_after_stroke, :mouse_left_by_click, :raised_finger)
  var draw = random.new(1)
  tab = with_keys_at_pp()
  tab.set_frame_rate(4)
  var (x, y) = approach(tab, way)
  for (across, up) in [(9, 0), (0, -9), (0, 9)]
      + List.filled_by(2, _ => (draw.below(17) - 8, 40 + draw.below(160))) {
    tab.key_down("space")
    wait(1250ms)
    (x, y) = (x + across, y - up)
    slide(tab, way, x, y)
    tab.key_up("space")
    wait(1250ms)

    // At this height, a stroke of 32 pixels is the quietest and one of 420 the loudest.
    expect mood_heard().loudness == F64(max(0, up - 32) * 100 / 388) / 100.0
    expect mood_heard().presence == 1.0
    expect mood_heard().lean.favorite() == if x > 500 { :brass } else { :violins }
  }
}

test "a nudge of the mouse doesn't take the chord from a finger that has taken it over" {
  set_time_limit(120s)
  tab = holding_pp()
  tab.finger_down(stage(), 100.0, 450.0)
  tab.key_up("space")
  move_to(tab, 501, 100)
  wait(1s)
  expect mood_heard().presence == 1.0 and mood_heard().lean.favorite() == :violins
  tab.finger_up()
  wait(200ms)
  expect mood_heard().presence == 0.0
}

test "the smallest stroke counts from where the mouse was at Space's beat" {
  set_time_limit(120s)
  tab = holding_pp()
  for y in [101, 108, 133, 120] { move_to(tab, 500, y) }
  expect place(tab) == "Bar 2, 2"
}

test "a key that's pressed halfway down a stroke doesn't make it two" {
  set_time_limit(120s)
  tab = with_mouse_raised()
  move_to(tab, 500, 400)
  wait(200ms)
  tab.press("left")
  for y in [420, 600, 300] { move_to(tab, 500, y) }
  expect place(tab) == "Bar 1, 1"
}

test "leaning by key neither drops the pointer's stroke nor cuts off its held chord" {
  set_time_limit(120s)
  tab = with_mouse_raised()
  move_to(tab, 500, 500)
  tab.press("left")
  wait(2s)
  expect place(tab) == "Bar 1, 1" and mood_heard().lean.favorite() == :woodwinds
  tab.press("left")
  wait(2s)
  expect mood_heard().presence == 1.0 and mood_heard().lean.favorite() == :violins
}

test "a mouse that was on a button at Space's beat has its 8 pixels from where it comes back" {
  set_time_limit(120s)
  (x, is_held) = each((508, false), (509, true))
  tab = on_the_podium()
  tab.click("Start over")
  tab.key_down("space")
  wait(2s)
  for across in [500, x] { move_to(tab, across, 400) }
  tab.key_up("space")
  wait(2s)
  expect mood_heard().presence == if is_held { 1.0 } else { 0.0 }
  expect (prompt(tab) == waiting) == not is_held and place(tab) == "Bar 1, 1"
}

test "Space starts from the pointer's lean, which then drifts to the middle" {
  set_time_limit(120s)
  tab = on_the_podium()
  move_to(tab, 100, 450)
  wait(2s)
  tap_beats(tab, 8)
  tab.click("Stop here")
  :to_performance(parcel) = read_link(copy_link(tab)) else panic("it's a good link")
  favorites = parcel.recording.entries.map(entry => entry.gesture.favorite)
  expect favorites == [:violins, :woodwinds, none, none, none, none, none, none]
}
