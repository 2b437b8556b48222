// What the pointer may do after a beat by Space.
import test_tabs { BrowserTab, wait }
import ./conductor {
  FakeSpeakers, at_the_keyboard, mood_heard, moods_heard, move_to, place, prompt, tap_beats,
}
import ./speakers { Speakers }

with test_tabs, Speakers = FakeSpeakers {}

fn with_keys_at_pp() -> BrowserTab {
  tab = at_the_keyboard()
  tab.resize(1000, 700)
  for _ in 0..3 { tab.press("down") }
  tab
}

// Space is holding the fourth beat, and the mouse is out of the way at (500, 100).
fn holding_pp() -> BrowserTab {
  tab = with_keys_at_pp()
  for y in [500, 100] { move_to(tab, 500, y) }
  tap_beats(tab, 3)
  tab.key_down("space")
  wait(2s)
  tab
}

fn is_pp_since(frame: Int) -> Bool { moods_heard()[frame..].all(mood => mood.loudness == 0.0) }

test "a nudge of the mouse neither swells nor holds Space's chord, live or played back" {
  set_time_limit(120s)
  tab = holding_pp()
  frame = moods_heard().size
  move_to(tab, 501, 100)
  wait(500ms)
  expect is_pp_since(frame) and mood_heard().presence == 1.0
  tab.key_up("space")
  wait(1s)
  expect mood_heard().presence == 0.0
  tap_beats(tab, 1)
  tab.click("Stop here")

  tab.click("Listen")
  wait(1100ms)
  replayed = moods_heard().size
  wait(3700ms)
  expect place(tab) == "Bar 2, 1" and mood_heard().presence == 1.0
  wait(700ms)
  expect place(tab) == "Bar 2, 1" and mood_heard().presence == 0.0 and is_pp_since(replayed)
}

test "a mouse that moves sideways takes Space's chord over as it is" {
  set_time_limit(120s)
  tab = holding_pp()
  frame = moods_heard().size
  move_to(tab, 520, 100)
  tab.key_up("space")
  wait(2s)
  expect is_pp_since(frame) and mood_heard().presence == 1.0
}

test "a nudge doesn't bring back a chord that's dying away, and a stroke is then one beat" {
  set_time_limit(120s)
  tab = with_keys_at_pp()
  move_to(tab, 500, 450)
  tap_beats(tab, 6)
  wait(800ms)
  frame = moods_heard().size
  move_to(tab, 501, 450)
  wait(300ms)
  expect moods_heard()[frame..].all(mood => mood.presence == 0.0)
  expect prompt(tab) == "They're waiting for your next stroke"
  for y in [350, 450] { move_to(tab, 501, y) }
  wait(500ms)
  expect place(tab) == "Bar 3, 1"
}
