// Conducting on a touch screen, which the hand that holds it may touch too.
import test_tabs { BrowserTab, css, wait }
import ./conductor {
  FakeSpeakers, lit, mood_heard, move_to, notes_heard, on_the_podium, open_page, phone, place,
  stage, tablet,
}
import ./rules/orchestra { Part }
import ./speakers { Speakers }

with test_tabs, Speakers = FakeSpeakers {}

const thumb = 2

fn rest_thumb(tab: BrowserTab) { tab.finger_down(stage(), 12.0, 560.0, finger: thumb) }

fn shake_thumb(tab: BrowserTab, turn: Int) {
  tab.finger_move(stage(), 12.0, if turn % 2 == 0 { 562.0 } else { 558.0 }, finger: thumb)
}

fn swipe(tab: BrowserTab) {
  tab.finger_down(stage(), 195.0, 400.0)
  wait(100ms)
  tab.finger_move(stage(), 195.0, 600.0)
  tab.finger_up()
}

test "a resting thumb doesn't block swipes, and neither leans nor sustains after them" {
  set_time_limit(120s)
  tab = on_the_podium(device: phone)
  rest_thumb(tab)
  wait(1s)
  expect lit(tab) == ["Violins"]
  for turn in 0..6 {
    swipe(tab)
    shake_thumb(tab, turn)
    wait(400ms)
  }

  expect place(tab) == "Bar 2, 3" and lit(tab).is_empty()
  shake_thumb(tab, 0)
  wait(1600ms)
  expect mood_heard().presence == 0.0 and lit(tab).is_empty()
}

test "a thumb that lands during a wave doesn't disturb it, or take over when it ends" {
  set_time_limit(120s)
  tab = on_the_podium(device: phone)
  tab.finger_down(stage(), 195.0, 400.0)
  for turn in 0..6 {
    tab.finger_move(stage(), 195.0, 600.0)
    tab.finger_move(stage(), 195.0, 500.0)
    if turn == 1 { rest_thumb(tab) }
    wait(200ms)
    tab.finger_move(stage(), 195.0, 400.0)
    wait(300ms)
  }

  expect place(tab) == "Bar 2, 3" and lit(tab).is_empty()
  tab.finger_up()
  shake_thumb(tab, 0)
  wait(2s)
  expect mood_heard().presence == 0.0 and lit(tab).is_empty()
}

test "a finger that's held still by itself sustains the chord" {
  set_time_limit(120s)
  tab = on_the_podium(device: phone)
  swipe(tab)
  tab.finger_down(stage(), 195.0, 400.0)
  wait(3s)
  expect mood_heard().presence == 1.0 and tab.count(css(".wand .tip")) == 1
  if each(true, false) { tab.finger_up() } else { tab.cancel_touch() }
  wait(200ms)
  expect mood_heard().presence == 0.0 and place(tab) == "Bar 1, 1"
}

// How many players of each part have their mouths open.
fn breathing(tab: BrowserTab) -> List<Int> {
  Part.all.map(part => tab.count(css(".{part.name} .open-mouth")))
}

fn raise_mouse(tab: BrowserTab) {
  for y in [600, 400] { move_to(tab, 195, y) }
}

test "a finger coming down is a cue, until it's taken off" {
  set_time_limit(120s)
  tab = on_the_podium(device: phone)
  raise_mouse(tab)
  wait(500ms)
  for_mouse = breathing(tab)
  tab.tap("Start over")
  wait(1s)
  expect for_mouse.sum() > 0 and breathing(tab).sum() == 0

  tab.finger_down(stage(), 195.0, 400.0)
  wait(500ms)
  expect breathing(tab) == for_mouse and notes_heard().is_empty()
  tab.finger_up()
  wait(1s)
  expect breathing(tab).sum() == 0 and place(tab) == "Bar 1"
}

test "the cue swells nothing and ends with its stroke, and a resting thumb is then no cue" {
  set_time_limit(120s)
  tab = on_the_podium(device: phone)
  rest_thumb(tab)
  swipe(tab)
  wait(200ms)
  loudness = mood_heard().loudness
  expect mood_heard().upbeat == 0.0

  tab.finger_down(stage(), 195.0, 400.0)
  wait(2s)
  expect mood_heard().upbeat == 1.0 and mood_heard().loudness == loudness
  tab.finger_move(stage(), 195.0, 600.0)
  wait(200ms)
  expect place(tab) == "Bar 1, 2" and mood_heard().upbeat == 0.0

  // It's no cue if it lands while the other finger has the baton, either.
  tab.finger_up(finger: thumb)
  rest_thumb(tab)
  wait(200ms)
  expect mood_heard().upbeat == 0.0
}

type Way = mouse | key | swipes | swipes_beside_thumb

fn give_upbeat(tab: BrowserTab, way: Way) {
  match way {
    :mouse => raise_mouse(tab)
    :key => tab.key_up("space")
    :swipes | :swipes_beside_thumb => tab.finger_down(stage(), 195.0, 400.0)
  }
}

fn give_stroke(tab: BrowserTab, way: Way) {
  match way {
    :mouse => move_to(tab, 195, 600)
    :key => tab.key_down("space")
    :swipes | :swipes_beside_thumb => {
      tab.finger_move(stage(), 195.0, 600.0)
      tab.finger_up()
    }
  }
}

test "however the beats are given, there's a full upbeat before each, and none just after" {
  set_time_limit(120s)
  way = each(Way.mouse, :key, :swipes, :swipes_beside_thumb)
  tab = on_the_podium(device: phone)
  if way == :key { tab.key_down("space") }
  if way == :swipes_beside_thumb { rest_thumb(tab) }
  wait(200ms)
  for _ in 0..3 {
    give_upbeat(tab, way)
    wait(200ms)
    expect mood_heard().upbeat == 1.0
    give_stroke(tab, way)
    wait(200ms)
    expect mood_heard().upbeat == 0.0
  }
}

test "a swipe is a stroke, even a second finger's, but not if it's canceled" {
  set_time_limit(120s)
  tab = on_the_podium(device: tablet)
  tab.finger_down(stage(), 500.0, 200.0)
  tab.finger_move(stage(), 500.0, 400.0)
  tab.finger_up()
  expect place(tab) == "Bar 1, 1"

  tab.finger_down(stage(), 500.0, 200.0)
  tab.finger_down(stage(), 600.0, 500.0, finger: 2)
  tab.finger_move(stage(), 600.0, 100.0, finger: 2)
  tab.finger_move(stage(), 600.0, 500.0, finger: 2)
  tab.finger_up(finger: 2)
  expect place(tab) == "Bar 1, 2"
  tab.finger_move(stage(), 500.0, 400.0)
  tab.cancel_touch()
  wait(500ms)
  expect place(tab) == "Bar 1, 2"
}

test "a finger takes the baton from a mouse that was left on the stage" {
  set_time_limit(120s)
  tab = open_page("/", device: tablet)
  tab.click("Pick up the baton")
  move_to(tab, 300, 300)
  tab.finger_down(stage(), 500.0, 200.0)
  tab.finger_move(stage(), 500.0, 400.0)
  tab.finger_up()
  expect place(tab) == "Bar 1, 1"
}

test "a swipe still counts if some other pointer is canceled, as a resting palm is" {
  set_time_limit(120s)
  tab = on_the_podium(device: tablet)
  tab.finger_down(stage(), 500.0, 200.0)
  tab.finger_move(stage(), 500.0, 400.0)
  tab.fire_event(css(".air"), "pointercancel")
  tab.finger_up()
  expect place(tab) == "Bar 1, 1"
}

test "a swipe with two fingers is one beat, though one of them leaves first" {
  set_time_limit(120s)
  tab = on_the_podium(device: tablet)
  tab.finger_down(stage(), 500.0, 200.0)
  tab.finger_down(stage(), 560.0, 200.0, finger: 2)
  tab.finger_move(stage(), 500.0, 400.0)
  tab.finger_move(stage(), 560.0, 400.0, finger: 2)
  tab.finger_up()
  tab.finger_move(stage(), 560.0, 460.0, finger: 2)
  tab.finger_up(finger: 2)
  expect place(tab) == "Bar 1, 1"
}
