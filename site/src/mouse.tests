// Conducting with a mouse alone.
import test_tabs { BoundingBox, css, wait }
import ./music/piece { compose }
import ./speakers { Speakers }
import ./conductor {
  FakeSpeakers, flick, lit, mood_heard, move_to, notes_heard, on_the_podium, place, prompt, reading,
  waiting, wave, with_mouse_raised,
}

// The pointer needs Chromium, which paints the whole hall after each move. So these take a while.
with test_tabs, Speakers = FakeSpeakers {}

test "each stroke is one beat, and nothing moves without one" {
  set_time_limit(120s)
  tab = with_mouse_raised()
  wait(3s)
  expect place(tab) == "Bar 1" and prompt(tab) == "Lift the baton, then bring it down to begin"
  for expected in ["Bar 1, 1", "Bar 1, 2", "Bar 1, 3", "Bar 2, 1"] {
    flick(tab)
    expect place(tab) == expected
  }

  wait(5s)
  expect place(tab) == "Bar 2, 1"
}

test "tremors and sideways sweeps don't count" {
  set_time_limit(120s)
  tab = with_mouse_raised()
  flick(tab)
  for _ in 0..4 { flick(tab, size: 31, then_wait: 30ms) }
  for x in [100, 900, 100] { move_to(tab, x, 300) }
  wait(200ms)
  expect place(tab) == "Bar 1, 1"
}

test "moving down from the button isn't a stroke" {
  set_time_limit(120s)
  tab = on_the_podium()
  for y in [200, 300, 400] { move_to(tab, 500, y) }
  wait(500ms)
  expect place(tab) == "Bar 1"
}

test "a stroke that stops at its bottom counts without waiting for the lift" {
  set_time_limit(120s)
  tab = with_mouse_raised()
  move_to(tab, 500, 500)
  wait(100ms)
  expect place(tab) == "Bar 1, 1"
  move_to(tab, 500, 300)
  wait(100ms)
  expect place(tab) == "Bar 1, 1"
}

test "the stand shows the tempo, loudness and crispness of the strokes" {
  set_time_limit(120s)
  tab = with_mouse_raised()
  expect reading(tab) == ["Try about 125 bpm"]
  for _ in 0..5 { flick(tab, size: 480, then_wait: 750ms) }
  expect reading(tab) == ["80 bpm", "ff", "crisp"]
  for _ in 0..8 { flick(tab, size: 60, then_wait: 480ms) }
  expect reading(tab) == ["125 bpm", "pp", "crisp"]
}

test "an even wave is smooth" {
  set_time_limit(120s)
  tab = with_mouse_raised()
  wave(tab, 300, 500, 2, each_lasting: 480ms, is_even: true)
  expect reading(tab) == ["125 bpm", "mp", "smooth"]
}

test "the stand follows the passages, and notices a pause" {
  set_time_limit(120s)
  tab = with_mouse_raised()
  for _ in 0..12 { flick(tab, then_wait: 300ms) }
  expect tab.texts(css(".passages [aria-current]")) == ["Theme"]
  expect tab.attribute(css("[aria-current] .track span"), "style") == "width: 25%;"
  expect prompt(tab) == "With a spring in its step"
  wait(1s)
  expect prompt(tab) == "Holding the chord. Raise the baton to swell it"
  tab.hide()
  tab.show()
  expect prompt(tab) == waiting
}

test "leaning lights up the section under the baton" {
  set_time_limit(120s)
  tab = with_mouse_raised()
  wait(2s)
  expect lit(tab).is_empty()
  for (x, y, name) in [(500, 150, "Percussion"), (80, 500, "Violins"), (700, 500, "Brass")] {
    move_to(tab, x, y)
    wait(2s)
    expect lit(tab) == [name]
  }
}

test "on the upbeat the trumpets breathe and the violas lift their bows, but the flutes rest" {
  set_time_limit(120s)
  tab = with_mouse_raised()
  bow = css(".viola:nth-child(1 of .viola) .bow")
  wait(2s)
  half_lifted = tab.bounding_box(bow)
  move_to(tab, 500, 200)
  wait(1s)
  expect tab.bounding_box(bow).y < half_lifted.y - 4.0
  expect tab.count(css(".trumpet .open-mouth")) == 2 and tab.count(css(".flute .open-mouth")) == 0
  move_to(tab, 500, 400)
  wait(1s)
  expect tab.count(css(".open-mouth")) == 0
}

test "the speakers get the notes of the beats that were given, and no others" {
  set_time_limit(120s)
  tab = with_mouse_raised()
  wait(1s)
  expect notes_heard().is_empty()
  for gap in [480ms, 50ms, 3s] { flick(tab, then_wait: gap) }
  expect notes_heard() == compose(:waltz, 1).score.notes.filter(note => note.tick < 12)
}

test "a held chord swells as the baton rises, and stops when the tab is hidden" {
  set_time_limit(120s)
  tab = with_mouse_raised()
  flick(tab, size: 256, then_wait: 2s)
  expect mood_heard().suspense == 1.0 and mood_heard().loudness == 0.5
  move_to(tab, 500, 76)
  wait(100ms)
  expect mood_heard().loudness == 1.0 and mood_heard().presence == 1.0
  tab.hide()
  expect mood_heard().presence == 0.0
}

test "coming back down from a button in the middle of the piece isn't a stroke" {
  set_time_limit(120s)
  tab = with_mouse_raised()
  flick(tab)
  tab.click("Mute")
  for y in [100, 300] { move_to(tab, 500, y) }
  wait(200ms)
  expect place(tab) == "Bar 1, 1"

  // An upbeat that only passes over the button still leads to a stroke.
  tab.hover("Unmute")
  for y in [100, 300] { move_to(tab, 500, y) }
  wait(200ms)
  expect place(tab) == "Bar 1, 2"
}

test "the review remembers which section the baton was over" {
  set_time_limit(120s)
  tab = with_mouse_raised()
  move_to(tab, 900, 300)
  wait(2s)
  for y in [500, 300, 500, 300] { move_to(tab, 900, y) }
  tab.click("Stop here")
  expect tab.texts(css(".key")) == ["Low strings"]
}

test "a stroke that leaves the stage on its way down, and comes back, is one beat" {
  set_time_limit(120s)
  tab = with_mouse_raised()
  for y in [2, 40] { move_to(tab, 500, y) }
  tab.point_at("Mute", 18.0, 30.0)
  expect place(tab) == "Bar 1, 1" and tab.count(css(".wand .tip")) == 0
  for y in [100, 300, 500] { move_to(tab, 500, y) }
  expect tab.bounding_box(css(".wand .tip"))
    .overlaps(BoundingBox { x: 499.0, y: 499.0, width: 2.0, height: 2.0 })
  wait(300ms)
  expect place(tab) == "Bar 1, 1"
  for y in [300, 500, 300] { move_to(tab, 500, y) }
  expect place(tab) == "Bar 1, 2"
}

test "a small, slow wave is one beat, though the frames repeat each position" {
  set_time_limit(120s)
  tab = with_mouse_raised()
  for y in [308, 316, 324, 332, 340, 332] {
    wait(160ms)
    move_to(tab, 500, y)
  }

  expect place(tab) == "Bar 1, 1"
}

test "a flick is still crisp if the hand settles by a few pixels after it" {
  set_time_limit(120s)
  tab = with_mouse_raised()
  for y in [500, 502, 504] {
    move_to(tab, 500, y)
    wait(55ms)
  }

  wait(200ms)
  expect reading(tab) == ["125 bpm", "mp", "crisp"]
}

test "a click isn't an upbeat" {
  set_time_limit(120s)
  tab = with_mouse_raised()
  move_to(tab, 500, 400)
  wait(200ms)
  tab.pointer_down()
  for y in [600, 590] { move_to(tab, 500, y) }
  expect place(tab) == "Bar 1, 1"
}
