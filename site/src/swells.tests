// Raising the baton in the middle of the stage, under the percussion.
import test_tabs { BrowserTab, css, wait }
import ./conductor { FakeSpeakers, after_waves, lit, mood_heard, moods_heard, move_to }
import ./rules/mood { Mood }
import ./speakers { Speakers }

with test_tabs, Speakers = FakeSpeakers {}

// How loud the violins are, who hold a note of every chord.
fn level_of(mood: Mood) -> F64 { mood.loudness * mood.lean.gain(:violins) }

test "a chord swells all the way in the middle, and no section lights up" {
  set_time_limit(120s)
  tab = after_waves(500, 600, 6)
  wait(1500ms)
  frame = moods_heard().size
  for step in 1..=10 {
    wait(200ms)
    move_to(tab, 500, 500 - 42 * step)
    expect lit(tab).is_empty()
  }

  wait(2s)
  levels = moods_heard()[frame..].map(level_of)
  expect lit(tab).is_empty() and levels == levels.sorted() and levels.last() == 1.0
}

test "high waves favor the percussion, who keep it through a pause" {
  set_time_limit(120s)
  tab = after_waves(130, 250, 6)
  expect lit(tab) == ["Percussion"]
  wait(3s)
  expect lit(tab) == ["Percussion"]
}

// The baton has swelled the chord from (500, 80), and is still there.
fn after_a_swell() -> BrowserTab {
  tab = after_waves(500, 600, 1)
  wait(1500ms)
  move_to(tab, 500, 80)
  wait(2s)
  tab
}

test "the beat after a swell favors the percussion only if it's a high one" {
  set_time_limit(120s)
  (bottom, favorite) = each((600, "Everyone"), (250, "Percussion"))
  tab = after_a_swell()
  for y in [bottom, bottom - 10] { move_to(tab, 500, y) }
  tab.click("Stop here")
  expect tab.count(css(".bead")) == 2 and tab.texts(css(".key"))[0] == favorite
}

test "after a swell, Space and the arrows favor the percussion only when they're chosen" {
  set_time_limit(120s)
  key = each("space", "left", "right")
  tab = after_a_swell()
  frame = moods_heard().size
  tab.press(key)
  wait(2s)
  expect moods_heard()[frame..].any(mood => mood.lean.attention(:percussion) > 0.0)
    == (key == "right")
  expect (mood_heard().lean.favorite() == :percussion) == (key == "right")
}
