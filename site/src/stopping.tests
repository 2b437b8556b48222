// What's kept of the chord at which a performance was stopped.
import test_tabs { BrowserTab, open_tab, role, wait }
import ./conductor { FakeSpeakers, after_waves, copy_link, mood_heard, move_to }
import ./rules/mood { Mood }
import ./speakers { Speakers }

with test_tabs, Speakers = FakeSpeakers {}

fn reach_for_stop(tab: BrowserTab) {
  move_to(tab, 900, 70)
  wait(300ms)
  tab.hover("Stop here")
  wait(300ms)
  tab.click(role(:button, "Stop here"))
}

// The last chord's mood at every quarter of a second from 0.3, in its review's replay or in its
// link's.
fn last_chord(tab: BrowserTab, is_from_link: Bool) -> List<Mood> {
  listener = if is_from_link { open_tab(copy_link(tab), browser: "friend") } else { tab }
  listener.set_frame_rate(20)
  listener.click("Listen")
  wait(2550ms)
  var moods = List<Mood>()
  for _ in 0..7 {
    wait(250ms)
    moods.push(mood_heard())
  }

  moods
}

test "reaching for Stop here after a long hold puts no swell in the replay" {
  set_time_limit(120s)
  tab = after_waves(500, 600, 4)
  wait(5s)
  reach_for_stop(tab)
  expect last_chord(tab, each(false, true))
    .all(mood => mood.loudness == 0.17 and mood.presence == 1.0)
}

test "a silence in the last chord's first 2 seconds is kept, though another came after them" {
  set_time_limit(120s)
  tab = after_waves(500, 600, 4)
  wait(400ms)
  tab.hover("Start over")
  wait(800ms)
  move_to(tab, 500, 500)
  wait(3s)
  reach_for_stop(tab)
  moods = last_chord(tab, each(false, true))
  expect moods.map(mood => mood.presence < 1.0) == [false, false, true, true, true, false, false]
  expect moods.all(mood => mood.loudness == 0.17)
}
