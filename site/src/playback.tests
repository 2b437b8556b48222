import test_tabs { BrowserTab, css, wait }
import ./conductor {
  FakeSpeakers, figures, give_thirteen_beats, lit, mood_heard, moods_heard, move_to, notes_heard,
  on_the_podium, orders_sent, place, prompt, reading, review_of, tap_beats, wave, with_mouse_raised,
}
import ./music/piece { compose }
import ./rules/score { Note }
import ./speakers { Speakers }

with test_tabs, Speakers = FakeSpeakers {}

fn after_thirteen_beats() -> BrowserTab {
  tab = on_the_podium()
  give_thirteen_beats(tab)
  tab
}

fn notes_before(beat: Int) -> List<Note> {
  compose(:waltz, 1).score.notes.filter(note => note.beat() < beat)
}

test "a replay starts after a second, gives each stroke as it was, and returns to the review" {
  tab = after_thirteen_beats()
  (review, live_notes) = (review_of(tab), notes_heard().size)
  expect figures(tab)[..3] == ["0:06", "120 bpm", "mf to ff"]
  tab.click("Listen")
  wait(990ms)
  expect notes_heard().size == live_notes and place(tab) == "Bar 1" and reading(tab).is_empty()
  expect prompt(tab) == "Playing it back"
  wait(20ms)
  expect place(tab) == "Bar 1, 1" and reading(tab) == ["125 bpm", "mf", "smooth"]
  expect notes_heard().size > live_notes and mood_heard().loudness == 0.54
  wait(3s)
  expect place(tab) == "Bar 3, 1" and reading(tab) == ["120 bpm", "ff", "crisp"]
  expect mood_heard().loudness == 1.0 and mood_heard().crispness == 1.0
  wait(3s)
  expect place(tab) == "Bar 5, 1"
  wait(1980ms)
  expect place(tab) == "Bar 5, 1" and prompt(tab) == "Playing it back"
  wait(20ms)
  expect review_of(tab) == review and orders_sent().last() == :hush
  expect notes_heard()[live_notes..] == notes_before(13) and not orders_sent().has(:applaud)
}

test "a stroke comes at its own time, however few frames there are" {
  tab = on_the_podium()
  waits = [333ms, 871ms, 129ms, 1204ms]
  for each_lasting in waits { tap_beats(tab, 1, each_lasting: each_lasting) }
  tab.click("Stop here")
  tab.set_frame_rate(2)
  tab.click("Listen")
  wait(995ms)
  for beat, until_next in waits {
    heard = notes_heard().size
    expect notes_heard().last()?.beat() != beat
    wait(10ms)
    expect notes_heard()[heard..].any(note => note.tick == beat * 4)
    wait(until_next - 10ms)
  }
}

test "a listener's pointer and keys change nothing, and Escape returns to the review" {
  set_time_limit(120s)
  tab = after_thirteen_beats()
  (review, live_notes) = (review_of(tab), notes_heard().size)
  tab.click("Listen")
  wait(750ms)
  for expected in ["Bar 1, 1", "Bar 1, 2", "Bar 1, 3", "Bar 2, 1", "Bar 2, 2"] {
    for y in [200, 500, 200] { move_to(tab, 100, y) }
    for key in ["space", "down", "left"] { tab.press(key) }
    wait(500ms)
    expect place(tab) == expected and reading(tab)[1..] == ["mf", "smooth"]
    expect lit(tab).is_empty() and mood_heard().loudness == 0.54
  }

  tab.key_down("escape")
  tab.key_repeat("escape")
  tab.key_up("escape")
  wait(2s)
  expect orders_sent().last() == :hush and notes_heard()[live_notes..].last()?.beat() == 4
  expect review_of(tab) == review and figures(tab)[0] == "0:06" and tab.count(css(".bead")) == 13
}

test "a hidden tab waits in silence, and goes on from where it was" {
  tab = after_thirteen_beats()
  live_notes = notes_heard().size
  tab.click("Listen")
  wait(2250ms)
  tab.hide()
  orders = orders_sent().size
  wait(20s)
  expect orders_sent().size == orders and mood_heard().presence == 0.0
  tab.show()
  wait(240ms)
  expect place(tab) == "Bar 1, 3" and mood_heard().presence == 1.0
  wait(20ms)
  expect place(tab) == "Bar 2, 1" and reading(tab)[0] == "120 bpm"
  wait(7s)
  expect notes_heard()[live_notes..] == notes_before(13)

  // A hurried note would have had to wait for the one before it.
  expect orders_sent()[orders..].all(order => not (order is :play(_, delay) and delay > 20))
}

// Where the baton's tip is, to the nearest pixel.
fn tip_of(tab: BrowserTab) -> List<Int> {
  transform = tab.attribute(css(".wand > g"), "transform") else ""
  numbers = transform["translate(".size..].cut(')').0.words().list()
  numbers.filter_map(number => number.to_float()?.round().to_int_clamped())
}

test "a baton beats along in a window of any size, and the players get ready for it" {
  tab = on_the_podium()
  tap_beats(tab, 1)
  for key in ["left", "left", "up", "up"] { tab.press(key) }
  wait(1500ms)
  tap_beats(tab, 1)
  tab.click("Stop here")
  tab.resize(400, 1000)
  tab.set_frame_rate(20)
  tab.click("Listen")
  wait(200ms)
  expect tab.count(css(".open-mouth, .demonstration, .ring")) == 0
  wait(500ms)
  expect tab.count(css(".tuba .open-mouth")) == 1 and tip_of(tab)[1] < 500
  wait(310ms)
  expect tip_of(tab) == [200, 700] and tab.count(css(".ring")) == 1

  // The baton is down in the silent pause, and then lands over the violins.
  wait(1250ms)
  expect tab.count(css(".wand .tip")) == 0 and lit(tab).is_empty()
  wait(750ms)
  expect tip_of(tab) == [40, 700] and lit(tab) == ["Violins"]
}

test "a swell, a silent pause and a long hold all come again" {
  set_time_limit(240s)
  tab = with_mouse_raised(height: 700)
  tab.set_frame_rate(4)

  // The baton can get down to y = 500 without a stroke only by way of a button.
  tab.click("Start over")
  for y in [600, 500] { move_to(tab, 500, y) }
  wait(1500ms)
  wave(tab, 500, 600, 6)
  for y in [450, 400, 350, 300, 250, 200] {
    wait(750ms)
    move_to(tab, 500, y)
  }

  wait(300ms)
  for y in [600, 590] { move_to(tab, 500, y) }
  tab.hover("Start over")
  wait(5500ms)
  for y in [600, 400] { move_to(tab, 500, y) }
  wait(500ms)
  for y in [600, 590] { move_to(tab, 500, y) }
  tab.set_frame_rate(1)
  wait(60s)
  for y in [400, 600, 590] { move_to(tab, 500, y) }
  tab.click("Stop here")
  expect figures(tab)[3] == "60.0 s" and tab.count(css(".bead")) == 9

  tab.set_frame_rate(4)
  tab.click("Listen")
  wait(3600ms)
  expect place(tab) == "Bar 2, 3" and reading(tab)[1] == "p" and mood_heard().loudness == 0.17
  wait(4800ms)
  expect place(tab) == "Bar 2, 3" and mood_heard().loudness == 0.94 and mood_heard().presence == 1.0
  wait(4s)
  frame = moods_heard().size - 1
  wait(2090ms)
  expect place(tab) == "Bar 3, 1" and moods_heard()[frame..].all(mood => mood.presence == 0.0)
  wait(20ms)
  expect place(tab) == "Bar 3, 2"
  wait(9980ms)
  expect place(tab) == "Bar 3, 2" and mood_heard().presence == 1.0
  wait(20ms)
  expect place(tab) == "Bar 3, 3"
}

test "a listener can mute it, stop it and hear it again from the top" {
  tab = after_thirteen_beats()
  tab.click("Listen")
  wait(2200ms)
  tab.click("Mute")
  expect tab.is_visible("Unmute")
  tab.press("m")
  expect tab.is_visible("Mute") and place(tab) == "Bar 1, 3"
  tab.click("Stop listening")
  expect orders_sent().last() == :hush
  tab.press_in("Listen", "enter")
  wait(1200ms)
  expect place(tab) == "Bar 1, 1"
}

test "one Escape is enough while Mute has the focus or the pointer" {
  set_time_limit(120s)
  tab = on_the_podium()
  tap_beats(tab, 2)
  tab.click("Stop here")
  tab.click("Listen")
  tab.focus("Mute")
  tab.hover("Mute")
  wait(1500ms)
  tab.press("escape")
  expect tab.count(css(".bead")) == 2
}

test "a finished performance ends with applause, which waits while hidden and Escape cuts short" {
  set_time_limit(120s)
  tab = on_the_podium()
  tab.set_frame_rate(5)
  tap_beats(tab, 116, each_lasting: 200ms)
  wait(4s)
  (shown, live_notes) = (figures(tab), notes_heard().size)
  tab.click("Listen")
  wait(23_990ms)
  expect place(tab) == "Bar 39, 1" and orders_sent().count(order => order == :applaud) == 1
  wait(3400ms)
  expect tab.is_visible("Bravo!") and orders_sent().count(order => order == :applaud) == 2
  expect notes_heard()[live_notes..] == notes_before(116)
  tab.hide()
  wait(20s)
  expect orders_sent().last() == :hush
  tab.show()
  expect tab.is_visible("Bravo!") and orders_sent().count(order => order == :applaud) == 3
  is_cut_short = each(true, false)
  if is_cut_short { tab.press("escape") } else { wait(200ms) }
  expect figures(tab) == shown and (orders_sent().last() == :hush) == is_cut_short
}
