import test_tabs { BrowserTab, css, wait }
import ./conductor {
  FakeSpeakers, at_the_keyboard, figures, give_thirteen_beats, mood_heard, move_to, notes_heard,
  orders_sent, place, prompt, reading, review_of, tap_beats,
}
import ./music/piece { compose }
import ./rules/score { Note }
import ./speakers { Speakers }

with test_tabs, Speakers = FakeSpeakers {}

fn after_thirteen_beats() -> BrowserTab {
  tab = at_the_keyboard()
  tab.resize(1000, 700)
  give_thirteen_beats(tab)
  tab
}

fn notes_before(beat: Int) -> List<Note> {
  compose(:waltz, 1).score.notes.filter(note => note.beat() < beat)
}

test "a replay starts after a second, gives each stroke as it was, and returns to the review" {
  tab = after_thirteen_beats()
  (review, live_notes) = (review_of(tab), notes_heard().size)
  expect figures(tab)[..3] == ["0:06", "120 bpm", "mf to ff"]
  tab.click("Listen")
  wait(990ms)
  expect notes_heard().size == live_notes and place(tab) == "Bar 1" and reading(tab).is_empty()
  expect prompt(tab) == "Playing it back"
  wait(20ms)
  expect place(tab) == "Bar 1, 1" and reading(tab) == ["125 bpm", "mf", "smooth"]
  expect notes_heard().size > live_notes and mood_heard().loudness == 0.54
  wait(3s)
  expect place(tab) == "Bar 3, 1" and reading(tab) == ["120 bpm", "ff", "crisp"]
  expect mood_heard().loudness == 1.0 and mood_heard().crispness == 1.0
  wait(3s)
  expect place(tab) == "Bar 5, 1"
  wait(1980ms)
  expect place(tab) == "Bar 5, 1" and prompt(tab) == "Playing it back"
  wait(20ms)
  expect review_of(tab) == review and orders_sent().last() == :hush
  expect notes_heard()[live_notes..] == notes_before(13) and not orders_sent().has(:applaud)
}

test "a stroke comes at its own time, however few frames there are" {
  tab = at_the_keyboard()
  waits = [333ms, 871ms, 129ms, 1204ms]
  for each_lasting in waits { tap_beats(tab, 1, each_lasting: each_lasting) }
  tab.click("Stop here")
  tab.set_frame_rate(2)
  tab.click("Listen")
  wait(995ms)
  for beat, until_next in waits {
    heard = notes_heard().size
    expect notes_heard().last()?.beat() != beat
    wait(10ms)
    expect notes_heard()[heard..].any(note => note.tick == beat * 4)
    wait(until_next - 10ms)
  }
}

test "a listener's pointer and keys change nothing, and Escape returns to the review" {
  set_time_limit(120s)
  tab = after_thirteen_beats()
  (review, live_notes) = (review_of(tab), notes_heard().size)
  tab.click("Listen")
  wait(750ms)
  for expected in ["Bar 1, 1", "Bar 1, 2", "Bar 1, 3", "Bar 2, 1", "Bar 2, 2"] {
    for y in [200, 500, 200] { move_to(tab, 100, y) }
    for key in ["space", "down", "left"] { tab.press(key) }
    wait(500ms)
    expect place(tab) == expected and reading(tab)[1..] == ["mf", "smooth"]
    expect tab.count(css(".nameplate.lit")) == 0 and mood_heard().loudness == 0.54
  }

  tab.key_down("escape")
  tab.key_repeat("escape")
  tab.key_up("escape")
  wait(2s)
  expect orders_sent().last() == :hush and notes_heard()[live_notes..].last()?.beat() == 4
  expect review_of(tab) == review and figures(tab)[0] == "0:06" and tab.count(css(".bead")) == 13
}

test "a hidden tab waits in silence, and goes on from where it was" {
  tab = after_thirteen_beats()
  live_notes = notes_heard().size
  tab.click("Listen")
  wait(2250ms)
  tab.hide()
  orders = orders_sent().size
  wait(20s)
  expect orders_sent().size == orders and mood_heard().presence == 0.0
  tab.show()
  wait(240ms)
  expect place(tab) == "Bar 1, 3" and mood_heard().presence == 1.0
  wait(20ms)
  expect place(tab) == "Bar 2, 1" and reading(tab)[0] == "120 bpm"
  wait(7s)
  expect notes_heard()[live_notes..] == notes_before(13)

  // A hurried note would have had to wait for the one before it.
  expect orders_sent()[orders..].all(order => not (order is :play(_, delay) and delay > 20))
}

test "a listener can mute it, stop it and hear it again from the top" {
  tab = after_thirteen_beats()
  tab.click("Listen")
  wait(2200ms)
  tab.click("Mute")
  expect tab.is_visible("Unmute")
  tab.press("m")
  expect tab.is_visible("Mute") and place(tab) == "Bar 1, 3"
  tab.click("Stop listening")
  expect orders_sent().last() == :hush
  tab.press_in("Listen", "enter")
  wait(1200ms)
  expect place(tab) == "Bar 1, 1"
}

test "a finished performance ends with applause, which waits while hidden and Escape cuts short" {
  set_time_limit(120s)
  tab = at_the_keyboard()
  tab.set_frame_rate(5)
  tap_beats(tab, 116, each_lasting: 200ms)
  wait(4s)
  (shown, live_notes) = (figures(tab), notes_heard().size)
  tab.click("Listen")
  wait(23_990ms)
  expect place(tab) == "Bar 39, 1" and orders_sent().count(order => order == :applaud) == 1
  wait(3400ms)
  expect tab.is_visible("Bravo!") and orders_sent().count(order => order == :applaud) == 2
  expect notes_heard()[live_notes..] == notes_before(116)
  tab.hide()
  wait(20s)
  expect orders_sent().last() == :hush
  tab.show()
  expect tab.is_visible("Bravo!") and orders_sent().count(order => order == :applaud) == 3
  is_cut_short = each(true, false)
  if is_cut_short { tab.press("escape") } else { wait(200ms) }
  expect figures(tab) == shown and (orders_sent().last() == :hush) == is_cut_short
}
