// What a pause does to the sound and to the tempo.
import test_tabs { BrowserTab, css, wait }
import ./conductor {
  FakeSpeakers, mood_heard, moods_heard, move_to, notes_heard, on_the_podium, place, prompt,
  reading, stage, tap_beats, waiting, wave, with_mouse_raised,
}
import ./music/piece { compose }
import ./speakers { Speakers }

with test_tabs, Speakers = FakeSpeakers {}

// A page test's mouse can't leave the window, but to the stage a button is just as far away.
fn leave_stage(tab: BrowserTab) { tab.hover("Start over") }

fn is_silent_since(frame: Int) -> Bool {
  moods = moods_heard()[frame..]
  not moods.is_empty() and moods.all(mood => mood.presence == 0.0)
}

test "a silent pause lasts through the upbeat, for which the players get ready" {
  set_time_limit(120s)
  tab = with_mouse_raised(height: 700)
  bow = css(".viola:nth-child(1 of .viola) .bow")
  move_to(tab, 500, 200)
  wave(tab, 200, 500, 6)
  leave_stage(tab)
  wait(4s)
  (frame, in_lap) = (moods_heard().size, tab.bounding_box(bow))
  expect tab.count(css(".open-mouth")) == 0

  for y in [450, 200] { move_to(tab, 500, y) }
  wait(2s)
  expect is_silent_since(frame) and prompt(tab) == waiting and place(tab) == "Bar 2, 3"
  expect tab.count(css(".tuba .open-mouth")) == 1 and tab.bounding_box(bow).y < in_lap.y - 10.0

  wave(tab, 200, 500, 1)
  expect place(tab) == "Bar 3, 1" and mood_heard().presence == 1.0
  wait(500ms)
  expect notes_heard() == compose(:waltz, 1).score.notes.filter(note => note.beat() < 7)
}

test "a nudge of the mouse and an arrow key don't end the keyboard's silent pause" {
  set_time_limit(120s)
  tab = with_mouse_raised(height: 700)
  tap_beats(tab, 6)
  wait(4s)
  frame = moods_heard().size
  move_to(tab, 502, 300)
  tab.press("up")
  wait(500ms)
  expect is_silent_since(frame) and prompt(tab) == waiting
}

test "a held chord comes back after a short slip off the stage" {
  set_time_limit(120s)
  tab = with_mouse_raised(height: 700)
  move_to(tab, 500, 200)
  wave(tab, 200, 500, 6)
  wait(2s)
  leave_stage(tab)
  wait(200ms)
  expect mood_heard().presence == 0.0
  move_to(tab, 500, 2)
  wait(1s)
  expect mood_heard().presence == 1.0 and place(tab) == "Bar 2, 3"
  expect prompt(tab) == "Holding the chord. Raise the baton to swell it"
}

type Exit = leave_stage | release_space | lift_finger | hide_tab
type Fidget = raise_mouse | press_keys | look_away | rest_finger

// Gives a beat, and then leaves the orchestra alone for half a second longer than a pause takes.
fn fall_silent(tab: BrowserTab, exit: Exit) {
  match exit {
    :leave_stage | :hide_tab => for y in [500, 450] { move_to(tab, 500, y) }
    :release_space => tab.press("space")
    :lift_finger => {
      tab.finger_down(stage(), 500.0, 300.0)
      tab.finger_move(stage(), 500.0, 500.0)
      tab.finger_up()
    }
  }

  if exit == :leave_stage { leave_stage(tab) }
  if exit == :hide_tab { tab.hide() }
  wait(1800ms)
  tab.show()
}

test "however a silence began, nothing but a stroke ends it" {
  set_time_limit(120s)
  exit = each(Exit.leave_stage, :release_space, :lift_finger, :hide_tab)
  var fidgets = Fidget.all
  if each(true, false) { fidgets.reverse() }
  tab = with_mouse_raised()
  tab.set_frame_rate(4)
  fall_silent(tab, exit)
  frame = moods_heard().size
  for fidget in fidgets {
    match fidget {
      :raise_mouse => move_to(tab, 500, 200)
      :press_keys => for key in ["up", "down", "left", "right", "c", "m"] { tab.press(key) }
      :look_away => {
        tab.hide()
        tab.show()
      }
      :rest_finger => tab.finger_down(stage(), 100.0, 300.0)
    }

    wait(250ms)
    expect is_silent_since(frame) and prompt(tab) == waiting
  }

  tap_beats(tab, 1, each_lasting: 250ms)
  expect mood_heard().presence == 1.0 and place(tab) == "Bar 1, 2"
}

test "two long holds in a row leave the tempo alone, and smooth waves still read as smooth" {
  set_time_limit(120s)
  tab = with_mouse_raised(height: 700)
  move_to(tab, 500, 200)
  wave(tab, 200, 500, 7)
  for hold in [0s, 2500ms, 2500ms, 0s, 0s, 0s] {
    wait(hold)
    wave(tab, 200, 500, 1)
    expect reading(tab) == ["120 bpm", "f", "smooth"]
  }
}

test "two shorter pauses in a row settle into a slow beat" {
  tab = on_the_podium()
  tap_beats(tab, 8)
  wait(1s)
  for tempo in ["120 bpm", "40 bpm", "40 bpm"] {
    tap_beats(tab, 1, each_lasting: 1500ms)
    expect reading(tab)[0] == tempo
  }
}
