import test_tabs { BrowserTab, css, wait }
import ./conductor {
  FakeSpeakers, mood_heard, on_the_podium, orders_sent, place, prompt, reading, tap_beats, waiting,
}
import ./speakers { Speakers }

with test_tabs, Speakers = FakeSpeakers {}

test "holding Space is one beat that's sustained, and letting go ends the chord" {
  tab = on_the_podium()
  tab.key_down("space")
  for _ in 0..4 {
    wait(500ms)
    tab.key_repeat("space")
  }

  expect place(tab) == "Bar 1, 1" and prompt(tab) == "Holding the chord"
  expect mood_heard().presence == 1.0
  tab.key_up("space")
  wait(200ms)
  expect prompt(tab) == waiting and mood_heard().presence == 0.0
}

test "the up arrow swells a chord that Space is holding" {
  tab = on_the_podium()
  tab.key_down("space")
  wait(2s)
  expect mood_heard().loudness == 0.54
  for _ in 0..2 { tab.press("up") }
  wait(200ms)
  expect mood_heard().loudness == 1.0
}

test "holding M mutes once, and doesn't unmute again" {
  tab = on_the_podium()
  tab.key_down("m")
  tab.key_repeat("m")
  expect tab.is_visible("Unmute")
}

// What the page shows a beat after a key has been held for some repeats.
fn after_holding(key: Str, repeats: Int) -> Text {
  tab = on_the_podium()
  tab.key_down(key)
  for _ in 0..repeats { tab.key_repeat(key) }
  tab.key_up(key)
  wait(480ms)
  tap_beats(tab, 1)
  shown = tab.screen() + place(tab)
  tab.hide()  // It needs no more frames.
  shown
}

test "holding a key is the same as pressing it, but for the arrows, which go on stepping" {
  set_time_limit(120s)
  for command in commands {
    is_arrow = command.keys is "up" | "down" | "left" | "right"
    if is_arrow { continue }
    once = after_holding(command.keys, 0)
    for repeats in 1..=2 { expect after_holding(command.keys, repeats) == once }
  }

  expect after_holding("up", 1) != after_holding("up", 0)
}

test "the arrows step through every dynamic mark, and stop at the ends" {
  tab = on_the_podium()
  for _ in 0..9 { tab.press("down") }
  for mark in ["pp", "p", "mp", "mf", "f", "ff", "ff"] {
    tap_beats(tab, 1, each_lasting: 480ms)
    expect reading(tab) == ["125 bpm", mark, "smooth"]
    tab.press("up")
  }
}

test "a lean reaches the sound, and starting over forgets it" {
  tab = on_the_podium()
  for key in ["left", "left", "left", "c"] { tab.press(key) }
  tap_beats(tab, 4)
  expect mood_heard().lean.favorite() == :violins and mood_heard().crispness == 1.0
  tab.click("Start over")
  expect place(tab) == "Bar 1"
  tap_beats(tab, 4)
  expect place(tab) == "Bar 2, 1"
  expect mood_heard().lean.favorite() is none and mood_heard().crispness == 0.0
}

test "Space goes on beating after a button has been used" {
  tab = on_the_podium()
  tab.click("Mute")
  tap_beats(tab, 3)
  expect place(tab) == "Bar 1, 3" and tab.is_visible("Unmute")
}

test "the keys are listed, and give no beats while they are" {
  tab = on_the_podium()
  tab.press("?")
  expect tab.has_text(css("dialog"), "Crisp or smooth")
  tap_beats(tab, 1)
  expect place(tab) == "Bar 1"
}

test "the demonstration ends at the first stroke, and the cat wakes only for a fortissimo" {
  tab = on_the_podium()
  expect tab.count(css(".demonstration")) == 1
  for is_awake in [false, false, true] {
    tap_beats(tab, 1)
    expect (tab.count(css(".cat.awake")) == 1) == is_awake
    tab.press("up")
  }

  expect tab.count(css(".demonstration")) == 0
}

test "two strokes within one frame are still heard one after the other" {
  tab = on_the_podium()
  tab.press("space")
  tab.press("space")
  wait(150ms)
  starts = orders_sent()
    .filter_map(order => if order is :play(note, wait) { (note.tick, wait) } else { none })
  expect Set.of(starts.filter(start => start.0 <= 4)) == Set.of([(0, 0), (4, 18)])
}

// The numbers in an element's transform, such as x, y and the scale.
fn transform_of(tab: BrowserTab, selector: Str) -> List<F64> {
  transform = tab.attribute(css(selector), "transform") else ""
  transform.replace("(", " ").replace(")", " ").words().list().filter_map(word => word.to_float())
}

test "a section that's leaned toward comes forward" {
  tab = on_the_podium()
  (tuba, timpani) = (transform_of(tab, ".tuba"), transform_of(tab, ".timpani"))
  for _ in 0..2 { tab.press("right") }
  wait(3s)
  expect transform_of(tab, ".tuba")[2].is_near(tuba[2] * 1.13, 0.002)
  expect transform_of(tab, ".timpani") == timpani
}

// Each is ↑ if it's true, and otherwise ↓.
type Arrows = List<Bool> where it.size <= 5

test "a held chord is as loud as the next beat would be, but never softer than its own" (
  before: Arrows,
  during: Arrows,
) {
  set_time_limit(120s)
  tab = on_the_podium()
  tab.set_frame_rate(4)
  for is_up in before {
    tab.press(if is_up { "up" } else { "down" })
  }

  tab.key_down("space")
  wait(1500ms)
  own = mood_heard().loudness
  for is_up in during {
    tab.press(if is_up { "up" } else { "down" })
  }

  wait(300ms)
  held = mood_heard().loudness
  tab.key_up("space")
  tap_beats(tab, 1)
  expect held == max(own, mood_heard().loudness)
}

test "Shift and Space does nothing after a click on Start over, which Enter still works" {
  tab = on_the_podium()
  tab.click("Start over")
  tap_beats(tab, 10)
  tab.press("shift+space")
  expect place(tab) == "Bar 4, 1"
  tap_beats(tab, 1)
  expect place(tab) == "Bar 4, 2"
  for key in ["shift+tab", "tab", "enter"] { tab.press(key) }
  expect place(tab) == "Bar 1"
}

test "Space presses no toolbar button, whatever other keys are down and whenever they come down" {
  button = each("Mute", "Conduct by keyboard", "Start over", "Stop here")
  tab = on_the_podium()
  tap_beats(tab, 1)
  tab.focus(button)
  var beats = 1
  for choice in 1..16 {
    keys = ["shift", "ctrl", "alt", "meta"]
    others = List.filled_by(4, i => i).filter(i => (choice >> i) & 1 == 1).map(i => keys[i])
    for is_space_first in [false, true] {
      if is_space_first {
        tab.key_down("space")
        beats += 1
      }

      for key in others { tab.key_down(key) }
      if is_space_first { tab.key_repeat("space") } else { tab.key_down("space") }
      tab.key_up("space")
      for key in others { tab.key_up(key) }
      expect place(tab) == "Bar {(beats - 1) / 3 + 1}, {(beats - 1) % 3 + 1}"
      expect tab.count(css("[aria-label=Mute]")) == 1 and tab.count(css("dialog")) == 0
    }
  }
}

test "nor does it press one that the mouse is down on" {
  set_time_limit(120s)
  tab = on_the_podium()
  tap_beats(tab, 2)
  tab.point_at("Start over", 18.0, 18.0)
  tab.pointer_down()
  tap_beats(tab, 1)
  expect place(tab) == "Bar 1, 3"
}

test "Space still presses the button that closes the list of keys" {
  tab = on_the_podium()
  tab.press("?")
  tab.press_in("Back to the podium", "space")
  expect tab.count(css("dialog")) == 0 and place(tab) == "Bar 1"
}
