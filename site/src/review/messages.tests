// A review's messages, which mustn't outlast it.
import test_tabs { BrowserTab, css, wait }
import ../conductor {
  Device, FakeSpeakers, copy_link, laptop, mood_heard, move_to, narrow_window, on_the_podium, place,
  tap_beats, wave,
}
import ../speakers { Speakers }

with test_tabs, Speakers = FakeSpeakers {}

const copied = "A link to this performance is copied."

fn after_copying(device: Device = laptop) -> BrowserTab {
  tab = on_the_podium(device: device)
  tap_beats(tab, 2)
  tab.click("Stop here")
  tab.click("Copy link")
  expect tab.is_visible(copied)
  tab
}

test "after Copy link and Encore, a baton in the bottom corner holds its chord" {
  set_time_limit(120s)
  tab = after_copying()
  tab.click("Encore")
  expect not tab.is_visible(copied)
  for y in [660, 450] { move_to(tab, 850, y) }
  wave(tab, 450, 660, 1, x: 850)
  move_to(tab, 850, 660)
  wait(4s)
  expect place(tab) == "Bar 1, 2" and mood_heard().presence == 1.0
}

test "after Copy link and Listen, nothing covers a phone's stand" {
  set_time_limit(120s)
  tab = after_copying(device: narrow_window)
  tab.click("Listen")
  stand = tab.bounding_box(css(".stand"))
  expect not tab.bounding_boxes(css(".toast, .toasts")).any(toast => toast.overlaps(stand))
}

test "however a review is left, its messages go at once, and don't come back with the next" {
  way_out = each("Encore", "Listen", "Another piece", "escape", "a pasted link")
  tab = after_copying()
  link = copy_link(tab)
  match way_out {
    "escape" => tab.press("escape")
    "a pasted link" => tab.visit(link)
    else => tab.click(way_out)
  }

  expect tab.count(css(".toast")) == 0
  match way_out {
    "Encore" => {
      tap_beats(tab, 2)
      tab.click("Stop here")
    }
    "Listen" => tab.press("escape")
    else => tab.visit(link)
  }

  expect tab.count(css(".review")) == 1 and tab.count(css(".toast")) == 0
}

test "the message goes by itself 5 seconds after the latest copy" {
  tab = after_copying()
  wait(3s)
  tab.click("Copy link")
  wait(4900ms)
  expect tab.is_visible(copied)
  wait(200ms)
  expect not tab.is_visible(copied)
}
