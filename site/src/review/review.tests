import test_tabs { BrowserTab, css, wait }
import ../conductor {
  Device, FakeSpeakers, figures, narrow_window, notes_heard, on_the_podium, orders_sent, place,
  prompt, tap_beats,
}
import ../music/piece { compose }
import ../speakers { Speakers }

with test_tabs, Speakers = FakeSpeakers {}

fn bead(tab: BrowserTab, number: Int, attribute: Str) -> Text {
  tab.attribute(css(".bead:nth-child({number} of .bead)"), attribute) else ""
}

// Eight beats: four at 120 a minute, one that's held for 2.5 s, and then three at 150 that are
// louder, crisp and for the woodwinds. It's stopped there, in a window that gives each beat 60
// pixels.
fn after_eight_uneven_beats() -> BrowserTab {
  tab = on_the_podium(device: Device { width: 830, height: 800 })
  tap_beats(tab, 4)
  tab.press("space")
  for key in ["up", "up", "c", "left"] { tab.press(key) }
  wait(2500ms)
  tap_beats(tab, 3, each_lasting: 400ms)
  tab.click("Stop here")
  tab
}

test "the figures are those of the performance" {
  tab = after_eight_uneven_beats()
  expect figures(tab) == ["0:05", "120 bpm", "mf to ff", "2.5 s", "Woodwinds"]
  expect tab.texts(css(".review h2")) == ["Maestro Leaves to Put the Kettle On"]
}

test "the chart draws each beat where it belongs" {
  tab = after_eight_uneven_beats()
  expect tab.texts(css(".passage")) == ["Intro", "Theme"]
  expect tab.texts(css(".tempo-scale")) == ["100", "160"]
  expect tab.attribute(css("path.tempo"), "d")
    == "M 76 111.3 h 0 L 136 111.3 L 196 111.3 L 256 111.3 M 376 71.3 h 0 L 436 71.3"
  expect tab.attribute(css(".pause"), "d") == "M 316 54 V 164"
  expect tab.texts(css(".pause-length")) == ["2.5 s"]

  expect tab.count(css(".bead")) == 8 and tab.texts(css(".key")) == ["Woodwinds", "Everyone"]
  expect bead(tab, 5, "transform") == "translate(316 224) scale(9 34.2)"
  expect bead(tab, 6, "transform") == "translate(376 224) scale(9 60)"
  expect bead(tab, 5, "fill") == "#d9cdbd" and bead(tab, 6, "fill") == "#7fd1a8"
  expect bead(tab, 5, "d").starts_with("M 0 -1 Q 1 -1 ") and bead(tab, 6, "d").contains("Q 1 0 0 1")
}

test "a steady, slow beat has no pauses in it" {
  tab = on_the_podium()
  tap_beats(tab, 6, each_lasting: 1500ms)
  tab.click("Stop here")
  expect figures(tab) == ["0:08", "40 bpm", "mf", "None", "None"]
  expect tab.count(css(".fermata")) == 0 and tab.has_text(css(".notice"), "time to cough")
}

test "a whole waltz plays every note, waits for its cut-off, and ends in applause" {
  set_time_limit(120s)
  tab = on_the_podium()
  tap_beats(tab, 84, each_lasting: 200ms)
  expect prompt(tab) == "Hold it right there…"
  tap_beats(tab, 31, each_lasting: 200ms)
  wait(5s)
  expect place(tab) == "Bar 39, 1" and prompt(tab).contains("one last stroke")
  expect not orders_sent().has(:applaud)

  // Nobody stops on exactly the right stroke.
  tap_beats(tab, 3)
  expect tab.is_visible("Bravo!") and orders_sent().count(order => order == :applaud) == 1
  expect notes_heard() == compose(:waltz, 1).score.notes
  tap_beats(tab, 6)
  expect tab.count(css(".bead")) == 115
  expect figures(tab) == ["0:28", "300 bpm", "mf", "5.2 s", "None"]
}

test "an encore starts the same piece afresh" {
  tab = after_eight_uneven_beats()
  tab.click("Encore")
  expect place(tab) == "Bar 1" and tab.address() == "/?style=waltz&opus=1"
  tap_beats(tab, 2)
  tab.click("Stop here")
  expect figures(tab) == ["0:01", "120 bpm", "mf", "None", "None"]
}

test "the review gives a link to the performance, and leads back to the program" {
  tab = after_eight_uneven_beats()
  tab.click("Copy link")
  expect (tab.copied() else "").contains("/#performance=")
    and tab.is_visible("A link to this performance is copied.")
  if each(true, false) { tab.click("Another piece") } else { tab.press("escape") }
  expect tab.is_visible("Pick up the baton") and tab.count(css(".review")) == 0
}

test "a stray click beside the review doesn't throw it away" {
  set_time_limit(120s)
  tab = on_the_podium()
  tap_beats(tab, 2)
  tab.click("Stop here")
  wait(1s)
  tab.point_at(css(".review"), -20.0, 10.0)
  tab.pointer_down()
  tab.pointer_up()
  wait(1s)
  expect tab.count(css(".bead")) == 2
}

fn bottom_of(tab: BrowserTab, selector: Str) -> F64 {
  box = tab.bounding_box(css(selector))
  box.y + box.height
}

// Whether the four buttons are wholly in the review and the window, with no toast over them.
fn are_buttons_clear(tab: BrowserTab, height: F64) -> Bool {
  (review, toasts) = (tab.bounding_box(css(".review")), tab.bounding_boxes(css(".toast")))
  buttons = tab.bounding_boxes(css(".review footer button"))
  buttons.size == 4 and buttons.all(button => {
    button.y >= max(review.y, 0.0)
      and button.y + button.height <= min(review.y + review.height, height)
      and not toasts.any(toast => toast.overlaps(button))
  })
}

test "a review that's too tall for a phone scrolls, and leaves its buttons in view and uncovered" {
  set_time_limit(240s)
  tab = on_the_podium(address: "/?style=march&opus=1", device: narrow_window)
  tab.set_frame_rate(3)

  // The waits let each lean arrive, and the pause makes for a long notice.
  for i, key in ["left", "left", "right", "right", "right", "right", "right"] {
    tab.press(key)
    wait(if i == 3 { 6s } else { 1s })
    for _ in 0..22 { tab.press("space") }
  }

  wait(5s)
  expect tab.count(css(".key")) == 6 and tab.count(css(".bead")) == 153
  tab.click("Copy link")
  wait(1s)
  expect tab.is_visible("A link to this performance is copied.") and are_buttons_clear(tab, 800.0)
  expect bottom_of(tab, ".figures") > bottom_of(tab, ".gazette")

  for (width, height) in [(390, 800), (1000, 700), (800, 390)] {
    tab.resize(width, height)
    tab.scroll_by(css(".gazette"), 0.0, 1000.0)
    for _ in 0..6 { tab.click("Copy link") }
    wait(1s)
    expect bottom_of(tab, ".figures") <= bottom_of(tab, ".gazette")
    expect are_buttons_clear(tab, F64(height))
  }
}
