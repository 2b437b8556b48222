import test_tabs { BrowserTab, css, wait }
import ../conductor { FakeSpeakers, after_waves, flick, place, tap_beats, with_mouse_raised }
import ../speakers { Speakers }

with test_tabs, Speakers = FakeSpeakers {}

// Where each ring is, to the nearest pixel.
fn rings_of(tab: BrowserTab) -> List<List<Int?>> {
  List.filled_by(tab.count(css(".ring")), i => {
    ring = css(".ring:nth-child({i + 1} of .ring)")
    ["cx", "cy"].map(name => tab.attribute(ring, name)?.to_float()?.round().to_int_clamped())
  })
}

fn has_trail(tab: BrowserTab) -> Bool { tab.attribute(css(".trail"), "d") != "" }

test "a pointer and a replay leave a trail and three rings, and Space leaves neither" {
  set_time_limit(120s)
  tab = after_waves(200, 500, 5)
  expect rings_of(tab) == [[500, 500], [500, 500], [500, 500]] and has_trail(tab)
  tab.hover("Start over")
  wait(200ms)
  expect not has_trail(tab)

  tab.click("Start over")
  tap_beats(tab, 5)
  expect rings_of(tab).is_empty() and not has_trail(tab)

  tab.click("Stop here")
  tab.click("Listen")
  wait(3100ms)
  expect place(tab) == "Bar 2, 2"
  expect rings_of(tab) == [[500, 490], [500, 490], [500, 490]] and has_trail(tab)
}

test "the rings are those of the last three strokes" {
  set_time_limit(120s)
  tab = with_mouse_raised()
  for size in [100, 150, 200, 250, 300] { flick(tab, size: size) }
  expect rings_of(tab) == [[500, 500], [500, 550], [500, 600]]
}
