// The movements that the page's tests conduct with, and the ears that they listen with.
import math { tau }
import test_tabs { BrowserTab, css, open_blank_tab, role, wait }
import ./rules/mood { Mood }
import ./rules/score { Note }
import ./sound/synth { Order }
import ./speakers { Speakers }

pub data FakeSpeakers {}

pub FakeSpeakers is Speakers {
  fn wake(self) {}
  fn send(self, _orders: [Order]) {}
}

pub fn orders_sent() -> List<Order> { Speakers.send.calls.flat_map(call => call.args.orders) }

pub fn notes_heard() -> List<Note> {
  orders_sent().filter_map(order => if order is :play(note, _) { note } else { none })
}

pub fn moods_heard() -> List<Mood> {
  orders_sent().filter_map(order => if order is :follow(mood) { mood } else { none })
}

pub fn mood_heard() -> Mood { moods_heard().last() else panic("no mood was sent") }

pub data Device { width: Int, height: Int, has_touch_screen: Bool = false }

pub const laptop = Device { width: 1000, height: 700 }
pub const tablet = Device { ..laptop, has_touch_screen: true }
pub const narrow_window = Device { width: 390, height: 800 }
pub const phone = Device { ..narrow_window, has_touch_screen: true }

// It has few frames, since each takes time to test. Tabs of one `browser` share their storage.
pub fn open_page(address: Str, browser: Str = "own", device: Device = laptop) -> BrowserTab {
  tab = open_blank_tab(browser: browser)
  if device.has_touch_screen { tab.add_touch_screen() }
  tab.resize(device.width, device.height)
  tab.set_frame_rate(10)
  tab.visit(address)
  tab
}

// The baton has just been picked up, for the keys, the mouse or a finger.
pub fn on_the_podium(address: Str = "/?opus=1", device: Device = laptop) -> BrowserTab {
  tab = open_page(address, device: device)
  if device.has_touch_screen {
    tab.tap("Pick up the baton")
  } else {
    tab.click("Pick up the baton")
  }

  tab
}

// The mouse has then made its upbeat, to (500, 300), and there are frames enough to follow it.
pub fn with_mouse_raised(height: Int = 800) -> BrowserTab {
  tab = on_the_podium(device: Device { ..laptop, height })
  tab.set_frame_rate(25)
  for y in [400, 300] { move_to(tab, 500, y) }
  tab
}

pub fn stage() -> Text { role(:img, "The orchestra") }
pub fn move_to(tab: BrowserTab, x: Int, y: Int) { tab.point_at(stage(), F64(x), F64(y)) }

// An instant stroke that goes down from y = 300 and comes back, and then a wait for the next.
pub fn flick(tab: BrowserTab, size: Int = 200, then_wait: Duration = 480ms) {
  for y in [300 + size, 300] { move_to(tab, 500, y) }
  wait(then_wait)
}

// Strokes from `top` down to `bottom` and back, which are rounded unless they're at an even speed.
// Each beat comes three fifths of the way through its wave.
pub fn wave(
  tab: BrowserTab,
  top: Int,
  bottom: Int,
  times: Int,
  x: Int = 500,
  each_lasting: Duration = 500ms,
  is_even: Bool = false,
) {
  for step in 1..=times * 10 {
    turn = F64(step % 10) / 10.0
    depth = if is_even { 2.0 * min(turn, 1.0 - turn) } else { (1.0 - (tau * turn).cos()) / 2.0 }
    wait(each_lasting / 10)
    tab.point_at(stage(), F64(x), F64(top) + F64(bottom - top) * depth)
  }
}

// The mouse has made an upbeat and then waved. The last beat was 200 ms ago.
pub fn after_waves(top: Int, bottom: Int, times: Int) -> BrowserTab {
  tab = on_the_podium()
  for y in [bottom, top] { move_to(tab, 500, y) }
  wave(tab, top, bottom, times)
  tab
}

// What the stand shows, as in "Bar 2, 3". It's "Bar 1" alone until the first stroke.
pub fn place(tab: BrowserTab) -> Text {
  (tab.texts(css(".place .bar")) + tab.texts(css(".count.lit"))).join(", ")
}

pub fn reading(tab: BrowserTab) -> List<Text> { tab.texts(css(".reading > *")) }
pub fn prompt(tab: BrowserTab) -> Text { tab.texts(css(".prompt")).join("") }

pub const waiting = "They're waiting for your next stroke"

// The sections whose names are lit up.
pub fn lit(tab: BrowserTab) -> List<Text> { tab.texts(css(".nameplate.lit")) }

// Gives beats with the space bar. That needs no layout, so it's far quicker to test than a pointer.
pub fn tap_beats(tab: BrowserTab, count: Int, each_lasting: Duration = 500ms) {
  for _ in 0..count {
    tab.press("space")
    wait(each_lasting)
  }
}

pub fn figures(tab: BrowserTab) -> List<Text> { tab.texts(css(".figures dd")) }

// All that a review says, and the beats on its chart without the places that the window gives them.
pub fn review_of(tab: BrowserTab) -> List<Text> {
  var shown = tab.texts(css(".review hgroup > *, .figures dd, .key, .pause-length"))
  for number in 1..=tab.count(css(".bead")) {
    bead = css(".bead:nth-child({number} of .bead)")
    height = (tab.attribute(bead, "transform") else "").cut_last(' ').1 else ""
    shown.push("{tab.attribute(bead, "fill") else ""} {height} {tab.attribute(bead, "d") else ""}")
  }

  shown
}

// The link that a review gives, without its host.
pub fn copy_link(tab: BrowserTab) -> Text {
  tab.click("Copy link")
  "/#{(tab.copied() else "").cut('#').1 else panic("no link was copied")}"
}

// Thirteen beats at 120 a minute, and then the review. Some keys are pressed after the sixth, and
// the usual ones make the rest loud and crisp.
pub fn give_thirteen_beats(tab: BrowserTab, halfway: [Str] = ["up", "up", "c"]) {
  tap_beats(tab, 6)
  for key in halfway { tab.press(key) }
  tap_beats(tab, 7)
  tab.click("Stop here")
}
