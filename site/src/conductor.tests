// The movements that the page's tests conduct with.
import test_tabs { BrowserTab, css, open_blank_tab, role, wait }

// A tab of 1000 by 800 pixels, with the baton in hand at the top of its middle.
pub fn on_the_podium() -> BrowserTab {
  tab = open_blank_tab()
  tab.resize(1000, 800)
  tab.visit("/")
  tab.click("Pick up the baton")
  move_to(tab, 500, 400)
  move_to(tab, 500, 300)
  tab
}

pub fn stage() -> Text { role(:img, "The orchestra") }
pub fn move_to(tab: BrowserTab, x: Int, y: Int) { tab.point_at(stage(), F64(x), F64(y)) }

// An instant stroke that goes down from y = 300 and comes back, and then a wait for the next.
pub fn flick(tab: BrowserTab, size: Int = 200, then_wait: Duration = 480ms) {
  for y in [300 + size, 300] { move_to(tab, 500, y) }
  wait(then_wait)
}

// A stroke of 200 pixels at an even speed, which takes 480 ms there and back.
pub fn wave(tab: BrowserTab) {
  for step in 1..=10 {
    wait(48ms)
    move_to(tab, 500, 500 - 40 * (step - 5).abs())
  }
}

// What the stand shows, as in "Bar 2, 3". It's "Bar 1" alone until the first stroke.
pub fn place(tab: BrowserTab) -> Text {
  (tab.texts(css(".place .bar")) + tab.texts(css(".count.lit"))).join(", ")
}

pub fn reading(tab: BrowserTab) -> List<Text> { tab.texts(css(".reading > *")) }
pub fn prompt(tab: BrowserTab) -> Text { tab.texts(css(".prompt")).join("") }
