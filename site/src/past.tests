import test_tabs { BrowserTab, css, wait }
import ./conductor {
  FakeSpeakers, copy_link, give_thirteen_beats, on_the_podium, place, review_of, tap_beats,
}
import ./speakers { Speakers }

with test_tabs, Speakers = FakeSpeakers {}

fn opuses(tab: BrowserTab) -> List<Text> { tab.texts(css(".past tbody td:nth-child(2)")) }
fn in_list(row: Int, button: Str) -> Text { css(".past tbody tr:nth-child({row}) {button}") }

fn finish_waltz(opus: Int) -> BrowserTab {
  tab = on_the_podium(address: "/?opus={opus}")
  tab.set_frame_rate(1)
  for _ in 0..116 { tab.press("space") }
  wait(4s)
  tab
}

test "a past performance is listed, and opens the review that it first had" {
  tab = on_the_podium()
  tab.click("Stop here")
  expect not tab.is_visible("Past performances")
  tab.click("Pick up the baton")
  give_thirteen_beats(tab)
  (review, link) = (review_of(tab), copy_link(tab))
  tab.click("Listen")
  wait(3250ms)
  tab.press("escape")
  tab.visit("/?style=march&opus=12")
  tab.click("Past performances")
  cells = tab.texts(css(".past tbody td"))
  expect cells[..3]
    == ["Waltz of the Threadbare Lampshade", "Op. 1", "Maestro Leaves to Put the Kettle On"]
  expect cells[3].starts_with("Mar 1, 2027, 9:00") and cells[4] == "0:06" and opuses(tab).size == 1

  tab.press_in("Waltz of the Threadbare Lampshade", "enter")
  expect review_of(tab) == review and copy_link(tab) == link
  tab.click("Encore")
  expect place(tab) == "Bar 1" and tab.address() == "/?style=waltz&opus=1"
  expect tab.has_text(css(".toolbar h1"), "Waltz of the Threadbare Lampshade")
}

test "two tabs see each other's performances, newest first, and either can remove one" {
  set_time_limit(120s)
  other = on_the_podium(address: "/?opus=2")
  tap_beats(other, 2)
  other.hide()
  tab = finish_waltz(1)
  tab.press("escape")
  tab.click("Past performances")
  other.show()
  other.click("Stop here")
  expect opuses(tab) == ["Op. 2", "Op. 1"]

  other.press("escape")
  other.click("Past performances")
  other.press_in(in_list(2, ".icon"), "enter")
  expect opuses(tab) == ["Op. 2"] and other.is_focused(css(".past [tabindex]"))
  tab.click(in_list(1, ".icon"))
  expect other.is_visible("There are none left.")
  tab.click("Close")
  expect not tab.is_visible("Past performances") and tab.stored_keys(:local).is_empty()
}

test "a double click removes just one, though the next moves up under it" {
  set_time_limit(120s)
  tab = finish_waltz(1)
  saved = tab.stored(:local, tab.stored_keys(:local)[0])
  for number in 2..=10 { tab.store(:local, "performance/{number}", saved) }

  // On a phone, the list is taller than the window, so its top stays where it is.
  tab.resize(390, 800)
  tab.reload()
  tab.click("Past performances")
  wait(1s)
  tab.double_click(in_list(1, ".icon"))
  expect opuses(tab).size == 9
}

test "a date that's far off can still be listed" {
  tab = on_the_podium()
  tap_beats(tab, 2)
  tab.click("Stop here")
  id = tab.stored_keys(:local)[0]
  saved = tab.stored(:local, id) else panic("it's among the keys")
  tab.store(:local, id, saved.replace("2027-", each("0000-", "9999-")))
  tab.reload()
  tab.click("Past performances")
  expect opuses(tab) == ["Op. 1"] and not tab.has_text(css(".past"), "2027")
}
