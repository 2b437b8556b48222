import test_tabs { BrowserTab, css, open_tab, role }
import ./conductor { FakeSpeakers, open_page, orders_sent, place, reading, tap_beats }
import ./speakers { Speakers }

with test_tabs, Speakers = FakeSpeakers {}

fn billed(tab: BrowserTab) -> List<Text> { tab.texts(css(".piece > *")) }

test "the orchestra is seated to fit the window" {
  tab = open_tab("/")
  tab.resize(390, 800)
  expect tab.attribute(role(:img, "The orchestra"), "viewBox") == "0 0 390 800"
  expect tab.count(css(".player")) == 27
}

test "the first screen says how to bring out the percussion" {
  tab = open_tab("/")
  expect tab.has_text(css(".tips"), "Percussion takes a high beat in the middle")
}

test "a link names the piece, and so does the address once one is chosen" {
  tab = open_tab("/?style=march&opus=12")
  expect billed(tab) == ["March of the Blue Biscuit", "Op. 12, in E♭ major"]
  tab.click("Waltz")
  expect tab.address() == "/?style=waltz&opus=12" and tab.has_text(css("h2"), "Waltz")
  first = billed(tab)
  tab.click("Another piece")
  second = billed(tab)
  tab.reload()
  expect second != first and billed(tab) == second
}

test "an address that names no real piece still gives a waltz" {
  tab = open_tab(
    each("/?style=polka&opus=0", "/?opus=10000", "/?opus=99999999999999999999", "/?opus")
  )
  expect tab.has_text(css("h2"), "Waltz") and tab.attribute("Waltz", "aria-pressed") == "true"
}

test "a march is counted in four" {
  tab = open_tab("/")
  tab.click("March")
  tab.click("Pick up the baton")
  expect tab.texts(css(".count")) == ["1", "2", "3", "4"] and Speakers.wake.calls.size == 1
}

test "stopping before the first stroke goes back to the program" {
  tab = open_tab("/")
  tab.click("Pick up the baton")
  tab.click("Mute")
  expect tab.is_visible("Unmute") and not tab.is_visible("Another piece")
  tab.click("Stop here")
  expect tab.is_visible("Another piece") and orders_sent().last() == :hush
}

test "the first piece goes as README.md says" {
  tab = open_page("/?style=waltz&opus=1")
  expect billed(tab)[0] == "Waltz of the Threadbare Lampshade"
  tab.click("Pick up the baton")
  tap_beats(tab, 4)
  expect place(tab) == "Bar 2, 1" and reading(tab)[1..] == ["mf", "smooth"]
  tab.click("Stop here")
  expect tab.is_visible("Maestro Leaves to Put the Kettle On")
  expect tab.is_visible("Listen") and tab.is_visible("Encore")
}
