import test_tabs { BrowserTab, css, open_blank_tab, wait }
import ./conductor { FakeSpeakers, copy_link, figures, place, reading, tap_beats }
import ./recording/dedication { Dedication }
import ./recording/link { link_to, read_link }
import ./recording/parcel { Parcel }
import ./speakers { Speakers }

with test_tabs, Speakers = FakeSpeakers {}

// This was sent before there were dedications.
const old_link = "/#performance=0020b106b00cAAABB-QA___0Az0nAP__9ANPsQD__9AP"
const motley = "<b>Zoë</b> & 100% #1 生日快乐 🎻"

fn open_in(browser: Str, address: Str, width: Int = 1000, height: Int = 700) -> BrowserTab {
  tab = open_blank_tab(browser: browser)
  tab.resize(width, height)
  tab.set_frame_rate(10)
  tab.visit(address)
  tab
}

fn link_with(dedication: Dedication) -> Text {
  :to_performance(parcel) = read_link(old_link) else panic("it's a good link")
  link_to("/", Parcel { ..parcel, dedication })
}

fn dedications(tab: BrowserTab) -> List<Text> { tab.texts(css(".dedication")) }

test "a friend sees the dedication as plain text and passes it on, but not on their own performance" {
  link = link_with(motley)
  friend = open_in("friend", link)
  expect friend.texts(css(".review hgroup > :first-child")) == [motley]
  expect friend.count(css(".dedication b")) == 0
  friend.click("Listen")
  wait(1200ms)
  expect friend.texts(css(".toolbar .dedication")) == [motley]
  wait(3s)
  expect dedications(friend) == [motley] and copy_link(friend) == link

  friend.click("Conduct it yourself")
  tap_beats(friend, 3)
  expect place(friend) == "Bar 1, 3" and dedications(friend).is_empty()
  friend.click("Stop here")
  expect dedications(friend).is_empty()
  expect dedications(open_in("third", copy_link(friend))).is_empty()
}

test "an old link opens as it did, and leaves nothing of a dedication that it's pasted over" {
  tab = open_in("friend", link_with(motley))
  if each(false, true) { tab.click("Listen") }
  tab.visit(old_link)
  if each(false, true) { tab.reload() }
  expect tab.has_text(css(".masthead"), "Waltz of the Threadbare Lampshade")
  expect figures(tab) == ["0:01", "120 bpm", "p to ff", "None", "Violins"]
  expect tab.count(css(".dedication")) == 0 and copy_link(tab) == old_link
  tab.click("Listen")
  wait(510ms)
  for beat, mark in ["p", "mf", "ff"] {
    wait(480ms)
    expect place(tab) == if beat == 0 { "Bar 1" } else { "Bar 1, {beat}" }
    wait(20ms)
    expect place(tab) == "Bar 1, {beat + 1}" and reading(tab)[1] == mark
    expect tab.count(css(".dedication")) == 0
  }
}

test "two links to one performance each show their own dedication, by Back too" {
  tab = open_in("friend", link_with("For Mum"))
  tab.visit(link_with("For Dad"))
  expect dedications(tab) == ["For Dad"]
  tab.back()
  expect dedications(tab) == ["For Mum"]
  tab.click("Another piece")
  expect tab.is_visible("Pick up the baton") and not tab.screen().contains("For Mum")
}
