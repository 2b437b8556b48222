import test_tabs { BrowserTab, css, open_tab, wait }
import ./conductor {
  FakeSpeakers, copy_link, figures, give_thirteen_beats, narrow_window, on_the_podium, open_page,
  orders_sent, place, reading, review_of, tap_beats,
}
import ./speakers { Speakers }

with test_tabs, Speakers = FakeSpeakers {}

const damaged = "This link is damaged"

fn link_to_beats(count: Int, address: Str = "/?style=march&opus=12") -> Text {
  tab = on_the_podium(address: address)
  tap_beats(tab, count)
  tab.click("Stop here")
  copy_link(tab)
}

test "a link opens on the same review, in silence, and its piece can be conducted" {
  tab = on_the_podium()
  give_thirteen_beats(tab)
  link = copy_link(tab)
  (orders, wakings) = (orders_sent().size, Speakers.wake.calls.size)
  friend = open_page(link, browser: "friend")
  wait(3s)
  expect review_of(friend) == review_of(tab) and not friend.is_visible("Encore")
  expect orders_sent().size == orders and Speakers.wake.calls.size == wakings
  friend.reload()
  friend.click("Listen")
  wait(4100ms)
  expect place(friend) == "Bar 3, 1" and reading(friend) == ["120 bpm", "ff", "crisp"]
  friend.click("Stop listening")
  expect copy_link(friend) == link

  friend.click("Conduct it yourself")
  expect place(friend) == "Bar 1" and friend.address() == "/?style=waltz&opus=1"
  tap_beats(friend, 2)
  friend.click("Stop here")
  expect friend.is_visible("Encore") and friend.count(css(".bead")) == 2
}

test "leaving a link's review takes the link out of the address" {
  tab = open_tab(link_to_beats(2), browser: "friend")
  tab.press("escape")
  tab.reload()
  expect tab.is_visible("March of the Blue Biscuit") and tab.is_visible("Pick up the baton")
}

test "a damaged link says so on the first screen, which works" {
  link = link_to_beats(13)
  other = if link[80] == 'A' { "B" } else { "A" }
  tab = open_tab(
    each(link[..link.size - 10], "{link[..80]}{other}{link[81..]}", "/#p", "/#", "/#%ff%")
  )
  expect tab.is_visible(damaged) and tab.count(css(".review")) == 0
  tab.click("Pick up the baton")
  tap_beats(tab, 1)
  expect place(tab) == "Bar 1, 1"
  tab.click("Stop here")
  expect tab.is_visible("Pick up the baton") and not tab.is_visible(damaged)
  tab.visit("/?style=march&opus=12")
  expect tab.is_visible("March of the Blue Biscuit") and not tab.is_visible(damaged)
}

test "a link that's pasted over another stops its replay, and Back returns to the first" {
  (first, second) = (link_to_beats(3), link_to_beats(5, address: "/?opus=7"))
  tab = open_page("/", browser: "friend")
  tab.visit(first)
  tab.click("Listen")
  wait(1200ms)
  tab.visit(second)
  wait(1s)
  expect tab.count(css(".bead")) == 5
  tab.back()
  expect tab.count(css(".bead")) == 3 and tab.has_text(css(".masthead"), "Blue Biscuit")
  tab.back()
  expect tab.is_visible("Pick up the baton") and tab.count(css(".review")) == 0
}

// Conducts a whole march unevenly, and returns what the stand showed for each beat.
fn conduct_march(tab: BrowserTab) -> List<List<Text>> {
  var readings = List<List<Text>>()
  for beat, length in march_waits {
    tab.key_down("space")
    readings.push([place(tab)] + reading(tab))

    // The long waits take turns to be a swell and a silent pause.
    if beat % 80 != 20 { tab.key_up("space") }
    tab.press(if beat % 20 < 5 { "up" } else if beat % 20 < 10 { "down" } else { "c" })
    if beat % 16 == 0 {
      tab.press(if beat < 32 { "left" } else { "right" })
    }

    wait(length)
    if beat % 80 == 20 { tab.key_up("space") }
  }

  tap_beats(tab, 1, each_lasting: 4s)
  readings
}

const march_waits = List.filled_by(153, beat => {
  Duration.from_ms(if beat % 40 == 20 { 2700 } else { 201 + beat * 37 % 190 })
})

test "a whole march fits in a link, and plays on a phone with the readings that it first had" {
  set_time_limit(240s)
  tab = on_the_podium(address: "/?style=march&opus=9999")
  tab.set_frame_rate(3)
  title = tab.texts(css(".toolbar h1"))
  readings = conduct_march(tab)
  link = copy_link(tab)
  expect (tab.copied() else "").size <= 2000 and tab.count(css(".key")) == 6

  orders = orders_sent().size
  friend = open_page(link, browser: "friend", device: narrow_window)
  friend.set_frame_rate(3)
  expect review_of(friend) == review_of(tab) and friend.count(css(".bead")) == 153
  expect orders_sent().size == orders
  friend.click("Listen")
  wait(1010ms)
  for beat, length in march_waits {
    expect [place(friend)] + reading(friend) == readings[beat]
    wait(length)
  }

  expect friend.is_visible("Bravo!") and orders_sent()[orders..].has(:applaud)
  wait(4s)
  friend.click("Conduct it yourself")
  wait(3s)
  expect friend.texts(css(".toolbar h1")) == title and place(friend) == "Bar 1"
  expect friend.stored_keys(:local).is_empty()
}

test "a link with two pauses and a tie for the favorite shows the longer, and the one on the left" {
  tab = open_page(
    "/#performance=003c03db2f07AAABtOQA___0A7TkAP__oB89WQD___QDPVkA___YNhWAAP__9AMVgAD__9AP"
  )
  expect figures(tab) == ["0:13", "120 bpm", "mf", "7.0 s", "Violins"]
  expect tab.count(css(".fermata")) == 2 and tab.texts(css(".pause-length")) == ["7.0 s"]
  tab.click("Listen")
  wait(1100ms)
  expect place(tab) == "Bar 1, 1" and reading(tab) == ["125 bpm", "mf", "firm"]
}
