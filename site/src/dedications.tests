import test_tabs { BrowserTab, css, wait }
import ./conductor {
  Device, FakeSpeakers, copy_link, figures, laptop, narrow_window, on_the_podium, open_page, place,
  reading, review_of, tap_beats,
}
import ./recording/dedication { Dedication }
import ./recording/hold { Hold }
import ./recording/link { link_to, read_link }
import ./recording/packing { pack }
import ./recording/parcel { Parcel }
import ./recording/recording { Entry, Recording, Wait }
import ./recording/samples { closing, old_link }
import ./speakers { Speakers }

with test_tabs, Speakers = FakeSpeakers {}

const too_long = "The box holds 120 characters, so it couldn’t take the rest."
const motley = "<b>Zoë</b> & 100% #1 生日快乐 🎻"

fn link_with(dedication: Dedication) -> Text {
  :to_performance(parcel) = read_link(old_link) else panic("it's a good link")
  link_to("/", Parcel { ..parcel, dedication })
}

fn give_three_beats(tab: BrowserTab) {
  tap_beats(tab, 3)
  tab.click("Stop here")
}

fn after_three_beats(device: Device = laptop) -> BrowserTab {
  tab = on_the_podium(device: device)
  give_three_beats(tab)
  tab
}

fn dedications(tab: BrowserTab) -> List<Text> { tab.texts(css(".dedication")) }

test "a friend sees the dedication as plain text and passes it on, but not on their own performance" {
  tab = after_three_beats()
  tab.paste("Dedication", motley)
  link = copy_link(tab)
  friend = open_page(link, browser: "friend")
  expect friend.texts(css(".review hgroup > :first-child")) == [motley]
  expect friend.count(css(".dedication b")) == 0
  friend.click("Listen")
  wait(1200ms)
  expect friend.texts(css(".toolbar .dedication")) == [motley]
  wait(3s)
  expect dedications(friend) == [motley] and copy_link(friend) == link

  friend.click("Conduct it yourself")
  tap_beats(friend, 3)
  expect place(friend) == "Bar 1, 3" and dedications(friend).is_empty()
  friend.click("Stop here")
  expect dedications(friend).is_empty() and friend.value("Dedication") == ""
  expect dedications(open_page(copy_link(friend), browser: "third")).is_empty()
}

test "an old link opens as it did, and leaves nothing of a dedication that it's pasted over" {
  tab = open_page(link_with(motley), browser: "friend")
  if each(false, true) { tab.click("Listen") }
  tab.visit(old_link)
  if each(false, true) { tab.reload() }
  expect tab.has_text(css(".masthead"), "Waltz of the Threadbare Lampshade")
  expect figures(tab) == ["0:01", "120 bpm", "p to ff", "None", "Violins"]
  expect tab.count(css(".dedication")) == 0 and copy_link(tab) == old_link
  tab.click("Listen")
  wait(510ms)
  for beat, mark in ["p", "mf", "ff"] {
    wait(480ms)
    expect place(tab) == if beat == 0 { "Bar 1" } else { "Bar 1, {beat}" }
    wait(20ms)
    expect place(tab) == "Bar 1, {beat + 1}" and reading(tab)[1] == mark
    expect tab.count(css(".dedication")) == 0
  }
}

test "two links to one performance each show their own dedication, by Back too" {
  tab = open_page(link_with("For Mum"), browser: "friend")
  tab.visit(link_with("For Dad"))
  expect dedications(tab) == ["For Dad"]
  tab.back()
  expect dedications(tab) == ["For Mum"]
  tab.click("Another piece")
  expect tab.is_visible("Pick up the baton") and not tab.screen().contains("For Mum")
}

test "each link has what was in the box when it was copied, less the spaces at its ends" {
  tab = after_three_beats()
  tab.press("space")
  expect tab.value("Dedication") == "" and not tab.is_focused("Dedication")
  bare = copy_link(tab)
  tab.type("Dedication", "  For Mum, from Cam?  ")
  expect tab.value("Dedication") == "  For Mum, from Cam?  " and tab.count(css("dialog")) == 1
  first = copy_link(tab)
  tab.type("Dedication", "For Dad")
  second = copy_link(tab)
  tab.type("Dedication", "   ")
  expect copy_link(tab) == bare and open_page(bare, browser: "third").count(css(".dedication")) == 0
  expect dedications(open_page(second, browser: "second")) == ["For Dad"]

  friend = open_page(first, browser: "friend")
  expect review_of(friend) == ["For Mum, from Cam?"] + review_of(tab)
  expect friend.texts(css("h2")) == ["Maestro Leaves to Put the Kettle On"]
  expect friend.count(css("input")) == 0
  expect read_link(first) is :to_performance(sent) and sent.dedication == "For Mum, from Cam?"

  tab.type("Dedication", "m")
  tab.click("Listen")
  expect tab.is_visible("Mute")
}

test "what's typed outlasts Listen, but not the review, and is never stored" {
  tab = after_three_beats()
  stored = tab.stored_keys(:local).map(key => tab.stored(:local, key))
  tab.type("Dedication", "For Mum ")
  tab.click("Listen")
  wait(1200ms)
  expect dedications(tab).is_empty()
  if each(true, false) { tab.click("Stop listening") } else { wait(3s) }
  expect tab.value("Dedication") == "For Mum " and not tab.is_focused("Dedication")
  expect tab.stored_keys(:local).map(key => tab.stored(:local, key)) == stored
  expect tab.stored_keys(:session).is_empty()

  tab.click("Encore")
  give_three_beats(tab)
  expect tab.value("Dedication") == ""
  tab.type("Dedication", "For Dad")
  if each(true, false) { tab.click("Another piece") } else { tab.press("escape") }
  expect not tab.screen().contains("For Dad")
  tab.click("Past performances")
  tab.click("Waltz of the Threadbare Lampshade")
  expect tab.value("Dedication") == ""
  tab.type("Dedication", "For Gran")
  expect dedications(open_page(copy_link(tab), browser: "friend")) == ["For Gran"]
}

test "a link that's pasted over one's own review takes nothing from its box" {
  tab = after_three_beats()
  tab.type("Dedication", "For Mum")
  tab.visit("/?style=waltz&opus=1{old_link[1..]}")
  expect not tab.screen().contains("For Mum") and tab.count(css("input")) == 0
  expect copy_link(tab) == old_link
}

test "the box takes 120 characters on one line, and says when it can't take more" {
  tab = after_three_beats()
  c = each("W", "🎻")
  tab.paste("Dedication", c.repeat(120))
  expect not tab.is_visible(too_long)
  tab.press("x")
  expect tab.value("Dedication") == c.repeat(120) and tab.is_visible(too_long)
  tab.type("Dedication", "")
  expect not tab.is_visible(too_long)
  tab.paste("Dedication", "For Mum\nfrom Cam")
  expect tab.value("Dedication") == "For Mum from Cam" and not tab.is_visible(too_long)
  tab.paste("Dedication", "\r\nand Zoë\n")
  expect tab.value("Dedication") == "For Mum from Cam and Zoë "
  tab.paste("Dedication", "", html: "<img src=\"violin.png\">")
  expect tab.is_visible("The box takes only text.")
}

test "the longest dedication fits a phone, on the review and while it's heard" {
  set_time_limit(120s)
  tab = after_three_beats(device: narrow_window)
  tab.paste("Dedication", "W".repeat(121))
  expect tab.value("Dedication") == "W".repeat(120) and tab.is_visible(too_long)
  wait(1s)
  friend = open_page(copy_link(tab), browser: "friend", device: narrow_window)
  wait(1s)
  expect dedications(friend) == ["W".repeat(120)]
  expect not friend.overflows_horizontally(css("html, .review, .gazette, .dedication"))
  expect friend.bounding_box(css(".dedication")).y >= friend.bounding_box(css(".gazette")).y

  friend.click("Listen")
  wait(1200ms)
  (line, title) = (friend.bounding_box(css(".dedication")), friend.bounding_box(css("h1")))
  expect dedications(friend) == ["W".repeat(120)] and line.y >= title.y + title.height
  expect not friend.overflows_horizontally(css("html, .toolbar, .dedication"))
  expect not line.overlaps(friend.bounding_box("Stop listening"))
  friend.click("Stop listening")
}

// The review of a whole march, from Past performances, whose beats are all alike.
fn past_march(length: Wait, hold: Hold) -> BrowserTab {
  entries = List.filled(153, Entry { ..closing, wait: length, hold }) + [closing]
  packed = pack(Recording { style: :march, opus: 12, entries })
  tab = open_page("/")
  tab.store(
    :local,
    "performance/1",
    "\{\"number\":1,\"at\":\"2027-01-01T00:00:00Z\",\"packed\":\"{packed}\"}",
  )
  tab.click("Past performances")
  tab.click("March of the Blue Biscuit")
  tab
}

test "a whole march and 120 emoji fit in a link" {
  tab = past_march(3000, Hold { silent_from: 80 })
  tab.paste("Dedication", "🎻".repeat(120))
  friend = open_page(copy_link(tab), browser: "friend")
  expect (tab.copied() else "").size <= 2000 and tab.count(css(".dedication-box p")) == 0
  expect review_of(friend) == ["🎻".repeat(120)] + review_of(tab)
}

test "where a performance nearly fills its link, the box takes what fits and says why" {
  tab = past_march(60_000, Hold { swell: 20, silent_from: 80 })
  tab.paste("Dedication", "🎻".repeat(120))
  expect tab.is_visible("This performance’s link is full, so it couldn’t take the rest.")
  expect dedications(open_page(copy_link(tab), browser: "friend")) == [tab.value("Dedication")]
  expect 1995 <= (tab.copied() else "").size <= 2000
}

test "the applause leaves a dedication readable" {
  set_time_limit(120s)
  entries = List.filled(115, Entry { ..closing, wait: 1 }) + [closing]
  recording = Recording { style: :waltz, opus: 1, entries }
  tab = open_page(
    link_to("/", Parcel { recording, dedication: "生🎻".repeat(60) }),
    browser: "friend",
  )
  wait(1s)
  tab.click("Listen")
  wait(2500ms)
  for (width, height) in [(390, 800), (800, 390), (1000, 700)] {
    tab.resize(width, height)
    expect not tab.bounding_box(css(".ovation p")).overlaps(tab.bounding_box(css(".dedication")))
  }
}
