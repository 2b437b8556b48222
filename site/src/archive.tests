import test_tabs { BrowserTab, css, wait }
import ./conductor {
  FakeSpeakers, copy_link, give_thirteen_beats, on_the_podium, open_page, place, review_of,
  tap_beats,
}
import ./speakers { Speakers }

with test_tabs, Speakers = FakeSpeakers {}

const unkept = "This browser couldn’t keep the performance. Copy its link to save it."

// How many strokes each performance in the storage has, oldest first.
fn strokes_kept(tab: BrowserTab) -> List<Int> {
  saved =
    tab.stored_keys(:local).filter_map(id => json.try_decode<Saved>(try tab.stored(:local, id)))
  saved.sorted_by(one => one.number).filter_map(one => Int((try unpack(one.packed)).entries.size))
}

fn stop_after(tab: BrowserTab, strokes: Int) {
  tap_beats(tab, strokes, each_lasting: 100ms)
  tab.click("Stop here")
}

test "a performance is kept if it had a review, and listening doesn't keep it again" {
  tab = on_the_podium()
  stop_after(tab, 1)
  expect strokes_kept(tab).is_empty()
  tab.click("Pick up the baton")
  stop_after(tab, 3)
  keys = tab.stored_keys(:local)
  tab.click("Listen")
  wait(4s)
  expect strokes_kept(tab) == [3] and tab.stored_keys(:local) == keys and not tab.is_visible(unkept)
  tab.click("Encore")
  tap_beats(tab, 4)
  tab.click("Start over")
  expect strokes_kept(tab) == [3]
  stop_after(tab, 2)
  expect strokes_kept(tab) == [2]
}

test "two tabs that finish together keep both, from their last strokes" {
  set_time_limit(120s)
  (first, second) = (on_the_podium(), on_the_podium(address: "/?style=march&opus=1"))
  for tab in [first, second] { tab.set_frame_rate(1) }
  for _ in 0..115 { first.press("space") }
  for _ in 0..153 { second.press("space") }
  expect strokes_kept(first).is_empty()
  for tab in [first, second] { tab.press("space") }
  expect first.is_visible("Bravo!") and strokes_kept(first) == [116, 154]
}

test "with the storage full, the review says so, and everything else works" {
  tab = on_the_podium()
  stop_after(tab, 2)
  tab.set_storage_full(true)
  tab.click("Encore")
  give_thirteen_beats(tab)
  expect tab.is_visible(unkept) and strokes_kept(tab) == [2]
  tab.click("Listen")
  wait(4100ms)
  expect place(tab) == "Bar 3, 1"
  tab.press("escape")
  friend = open_page(copy_link(tab), browser: "friend")
  expect review_of(friend) == review_of(tab)

  tab.set_storage_full(false)
  tab.click("Encore")
  stop_after(tab, 3)
  expect not tab.is_visible(unkept) and strokes_kept(tab) == [3]
}

test "with nonsense in place of what was kept, the page opens and keeps the next" {
  set_time_limit(120s)
  tab = on_the_podium()
  stop_after(tab, 2)
  id = tab.stored_keys(:local)[0]
  saved = tab.stored(:local, id) else panic("it's among the keys")
  tab.store(
    :local,
    id,
    each(
      "",
      "null",
      "[".repeat(100_000),
      saved[..saved.size - 9],
      saved.replace(`"}`, `é"}`),
      saved.replace(`"number":1`, `"number":-1`),
      saved.replace(`"number":1`, `"number":4294967295`),
    ),
  )

  tab.reload()
  tab.click("Pick up the baton")
  stop_after(tab, 3)
  expect strokes_kept(tab) == [3] and tab.count(css(".bead")) == 3 and not tab.is_visible(unkept)
}
