// These use the page's real speakers, where the other page tests listen through fake ones.
import test_tabs { open_tab }
import ./conductor { on_the_podium, place, tap_beats }

with test_tabs

test "a reload in the middle of a piece goes back to its program, and keeps nothing" {
  set_time_limit(120s)
  tab = on_the_podium(address: "/?style=march&opus=12")
  tap_beats(tab, 2)
  expect place(tab) == "Bar 1, 2"
  tab.reload()
  expect tab.is_visible("March of the Blue Biscuit") and tab.is_visible("Pick up the baton")
  expect tab.stored_keys(:local).is_empty()
}

test "nothing that someone does at random breaks the page" {
  set_time_limit(120s)
  tab = open_tab("/")
  tab.set_frame_rate(5)
  tab.run_random_steps(60)
}
