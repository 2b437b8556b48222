import test_tabs { css, open_tab, role }

with test_tabs

test "the orchestra is seated to fit the window" {
  tab = open_tab("/")
  tab.resize(390, 800)
  expect tab.attribute(role(:img, "The orchestra"), "viewBox") == "0 0 390 800"
  expect tab.count(css(".player")) == 27
}
