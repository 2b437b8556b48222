import test_tabs { css, open_tab }

with test_tabs

test "the hall fits the window" {
  tab = open_tab("/")
  tab.resize(390, 800)
  expect tab.attribute(css("svg.layer"), "viewBox") == "0 0 390 800"
}
