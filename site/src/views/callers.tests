import test_tabs { css, open_tab }

with test_tabs

test "each caller's card has their call time, their result and their flags" {
  tab = open_tab("/")
  expect tab.texts(css(".call-time")) == ["16.4 s", "13.0 s", "25.2 s", "16.2 s"]
  expect tab.texts(css("[role=tab] .tag"))
    == ["Wrong advice", "1 flagged", "Wrong advice", "1 flagged", "No advice", "Right advice"]
}
