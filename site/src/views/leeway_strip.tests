import test_tabs { css, open_tab }

with test_tabs

test "the strip shows where the selected press would work, by the system's clock" {
  tab = open_tab("/")
  expect tab.is_visible("Made 0.5 s sooner, this press would get the right advice.")
  expect tab.attribute(css(".zone:nth-child(3)"), "style") == "left: 245px; width: 85px;"
  expect tab.texts(css(".zone"))[..4]
    == ["Right advice", "No advice", "Right advice", "Wrong advice"]
  tab.type("Pressed at", "6.5")
  expect tab.is_visible("Made 0.1 s later, this press would lose the right advice.")
}

test "there's no strip for a caller who wants nothing" {
  tab = open_tab("/")
  tab.type("Wants", "Nothing in particular")
  expect tab.count(css(".zone")) == 0
}
