import test_tabs { css, open_tab }

with test_tabs

test "doing what the help suggests gets every caller the right advice" {
  tab = open_tab("/")
  tab.resize(1440, 900)
  tab.click("How it works")
  expect tab.is_visible("Try mending the sample")
  tab.click("Close")
  tab.click(css(".played .clip.kind-window"))
  tab.type("Length", "3")
  tab.click(css(".played .clip", text: "Which crop is it?"))
  tab.click("Ignored")
  tab.click(css(".played .clip", text: "Farm advice line."))
  tab.click("Remembered")
  expect tab.count(css("[role=tab] .verdict-right")) == 4
}

test "the page fits a phone" {
  set_time_limit(120s)
  tab = open_tab("/")
  tab.resize(360, 740)
  tab.click(css("#block-2 .summary"))
  tab.type("Caller’s name", "W".repeat(80))
  tab.type("Question name", "W".repeat(80))
  tab.click("This is advice")
  expect not tab.overflows_horizontally(css("html"))
}

test "random use never breaks the page, or what it saves" {
  set_time_limit(5m)
  tab = open_tab("/")
  tab.run_random_steps(150)
  tab.reload()
  expect tab.count(css(".alert")) == 0
}
