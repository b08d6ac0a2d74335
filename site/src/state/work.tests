import test_tabs { open_tab }

with test_tabs

test "Undo keeps 200 steps" {
  set_time_limit(5m)
  (clicks, delay) = each((199, "0.4"), (200, "0.8"))
  tab = open_tab("/")
  tab.type("Line delay", "0.8")
  tab.press("tab")
  for _ in 0..clicks { tab.click("This is advice") }

  for _ in 0..199 { tab.click("Undo") }
  expect tab.is_enabled("Undo")
  tab.click("Undo")
  expect tab.is_disabled("Undo") and tab.value("Line delay") == delay
}
