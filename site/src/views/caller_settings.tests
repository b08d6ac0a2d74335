import test_tabs { css, open_tab }
import ../helpers { call_times, choose_caller, summary }

with test_tabs

test "on a quicker line the hesitant caller is in time, and nobody else changes" {
  tab = open_tab("/")
  tab.type("Line delay", "0.1")
  expect tab.is_visible("1 at 6.7 s: Used")

  // The crop starts at 6.8 s, and her second press arrives 5.2 s into it. The rest takes 8.0 s.
  expect call_times(tab) == ["20.0 s", "13.0 s", "25.2 s", "16.2 s"]
}

test "the result is judged by what the caller wants" {
  tab = open_tab("/")
  tab.type("Wants", "Maize pests")
  expect summary(tab) == ["16.4 s", "Right advice", "1 flagged"]
}

test "callers are added, copied and deleted, down to the last" {
  tab = open_tab("/")
  tab.click("Callers")
  tab.click("Copy this caller")
  expect tab.value("Caller’s name") == "Hesitant Amina (copy)" and tab.count(css(".press")) == 2
  tab.click("Callers")
  tab.click("Add a caller")
  expect tab.is_focused("Caller’s name") and tab.is_visible("This caller presses nothing.")
  tab.type("Caller’s name", "Silent Sam")
  choose_caller(tab, "Amina")
  for _ in 0..5 {
    tab.click("Callers")
    tab.click("Delete this caller")
  }

  expect tab.texts(css("[role=tab] strong")) == ["Silent Sam"]
  expect call_times(tab) == ["38.8 s"]
  tab.click("Callers")
  expect tab.is_disabled("Delete this caller")
}
