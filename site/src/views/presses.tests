import test_tabs { css, open_tab }
import ../helpers { choose_caller, route }

with test_tabs

test "a click on the track adds a press there, which the keyboard can change, move and remove" {
  tab = open_tab("/")
  tab.point_at(css(".ground"), 150, 20)
  tab.pointer_down()
  tab.pointer_up()
  expect tab.is_focused("1 at 3.0 s: Used")
  tab.press("2")
  tab.press("right")
  expect tab.is_focused("2 at 3.1 s: Used") and route(tab)[0] == "Topic: Planting"
  for _ in 0..4 { tab.press("shift+left") }
  expect tab.is_focused("2 at 0.4 s: Ignored")
  tab.press("delete")
  expect tab.texts(css(".press")) == ["1", "2"]
}

test "the fields change the selected press" {
  tab = open_tab("/")
  tab.click("1 at 7.0 s: Crossed questions")
  tab.type("Pressed at", "0.3")
  expect tab.is_visible("Type from 0.4 to 1800.4 seconds.")
  tab.type("Pressed at", "7.5")
  expect tab.is_visible("1 at 7.5 s: Suspiciously soon")
  tab.type("Key pressed", "*")
  expect tab.is_visible("* at 7.5 s: Ignored")
  tab.click("Remove press")
  expect tab.texts(css(".press")) == ["2"]
}

test "a selection doesn't carry over to another caller's press" {
  tab = open_tab("/")
  tab.click(css("#press-1"))
  expect tab.is_visible("Remove press")
  choose_caller(tab, "Joseph")
  expect not tab.is_visible("Remove press")
}

test "a time that was typed follows the press when a finger then drags it" {
  tab = open_tab("/")
  tab.resize(1440, 900)
  tab.type("Pressed at", "6.9")
  tab.finger_down(css("#press-1"), 4, 15)
  tab.finger_move(css("#press-1"), -46, 15)
  tab.finger_up()
  expect tab.is_visible("1 at 5.9 s: Used") and tab.value("Pressed at") == "5.9"
}
