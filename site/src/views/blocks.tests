import test_tabs { css, open_tab }
import ../helpers { choose_caller, route, summary }

with test_tabs

test "a longer window catches the hesitant caller's press" {
  tab = open_tab("/")
  tab.click(css("#block-3 .summary"))
  tab.type("Length", "2.4")
  expect tab.texts(css(".result .tag")) == ["Crossed questions", "Ignored"]
  tab.type("Length slider", "25")
  expect tab.value("Length") == "2.5" and tab.texts(css(".open .full-length")) == ["7.5 s"]
  expect route(tab) == ["Topic: Pests", "Crop with pests: Beans", "Bean pests"]
}

test "not remembering early presses saves the hasty caller" {
  tab = open_tab("/")
  tab.click("Edit Crop with pests")
  tab.click(css("#block-1 .summary"))
  tab.click("Ignored")
  expect summary(tab, of: "Joseph")[1..] == ["Right advice"]
}

test "a phrase that's marked as a warning can't be interrupted any more" {
  tab = open_tab("/")
  choose_caller(tab, "Joseph")
  tab.click(css("#block-2 .summary"))
  tab.click("This is a safety warning")
  expect tab.is_disabled("Counts")
  expect tab.texts(css(".transcript mark"))[0] == "For pests, press 1. For planting, press 2."
  tab.click("This is a safety warning")
  tab.click("Counts")
  expect tab.texts(css(".transcript del"))[0] == "planting, press 2."
}

test "each rule for a press has the same name in a clip's editor, its row and the timeline" {
  rule = each("Counts", "Remembered", "Ignored")
  tab = open_tab("/")
  tab.click(css("#block-1 .summary"))
  tab.click(rule)
  expect tab.texts(css("#block-1 :is(.block-rule, [aria-pressed=true])")) == [rule, rule]
  expect tab.texts(css(".rule"))[0] == rule
}

test "a length that can't be used is refused, and leaves the block as it was" {
  tab = open_tab("/")
  tab.click(css("#block-3 .summary"))
  for mistake in ["500", "0", "", "long"] {
    tab.type("Length", "50")
    tab.type("Length", mistake)
    expect tab.is_visible("Type from 0.1 to 300.0 seconds.")
    expect tab.texts(css("#block-3 .length")) == ["2.0 s"]
  }

  tab.press("tab")
  expect tab.value("Length") == "2.0"
}

test "blocks are added after the open one, fitted to their words, moved and removed" {
  tab = open_tab("/")
  tab.click(css("#block-1 .summary"))
  tab.click("Add a phrase")
  expect tab.is_focused("Words")
  tab.type("Words", "Calls are free.")
  tab.click("Fit to words (1.2 s)")
  expect tab.texts(css(".length")) == ["1.6 s", "1.2 s", "3.4 s", "2.0 s"]
  tab.press_in(css(".blocks > li:first-child > button"), "space")
  tab.press("down")
  tab.press("space")
  expect tab.texts(css(".length")) == ["1.2 s", "1.6 s", "3.4 s", "2.0 s"]
  tab.click("Remove block")
  expect tab.texts(css(".length")) == ["1.6 s", "3.4 s", "2.0 s"]
}

test "a clip is fitted to its words whether or not they're written with spaces" {
  tab = open_tab("/")
  tab.click(css("#block-1 .summary"))
  for (words, length) in [
    ("喷洒农药时请务必戴上手套和口罩", "3.0 s"),
    ("สวมถุงมือ", "0.9 s"),
    ("Always wear gloves and a mask to spray.", "3.2 s"),
  ] {
    tab.type("Words", words)
    tab.click("Fit to words ({length})")
    expect tab.texts(css("#block-1 .length")) == [length]
  }
}

test "a burst of typing is one step to undo" {
  tab = open_tab("/")
  tab.click(css("#block-1 .summary"))
  tab.type("Words", "Hel")
  tab.type("Words", "Hello.")
  tab.click(css("#block-2 .summary"))
  tab.type("Words", "Choose.")
  tab.click("Undo")
  expect tab.texts(css(".block-title"))[..2]
    == ["Hello.", "For pests, press 1. For planting, press 2."]
  tab.click("Undo")
  expect tab.texts(css(".block-title"))[0] == "Farm advice line." and tab.is_disabled("Undo")
  tab.click("Redo")
  expect tab.texts(css(".block-title"))[0] == "Hello."
}

// Amina's first press is then set to arrive 1.6 s into the phrase.
test "pasted words are fitted and cut at their spaces, and are saved as they were pasted" {
  words = "Always\u{a0}wear\u{202f}gloves\u{3000}and a\u{a0} mask\u{a0}to\u{a0}spray."
  tab = open_tab("/")
  tab.click(css("#block-2 .summary"))
  tab.type("Words", "")
  tab.paste("Words", words)
  tab.click("Fit to words (3.2 s)")
  tab.type("Pressed at", "2.8")
  expect tab.texts(css(".transcript del"))[0] == "and a mask to spray."
  tab.click("Download")
  expect tab.downloads()[0].text().contains(words)
}
