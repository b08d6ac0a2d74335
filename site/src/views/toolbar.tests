import json
import test_tabs { BrowserTab, css, open_tab }
import ../helpers { choose_file, open_saved }
import ../sample

with test_tabs

test "work outlasts a reload, and so does undoing it" {
  tab = open_tab("/")
  tab.type("Question name", "Subject")
  tab.type("Line delay", "1")
  tab.click("Undo")
  tab.reload()
  expect tab.value("Question name") == "Subject" and tab.value("Line delay") == "0.4"
}

test "Undo can't erase another tab's work" {
  (first, second) = (open_tab("/"), open_tab("/"))
  first.type("Question name", "Subject")
  second.type("Line delay", "1")
  expect first.value("Line delay") == "1.0" and first.is_disabled("Undo")
  expect second.value("Question name") == "Subject"
}

test "saved work that can't be read is reported" {
  tab = open_saved("damaged")
  expect tab.has_text(css(".alert"), "couldn’t be read") and tab.value("Question name") == "Topic"
}

test "starting a blank menu can be undone" {
  tab = open_tab("/")
  tab.click("New")
  tab.click("Start a blank menu")
  expect tab.count(css(".question")) == 1 and tab.count(css("[role=tab]")) == 1
  tab.click("Undo")
  expect tab.count(css(".question")) == 7
}

test "starting a blank menu doesn't silently lose the only copy of her work" {
  tab = open_tab("/")
  tab.type("Question name", "Subject")
  tab.click("New")
  tab.click("Start a blank menu")
  tab.reload()
  expect tab.value("Question name") == "Subject"
}

fn ask_for(tab: BrowserTab, replacement: Str) {
  if replacement.ends_with(".json") {
    choose_file(tab, replacement, json.encode(sample.blank()).replace("First", "Other").bytes)
  } else {
    tab.click("New")
    tab.click(replacement)
  }
}

test "no work is replaced without a yes, whatever it is and whatever would replace it" {
  set_time_limit(120s)
  field = each("Question name", "Caller’s name")
  replacement = each("Start a blank menu", "Start from the sample", "other.json")
  tab = open_tab("/")
  tab.type(field, "Mine")
  mine = tab.stored(:local, "project")

  ask_for(tab, replacement)
  expect tab.stored(:local, "project") == mine
  tab.click("Keep my work")
  expect tab.stored(:local, "project") == mine and tab.value(field) == "Mine"

  ask_for(tab, replacement)
  tab.click("Replace it")
  expect tab.stored(:local, "project") != mine and tab.value(field) != "Mine"
  tab.click("Undo")
  expect tab.stored(:local, "project") == mine
}

test "opening the work that's already there doesn't send her to Undo" {
  tab = open_tab("/")
  tab.type("Question name", "Subject")
  tab.click("Download")
  choose_file(tab, "line.json", tab.downloads()[0].body)
  expect tab.is_visible("Opened line.json.")
}

test "a file is opened and downloaded, and a bad one changes nothing" {
  tab = open_tab("/")
  text = json.encode(sample.advice_line()).replace("Topic", "Subject")
  choose_file(tab, "notes.json", "not a menu".bytes)
  expect tab.is_visible("That file isn’t a menu that this page can read.")
    and tab.is_disabled("Undo")
  choose_file(tab, "line.json", text.bytes)
  expect tab.value("Question name") == "Subject"
  tab.click("Download")
  expect tab.downloads()[0].body == text.bytes
}

test "the keyboard can undo past the naming of a new question" {
  tab = open_tab("/")
  tab.click("Add a question")
  tab.type("Question name", "Region")
  tab.click("This is advice")
  for _ in 0..3 { tab.press("ctrl+z") }
  expect tab.count(css(".question")) == 7
}

test "the keyboard undoes and redoes every kind of edit, one step for each key" {
  set_time_limit(120s)
  tab = open_tab("/")
  var saved: List<Text?> = [json.encode(sample.advice_line())]
  for (target, text) in [
    ("Add a phrase", ""), ("Words", "Hello."), ("Add a safety warning", ""), ("Remove block", ""),
    ("Add a question", ""), ("Question name", "Region"), ("Add a choice", ""),
    ("Meaning of 1", "North"), ("Start calls here", ""), ("Add a question", ""),
    ("Delete question", ""), ("Caller’s name", "Ann"), ("Line delay", "1"), ("Dial 5", ""),
  ] {
    if text.is_empty() { tab.click(target) } else { tab.type(target, text) }
    saved.push(tab.stored(:local, "project"))
  }

  for earlier in reverse saved[..saved.size - 1] {
    tab.press("ctrl+z")
    expect tab.stored(:local, "project") == earlier
  }

  for later in saved[1..] {
    tab.press("ctrl+shift+z")
    expect tab.stored(:local, "project") == later
  }
}
