import test_tabs { BrowserTab, css, open_tab }
import ../helpers { choose_caller, results, route, summary }

with test_tabs

test "repeating the topic, in place of moving on, saves the hesitant caller" {
  tab = open_tab("/")
  tab.type("With no answer", "Topic")
  tab.click(css("#block-1 .summary"))
  tab.click("Remembered")
  expect route(tab) == ["Topic: no answer", "Topic: Pests", "Crop with pests: Beans", "Bean pests"]
}

test "a new question says what it lacks, until it's complete" {
  tab = open_tab("/")
  expect tab.count(css(".problem")) == 0
  tab.click("Add a question")
  expect tab.is_focused("Question name")
  tab.type("Question name", "Region")
  expect tab.texts(css(".problem")) == ["No caller can get here.", "There’s nothing to play yet."]
  tab.click("Start calls here")
  tab.type("Afterward", "Topic")
  tab.click("Add a silence")
  tab.click("Add a choice")
  expect tab.texts(css(".problem")) == ["It has choices, but no moment when a press counts."]
  tab.click("Add a listening window")
  expect tab.count(css(".problem")) == 0 and route(tab)[0] == "Region: no answer"
  tab.click("Remove choice 1")
  expect tab.texts(css(".problem")) == ["It listens, but has no choices."]
}

test "a choice's key, meaning and destination can be changed, but no key is offered twice" {
  tab = open_tab("/")
  choose_caller(tab, "Joseph")
  tab.type("Meaning of 1", "Insects")
  tab.type("After 1", "Bean pests")
  expect route(tab) == ["Topic: Insects", "Bean pests"]
  expect not tab.texts(css("[aria-label='Key for Insects'] option")).has("2")
  tab.type("Key for Insects", "#")
  expect results(tab)[0] == "Ignored This key isn’t a choice in “Topic”."
}

fn keys_offered(tab: BrowserTab) -> Text {
  tab.texts(css(".choice > select:first-child option:checked")).join(" ")
}

test "a new choice goes last, and takes the first key that's free until none is" {
  set_time_limit(120s)
  tab = open_tab("/")
  for _ in 0..10 { tab.click("Add a choice") }
  expect keys_offered(tab) == "1 2 3 4 5 6 7 8 9 * 0 #" and tab.is_disabled("Add a choice")
  tab.click("Remove choice 5")
  tab.click("Add a choice")
  expect keys_offered(tab) == "1 2 3 4 6 7 8 9 * 0 # 5"
}

test "a question can forget the presses that were remembered before it" {
  tab = open_tab("/")
  tab.click(css("#block-3 .summary"))
  tab.click("Add a silence")
  tab.click("Remembered")
  tab.click("Edit Crop with pests")
  tab.click("Forget presses remembered from before")
  expect results(tab)[0]
    == "Ignored It was remembered, but “Crop with pests” forgets earlier presses."
}

test "a deleted question's links and goals don't pass to a new one" {
  tab = open_tab("/")
  tab.click("Edit Planting maize")
  tab.click("Delete question")
  tab.click("Add a question")
  expect tab.is_visible("No caller can get here.")
  expect summary(tab, of: "Grace")[1..] == ["No goal set"]
}

test "the last question can't be deleted" {
  tab = open_tab("/")
  for _ in 0..6 {
    tab.click("Delete question")
    tab.click(css(".question:first-of-type .heading"))
  }

  expect tab.is_disabled("Delete question") and route(tab) == ["Planting beans"]
}

test "any question can be marked as advice, which shows while it's folded and can be undone" {
  marked = css(".question:not(.open) .heading:has(.advice) strong")
  tab = open_tab("/")
  expect tab.texts(marked) == ["Maize pests", "Bean pests", "Planting maize", "Planting beans"]
  expect not tab.is_checked("This is advice")
  tab.click("This is advice")
  tab.click("Edit Bean pests")
  expect tab.is_checked("This is advice")
  tab.click("This is advice")
  tab.click("Undo")
  expect tab.is_checked("This is advice")
  tab.click("Redo")
  tab.click("Edit Bean pests")
  expect tab.texts(marked) == ["Topic", "Maize pests", "Planting maize", "Planting beans"]
  expect tab.texts(css(".advice")) == ["Advice", "Advice", "Advice", "Advice"]
}

test "a new question isn't advice, even after a reload" {
  tab = open_tab("/")
  tab.click("Edit Maize pests")
  tab.click("Add a question")
  expect not tab.is_checked("This is advice")
  tab.reload()
  tab.click("Edit Untitled")
  expect not tab.is_checked("This is advice")
}
