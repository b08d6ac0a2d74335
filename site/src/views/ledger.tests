import test_tabs { css, open_tab }
import ../helpers {
  blocks_of, caller_tab, choose_caller, crop, cued, open_menu, open_project, phrase, pressed_at,
  problem, results, route, summary, timely_presses, weed_line, window,
}
import ../rules/menu { Choice, Question }

with test_tabs

test "each press has a row, with its times and what became of it" {
  tab = open_tab("/")
  expect route(tab) == ["Topic: no answer", "Crop with pests: Maize", "Maize pests"]
  expect pressed_at(tab) == ["7.0 s", "12.4 s"]
  expect tab.texts(css(".ledger td:nth-child(3)")) == ["7.4 s", "12.8 s"]
  expect tab.texts(css(".symbol")) == ["1", "2"]
  expect results(tab) == [
    "Crossed questions It was made during “Topic”, but remembered for 1.0 s and taken as Maize in “Crop with pests”.",
    "Ignored It arrived during a phrase in “Maize pests” that can’t be interrupted.",
  ]
}

test "the second half of a double press is flagged" {
  tab = open_tab("/")
  choose_caller(tab, "Joseph")
  expect tab.texts(css(".result .tag")) == ["Used", "Crossed questions", "Ignored"]
  expect results(tab)[0] == "Used It was taken as Pests in “Topic”."
}

test "a caller, a question and a choice that have no name are each called something" {
  tab = open_tab("/")
  choose_caller(tab, "Grace")
  tab.type("Caller’s name", "  ")
  tab.type("Question name", "")
  tab.type("Meaning of 2", "")
  expect tab.texts(css("{caller_tab(tab)} strong")) == ["Unnamed caller"]
  expect results(tab)[0] == "Used It was taken as choice 2 in “Untitled”."
}

// "Crop" ends at 7.0 s, and the beep after it at 7.3 s.
fn beep_menu(after_beep: Int) -> List<Question> {
  blocks = blocks_of([(:phrase, :counted, 40), (:window, :counted, 30)])
  [
    Question {
      id: 1,
      name: "Crop",
      blocks,
      choices: [Choice { phone_key: :two, meaning: "Beans" }],
      otherwise: 2,
    },
    Question {
      id: 2,
      name: "Beep",
      blocks: blocks_of([(:phrase, :ignored, 3)]),
      otherwise: after_beep,
    },
    Question {
      id: 3,
      name: "Problem",
      blocks,
      choices: [Choice { phone_key: :two, meaning: "Weeds" }],
    },
  ]
}

test "a beep between two questions doesn't hide a press that just missed the first" {
  tab = open_menu(beep_menu(3), [(:two, 74)])
  expect results(tab) == [
    "Suspiciously soon It was taken as Weeds in “Problem”, when the caller had heard just 0.1 s of that.",
  ]

  tab.type("Pressed at", "7.9")
  expect tab.texts(css(".result .tag")) == ["Suspiciously soon"]
  tab.type("Pressed at", "8.0")
  expect tab.texts(css(".result .tag")) == ["Used"]
}

test "a press isn't suspicious if the beep leads back to the question that it missed" {
  tab = open_menu(beep_menu(1), [(:two, 74)])
  expect results(tab) == ["Used It was taken as Beans in “Crop”."]
}

test "a press whose cue is skipped isn't made, until the cue is heard again" {
  tab = open_project(weed_line(timely_presses() + [cued(3, :two, problem, phrase, 10)]))
  expect pressed_at(tab) == ["5.0 s", "6.0 s", "–"] and tab.count(css(".press")) == 2
  expect results(tab)[2] == "Not made Its cue was never heard. Select"
  expect summary(tab) == ["11.0 s", "Right advice", "1 not made"]
  tab.click(css("#press-3"))
  tab.click("Remove press")
  expect pressed_at(tab) == ["5.0 s", "10.0 s"] and summary(tab) == ["15.0 s", "Right advice"]
}

test "a press whose clip is deleted isn't made, and doesn't take to a new clip" {
  tab = open_project(weed_line(timely_presses()))
  tab.click("Edit Problem")
  tab.click(css("#block-2 .summary"))
  for button in ["Remove block", "Add a listening window"] {
    tab.click(button)
    expect results(tab)[1] == "Not made Its clip was deleted. Select"
    expect summary(tab)
      == [if button == "Remove block" { "9.0 s" } else { "12.0 s" }, "No advice", "1 not made"]
  }

  for _ in 0..2 { tab.click("Undo") }
  expect pressed_at(tab) == ["5.0 s", "10.0 s"]
}

test "a press whose question is deleted isn't made, and doesn't take to a new question" {
  tab = open_project(weed_line(timely_presses()))
  for button in [
    "Edit Problem",
    "Delete question",
    "Add a question",
    "Add a phrase",
    "Add a listening window",
    "Start calls here",
  ] {
    tab.click(button)
  }

  tab.reload()
  expect results(tab)
    == ["Not made Its cue was never heard. Select", "Not made Its question was deleted. Select"]
  expect summary(tab) == ["5.0 s", "No advice", "2 not made"]
}

test "a press is made up to the end of the first 30 minutes, and no later" {
  tab = open_project(weed_line([
    cued(1, :one, crop, window, 17_960),
    cued(2, :two, crop, window, 17_961),
  ]))
  expect pressed_at(tab) == ["1800.0 s", "–"]
  expect results(tab)[1] == "Not made It would fall after the first 30 minutes. Select"
}

test "a press that isn't made is selected from its row, has no strip, and can be removed" {
  tab = open_project(weed_line(timely_presses() + [cued(3, :two, problem, phrase, 10)]))
  expect tab.count(css(".zone")) > 0 and tab.is_visible("Pressed at")
  tab.click("Select the 2 that isn’t made")
  expect tab.count(css(".zone")) == 0 and not tab.is_visible("Pressed at")
  expect tab.texts(css(".selected p")) == ["Not made Its cue was never heard."]
  tab.click("Remove press")
  expect pressed_at(tab) == ["5.0 s", "6.0 s"] and summary(tab) == ["11.0 s", "Right advice"]
}
