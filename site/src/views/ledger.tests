import test_tabs { css, open_tab }
import ../helpers { blocks_of, open_menu }
import ../rules/menu { Choice, Question }

with test_tabs

test "each press has a row, with its times and what became of it" {
  tab = open_tab("/")
  expect tab.texts(css(".route li"))
    == ["Topic: no answer", "Crop with pests: Maize", "Maize pests"]
  expect tab.texts(css(".ledger td:nth-child(2)")) == ["7.0 s", "12.4 s"]
  expect tab.texts(css(".ledger td:nth-child(3)")) == ["7.4 s", "12.8 s"]
  expect tab.texts(css(".symbol")) == ["1", "2"]
  expect tab.texts(css(".result")) == [
    "Crossed questions It was made during “Topic”, but remembered for 1.0 s and taken as Maize in “Crop with pests”.",
    "Ignored It arrived during a phrase in “Maize pests” that can’t be interrupted.",
  ]
}

test "the second half of a double press is flagged" {
  tab = open_tab("/")
  tab.click(css("[role=tab]:nth-child(2)"))
  expect tab.texts(css(".result .tag")) == ["Used", "Crossed questions", "Ignored"]
  expect tab.texts(css(".result"))[0] == "Used It was taken as Pests in “Topic”."
}

// "Crop" ends at 7.0 s, and the beep after it at 7.3 s.
fn beep_menu(after_beep: Int) -> List<Question> {
  blocks = blocks_of([(:phrase, :counted, 40), (:window, :counted, 30)])
  [
    Question {
      id: 1,
      name: "Crop",
      blocks,
      choices: [Choice { phone_key: :two, meaning: "Beans" }],
      otherwise: 2,
    },
    Question {
      id: 2,
      name: "Beep",
      blocks: blocks_of([(:phrase, :ignored, 3)]),
      otherwise: after_beep,
    },
    Question {
      id: 3,
      name: "Problem",
      blocks,
      choices: [Choice { phone_key: :two, meaning: "Weeds" }],
    },
  ]
}

test "a beep between two questions doesn't hide a press that just missed the first" {
  tab = open_menu(beep_menu(3), [(:two, 74)])
  expect tab.texts(css(".result")) == [
    "Suspiciously soon It was taken as Weeds in “Problem”, when the caller had heard just 0.1 s of that.",
  ]

  tab.type("Pressed at", "7.9")
  expect tab.texts(css(".result .tag")) == ["Suspiciously soon"]
  tab.type("Pressed at", "8.0")
  expect tab.texts(css(".result .tag")) == ["Used"]
}

test "a press isn't suspicious if the beep leads back to the question that it missed" {
  tab = open_menu(beep_menu(1), [(:two, 74)])
  expect tab.texts(css(".result")) == ["Used It was taken as Beans in “Crop”."]
}
