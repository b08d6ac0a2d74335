import test_tabs { css, open_tab }

with test_tabs

test "each press has a row, with its times and what became of it" {
  tab = open_tab("/")
  expect tab.texts(css(".route li"))
    == ["Topic: no answer", "Crop with pests: Maize", "Maize pests"]
  expect tab.texts(css(".ledger td:nth-child(2)")) == ["7.0 s", "12.4 s"]
  expect tab.texts(css(".ledger td:nth-child(3)")) == ["7.4 s", "12.8 s"]
  expect tab.texts(css(".symbol")) == ["1", "2"]
  expect tab.texts(css(".result")) == [
    "Crossed questions It was made during “Topic”, but remembered for 1.0 s and taken as Maize in “Crop with pests”.",
    "Ignored It arrived during a phrase in “Maize pests” that can’t be interrupted.",
  ]
}

test "the second half of a double press is flagged" {
  tab = open_tab("/")
  tab.click(css("[role=tab]:nth-child(2)"))
  expect tab.texts(css(".result .tag")) == ["Used", "Crossed questions", "Ignored"]
  expect tab.texts(css(".result"))[0] == "Used It was taken as Pests in “Topic”."
}
