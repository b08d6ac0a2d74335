import test_tabs { css, open_tab }
import ../helpers { choose_caller }

with test_tabs

test "the transcript has what was heard, cut short and skipped, at the caller's end of the line" {
  tab = open_tab("/")
  choose_caller(tab, "Joseph")
  expect tab.texts(css(".transcript del"))
    == ["planting, press 2.", "For maize, press 1. For beans, press 2."]
  expect tab.texts(css(".transcript small")) == ["cut short", "never heard", "in full"]
  expect tab.texts(css(".transcript time"))
    == ["0.3 s", "1.9 s", "3.9 s", "", "5.3 s", "8.3 s", "8.8 s", "13.3 s"]
  expect tab.texts(css(".transcript i")) == ["Quiet for 0.5 s", "The system hangs up."]
}

test "the call time is totaled, and split by the kind of block" {
  tab = open_tab("/")
  expect tab.texts(css(".total")) == ["Call time 16.4 s"]
  expect tab.texts(css(".parts dd")) == ["10.9 s", "3.0 s", "0.5 s", "2.0 s"]
  choose_caller(tab, "Wanjiru")
  expect tab.texts(css(".parts dd")) == ["16.2 s", "0.0 s", "0.0 s", "9.0 s"]
  expect tab.is_visible("The system gives up after 3 tries with no answer.")
}
