import test_tabs { BrowserTab, css, open_tab, wait }
import ../helpers {
  call_times, caller_tab, choose_caller, open_file, open_project, results, route, summary,
  timely_presses, weed_line,
}
import ../older_work { sample_before_limit }
import ../rules/caller { Press }

with test_tabs

fn expect_sample_with_no_limit(tab: BrowserTab) {
  expect tab.value("Call limit") == "" and tab.is_disabled("Turn off the call limit")
  expect tab.attribute("Call limit slider", "aria-valuetext") == "Off"
  expect call_times(tab) == ["16.4 s", "13.0 s", "25.2 s", "16.2 s"]
}

test "the limit is off in the sample, in older work and in a new menu" {
  set_time_limit(120s)
  tab = open_tab("/")
  expect_sample_with_no_limit(tab)

  // The new name tells it from the sample that was there.
  older = open_file(sample_before_limit.replace("Topic", "Subject").bytes)
  expect older.value("Question name") == "Subject"
  expect_sample_with_no_limit(older)

  tab.type("Call limit", "20.0")
  tab.click("New")
  tab.click("Start a blank menu")
  tab.click("Replace it")
  expect tab.value("Call limit") == ""
}

test "a limit applies to every caller, and lasts through a reload and a download" {
  set_time_limit(120s)
  tab = open_tab("/")
  tab.type("Call limit", "20.0")
  tab.reload()
  tab.click("Download")
  for either in [tab, open_file(tab.downloads()[0].body)] {
    expect either.value("Call limit") == "20.0" and either.value("Call limit slider") == "200"
    expect call_times(either) == ["16.4 s", "13.0 s", "20.0 s", "16.2 s"]
  }
}

test "setting a limit is one step of Undo, by typing or by sliding" {
  set_time_limit(120s)
  (field, text) = each(("Call limit", "20.0"), ("Call limit slider", "200"))
  tab = open_tab("/")
  tab.type(field, text)
  tab.click("Undo")
  expect_sample_with_no_limit(tab)
  tab.click("Redo")
  expect tab.value("Call limit") == "20.0"
}

test "the button or an empty field turns the limit off, and Undo brings it back" {
  set_time_limit(120s)
  tab = open_tab("/")
  tab.type("Call limit", "20.0")
  tab.press("tab")
  if each(true, false) { tab.click("Turn off the call limit") } else { tab.type("Call limit", "") }
  expect_sample_with_no_limit(tab)
  expect tab.count(css("[aria-invalid=true]")) == 0
  tab.click("Undo")
  expect tab.value("Call limit") == "20.0"
}

test "a time outside 1.0 s to 1800.0 s is refused, and the limit stays as it was" {
  set_time_limit(120s)
  (limit, shown) = each((some(CallLimit(150)), "15.0"), (none, ""))
  var line = weed_line(timely_presses())
  line.menu.limit = limit
  tab = open_project(line)
  for refused in ["0.9", "1800.1", "soon"] {
    tab.type("Call limit", "")
    tab.type("Call limit", refused)
    expect tab.is_visible("Type from 1.0 to 1800.0 seconds.")
    tab.press("tab")
    expect tab.value("Call limit") == shown and tab.is_disabled("Undo")
  }

  for (taken, call_time) in [("1.0", "1.0 s"), ("1800.0", "15.0 s")] {
    tab.type("Call limit", taken)
    tab.press("tab")
    expect tab.value("Call limit") == taken and call_times(tab) == [call_time]
  }
}

test "a comma in a typed limit is a decimal point, even before three digits" {
  tab = open_tab("/")
  tab.type("Call limit", "1,200")
  tab.press("tab")
  expect tab.value("Call limit") == "1.2"
  expect summary(tab, of: "Amina") == ["1.2 s", "No advice", "Out of time", "2 not made"]
  expect summary(tab, of: "Joseph") == ["1.2 s", "No advice", "Out of time", "3 not made"]
  expect summary(tab, of: "Wanjiru") == ["1.2 s", "No advice", "Out of time"]
  expect summary(tab, of: "Grace") == ["1.2 s", "No advice", "Out of time", "2 not made"]
}

const at_limit = "The system hangs up at the call limit."
const too_late = "Ignored The call was over before it arrived."

// The last line of what the caller heard: its time, and its words.
fn last_heard(tab: BrowserTab) -> List<Text> {
  tab.texts(css(".transcript li:last-child :is(time, p)"))
}

test "in the sample, a limit of 20.0 s ends only Wanjiru's call" {
  set_time_limit(120s)
  tab = open_tab("/")
  tab.type("Call limit", "20.0")
  expect summary(tab, of: "Amina") == ["16.4 s", "Wrong advice", "1 flagged"]
  expect summary(tab, of: "Joseph") == ["13.0 s", "Wrong advice", "1 flagged"]
  expect summary(tab, of: "Grace") == ["16.2 s", "Right advice"]
  choose_caller(tab, "Wanjiru")
  expect summary(tab) == ["20.0 s", "No advice", "Out of time"]
  expect tab.texts(css(".parts dd")) == ["14.0 s", "0.0 s", "0.0 s", "6.0 s"]
  expect tab.texts(css(".transcript del")).last() == "press 1. For beans, press 2."
  expect last_heard(tab) == ["20.1 s", at_limit] and tab.count(css(".overrun")) == 0
}

test "in the sample, a limit of 12.7 s ends every call, and each has its usual verdict" {
  set_time_limit(120s)
  tab = open_tab("/")
  tab.type("Call limit", "12.7")
  expect call_times(tab) == ["12.7 s", "12.7 s", "12.7 s", "12.7 s"]
  expect summary(tab, of: "Amina") == ["12.7 s", "No advice", "Out of time", "1 flagged"]
  expect summary(tab, of: "Joseph") == ["12.7 s", "Wrong advice", "Out of time", "1 flagged"]
  expect summary(tab, of: "Wanjiru") == ["12.7 s", "No advice", "Out of time"]
  expect summary(tab, of: "Grace") == ["12.7 s", "Right advice", "Out of time"]
  expect results(tab)[0].starts_with("Crossed questions") and results(tab)[1] == too_late
  tab.type("Call limit", "12.6")
  expect summary(tab, of: "Grace") == ["12.6 s", "No advice", "Out of time"]
}

test "a call that ends by itself on the limit isn't Out of time, and advice that's cut may count" {
  set_time_limit(120s)
  tab = open_project(weed_line(timely_presses()))
  tab.type("Call limit", "15.0")
  expect summary(tab) == ["15.0 s", "Right advice"]
  expect last_heard(tab) == ["15.0 s", "The system hangs up."]
  expect tab.is_visible("Made 4.1 s later, this press would lose the right advice.")
  expect tab.count(css(".transcript small")) == 0

  tab.type("Call limit", "14.9")
  expect summary(tab) == ["14.9 s", "Right advice", "Out of time"]
  expect tab.texts(css(".transcript small")) == ["cut short"]
  expect last_heard(tab) == ["14.9 s", at_limit]

  tab.type("Call limit", "10.9")
  expect summary(tab) == ["10.9 s", "No advice", "Out of time"]
  expect tab.is_visible("“Weed advice” was cut too short to count.")
}

test "no press is taken at the limit, and one whose cue the limit skips isn't made" {
  set_time_limit(120s)
  tab = open_project(weed_line(timely_presses()))
  tab.type("Call limit", "10.0")
  expect results(tab)[1] == too_late and route(tab) == ["Crop: Maize", "Problem: no answer"]
  expect summary(tab) == ["10.0 s", "No advice", "Out of time"]
  expect tab.texts(css(".transcript p:has(small)")) == ["Quiet for 1.0 s cut short"]

  tab.type("Call limit", "9.0")
  expect results(tab)[1] == "Not made Its cue was never heard. Select"
  expect summary(tab) == ["9.0 s", "No advice", "Out of time", "1 not made"]

  tab.type("Line delay", "0.5")
  for (limit, result) in [
    ("12.0", too_late),
    ("12.1", "Used It was taken as Weeds in “Problem”."),
  ] {
    tab.type("Call limit", limit)
    expect tab.texts(css(".ledger td:nth-child(3)"))[1] == "12.0 s" and results(tab)[1] == result
    expect summary(tab) == ["{limit} s", "No advice", "Out of time"]
  }
}

test "a system that gives up on the limit isn't Out of time, but one with a question to come is" {
  set_time_limit(120s)
  tab = open_project(weed_line([]))
  tab.type("Call limit", "21.0")
  expect summary(tab) == ["21.0 s", "No advice"]
  expect last_heard(tab) == ["21.0 s", "The system gives up after 3 tries with no answer."]
  for (limit, playings) in [("20.9", 3), ("14.0", 2)] {
    tab.type("Call limit", limit)
    expect summary(tab) == ["{limit} s", "No advice", "Out of time"] and route(tab).size == playings
    expect last_heard(tab) == ["{limit} s", at_limit]
  }
}

test "a remembered press is taken only if something listens before the limit" {
  set_time_limit(120s)
  var line = weed_line([Press { id: 1, phone_key: :one, wait: 20 }])
  line.menu.questions[0].blocks[0].rule = :remembered
  tab = open_project(line)
  tab.type("Call limit", "4.0")
  expect results(tab)
    == ["Ignored It was remembered, but the call ended before anything listened for it."]
  expect summary(tab) == ["4.0 s", "No advice", "Out of time"]
  tab.type("Call limit", "4.1")
  expect results(tab) == ["Used It was remembered for 2.0 s and taken as Maize in “Crop”."]
  expect route(tab) == ["Crop: Maize", "Problem: no answer"] and summary(tab)[0] == "4.1 s"
}

// Amina's "Crop with pests" begins at 7.0 s, and its 3.0 s warning at 8.4 s.
test "a safety warning plays in full past the limit, whether or not it had begun" {
  set_time_limit(120s)
  tab = open_tab("/")
  for (limit, time, past) in [("10.0", "11.4 s", "1.4 s"), ("7.5", "10.5 s", "3.0 s")] {
    tab.type("Call limit", limit)
    expect summary(tab)[..3] == [time, "No advice", "Out of time"] and route(tab).size == 2
    expect tab.texts(css(".transcript small")).last() == "in full"
    expect tab.texts(css(".overrun"))
      == ["A safety warning always plays in full, so the call runs {past} past its limit."]
    expect last_heard(tab)[1] == at_limit
  }

  tab.type("Call limit", "7.0")
  expect summary(tab)[0] == "7.0 s" and route(tab) == ["Topic: no answer"]
}

test "playback and your own call end one delay after the limit" {
  set_time_limit(120s)
  tab = open_tab("/")
  tab.set_frame_rate(10)
  tab.type("Call limit", "1.2")
  tab.click(each("Play", "Call it yourself"))
  wait(3s)
  expect tab.is_visible("Call ended.") and tab.is_visible("Play")
  expect tab.texts(css(".clock")) == ["1.6 s"]
}

test "Out of time costs a tab none of its verdict, and moves nothing" {
  set_time_limit(120s)
  tab = open_tab("/")
  tab.resize(each(1440, 360), 900)
  joseph = caller_tab(tab, name: "Joseph")
  verdict = css("{joseph} .verdict-wrong")
  before = (tab.bounding_box(verdict), tab.bounding_box(css(".caller-tabs")))
  tab.type("Call limit", "12.7")
  tab.scroll_by(css("header"), 0, -5000)
  frame = tab.bounding_box(css(".caller-tabs"))
  expect (tab.bounding_box(verdict), frame) == before
  expect tab.bounding_box(css("{joseph} .out-of-time")).y >= frame.y
}
