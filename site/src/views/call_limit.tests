import test_tabs { BrowserTab, css, open_tab }
import ../helpers { open_project, timely_presses, weed_line }

with test_tabs

// The sample as the page downloaded it just before there was a limit.
const unlimited_sample: Str = embed "../sample_v3.json"

fn call_times(tab: BrowserTab) -> List<Text> { tab.texts(css(".call-time")) }

fn expect_sample_with_no_limit(tab: BrowserTab) {
  expect tab.value("Call limit") == "" and tab.is_disabled("Turn off the call limit")
  expect tab.attribute("Call limit slider", "aria-valuetext") == "Off"
  expect call_times(tab) == ["16.4 s", "13.0 s", "25.2 s", "16.2 s"]
}

fn open_file(body: [u8]) -> BrowserTab {
  tab = open_tab("/", browser: "other")
  tab.add_file("line.json", "application/json", body)
  tab.type(css("input[type=file]"), "line.json")
  tab
}

test "the limit is off in the sample, in older work and in a new menu" {
  set_time_limit(120s)
  tab = open_tab("/")
  expect_sample_with_no_limit(tab)

  // The new name tells it from the sample that was there.
  older = open_file(unlimited_sample.replace("Topic", "Subject").bytes)
  expect older.value("Question name") == "Subject"
  expect_sample_with_no_limit(older)

  tab.type("Call limit", "20.0")
  tab.click("New")
  tab.click("Start a blank menu")
  tab.click("Replace it")
  expect tab.value("Call limit") == ""
}

test "a limit applies to every caller, and lasts through a reload and a download" {
  set_time_limit(120s)
  tab = open_tab("/")
  tab.type("Call limit", "20.0")
  tab.reload()
  tab.click("Download")
  for either in [tab, open_file(tab.downloads()[0].body)] {
    expect either.value("Call limit") == "20.0" and either.value("Call limit slider") == "200"
    expect call_times(either) == ["16.4 s", "13.0 s", "20.0 s", "16.2 s"]
  }
}

test "setting a limit is one step of Undo, by typing or by sliding" {
  set_time_limit(120s)
  (field, text) = each(("Call limit", "20.0"), ("Call limit slider", "200"))
  tab = open_tab("/")
  tab.type(field, text)
  tab.click("Undo")
  expect_sample_with_no_limit(tab)
  tab.click("Redo")
  expect tab.value("Call limit") == "20.0"
}

test "the button or an empty field turns the limit off, and Undo brings it back" {
  set_time_limit(120s)
  tab = open_tab("/")
  tab.type("Call limit", "20.0")
  tab.press("tab")
  if each(true, false) { tab.click("Turn off the call limit") } else { tab.type("Call limit", "") }
  expect_sample_with_no_limit(tab)
  expect tab.count(css("[aria-invalid=true]")) == 0
  tab.click("Undo")
  expect tab.value("Call limit") == "20.0"
}

test "a time outside 1.0 s to 1800.0 s is refused, and the limit stays as it was" {
  set_time_limit(120s)
  (limit, shown) = each((some(CallLimit(150)), "15.0"), (none, ""))
  var line = weed_line(timely_presses())
  line.menu.limit = limit
  tab = open_project(line)
  for refused in ["0.9", "1800.1", "soon"] {
    tab.type("Call limit", "")
    tab.type("Call limit", refused)
    expect tab.is_visible("Type from 1.0 to 1800.0 seconds.")
    tab.press("tab")
    expect tab.value("Call limit") == shown and tab.is_disabled("Undo")
  }

  for (taken, call_time) in [("1.0", "1.0 s"), ("1800.0", "15.0 s")] {
    tab.type("Call limit", taken)
    tab.press("tab")
    expect tab.value("Call limit") == taken and call_times(tab) == [call_time]
  }
}
