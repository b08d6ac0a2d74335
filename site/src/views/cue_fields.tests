import test_tabs { BrowserTab, css, open_tab }
import ../helpers {
  crop, cue_and_wait, cued, open_file, open_project, phrase, pressed_at, problem, route, summary,
  timely_presses, weed_line, window,
}
import ../older_work { weed_line_before_cues }
import ../rules/menu { Question }

with test_tabs

// A tenth is 5px.
fn place(tab: BrowserTab, symbol: Str, tenths: Int) {
  tab.point_at(css(".ground"), F64(5 * tenths), 2)
  tab.pointer_down()
  tab.pointer_up()
  tab.press(symbol)
}

fn dial(tab: BrowserTab, symbol: Str, tenths: Int) {
  tab.type("Playhead", "{tenths}")
  tab.click("Dial {symbol}")
}

fn set_length(tab: BrowserTab, block_id: Int, length: Str) {
  tab.click(css("#block-{block_id} .summary"))
  tab.type("Length", length)
}

const crop_phrase = "Crop: Phrase, 1st time, at 0.0 s"
const crop_window = "Crop: Listening window, 1st time, at 4.0 s"
const problem_phrase = "Problem: Phrase, 1st time, at 5.0 s"
const problem_window = "Problem: Listening window, 1st time, at 9.0 s"
const start = "The start of the call, at 0.0 s"

test "presses that are clicked or dialed wait for their windows, as the delay or the menu changes" {
  set_time_limit(120s)
  is_clicked = each(true, false)
  tab = open_project(weed_line([]))
  for (symbol, tenths) in [("1", 50), ("2", 100)] {
    if is_clicked { place(tab, symbol, tenths) } else { dial(tab, symbol, tenths) }
  }

  expect cue_and_wait(tab, 2) == (problem_window, "1.0")
  expect cue_and_wait(tab, 1) == (crop_window, "1.0")
  expect summary(tab) == ["15.0 s", "Right advice"]
  expect tab.is_visible("The advice is right anywhere along the colored strip.")

  tab.type("Line delay", "0.5")
  expect pressed_at(tab) == ["5.5 s", "11.5 s"] and summary(tab) == ["17.0 s", "Right advice"]
  tab.click("Undo")
  set_length(tab, phrase, "9.0")
  expect pressed_at(tab) == ["10.0 s", "15.0 s"] and summary(tab) == ["20.0 s", "Right advice"]
}

test "a press doesn't wait for a question that has only just begun" {
  tab = open_project(weed_line([]))
  for (tenths, cue, wait) in [(9, start, "0.9"), (80, "Crop: Phrase, 2nd time, at 7.0 s", "1.0")] {
    dial(tab, "1", tenths)
    expect cue_and_wait(tab, 1) == (cue, wait)
    tab.click("Undo")
  }

  dial(tab, "1", 74)
  expect cue_and_wait(tab, 1) == (crop_window, "3.4")
  expect route(tab) == ["Crop: no answer", "Crop: Maize", "Problem: no answer"]
  set_length(tab, window, "4.0")
  expect pressed_at(tab) == ["7.4 s"]
  expect route(tab) == ["Crop: Maize", "Problem: no answer"]
}

test "a press follows its clip when the clips are reordered" {
  tab = open_project(weed_line(timely_presses()))
  tab.press_in(css(".blocks > li:first-child > button"), "space")
  tab.press("down")
  tab.press("space")
  expect pressed_at(tab) == ["1.0 s", "6.0 s"]
}

test "typing a press's time keeps its cue, unless that leaves no wait" {
  tab = open_project(weed_line(timely_presses()))
  tab.type("Pressed at", "7.5")
  expect cue_and_wait(tab, 1) == (crop_window, "3.5")
  expect pressed_at(tab) == ["7.5 s", "12.5 s"] and summary(tab)[0] == "17.5 s"
  tab.click("Undo")
  tab.type("Pressed at", "4.0")
  expect cue_and_wait(tab, 1) == (crop_phrase, "4.0") and pressed_at(tab) == ["4.0 s", "9.0 s"]
  tab.click("Undo")

  tab.click(css("#press-2"))
  tab.type("Pressed at", "1")
  for key in ["1", ".", "0"] { tab.press(key) }
  expect cue_and_wait(tab, 2) == (problem_window, "2.0") and summary(tab)[0] == "16.0 s"
}

test "a move that goes back past the cue and returns keeps it, and a finished one doesn't" {
  set_time_limit(120s)
  way = each("drag", "slider", "typing")
  tab = open_project(weed_line(timely_presses()))
  tab.resize(1440, 900)
  move_through(tab, way, [30, 60])
  expect cue_and_wait(tab, 1) == (crop_window, "2.0")
  move_through(tab, way, [30])
  expect cue_and_wait(tab, 1) == (crop_phrase, "3.0")
  move_through(tab, way, [60])
  expect cue_and_wait(tab, 1) == (crop_phrase, "6.0")
  for _ in 0..3 { tab.click("Undo") }
  expect cue_and_wait(tab, 1) == (crop_window, "1.0") and tab.is_disabled("Undo")
}

test "each arrow key is a finished move, and a run of them is one step to undo" {
  tab = open_project(weed_line(timely_presses()))
  for (keys, cue, wait) in [
    ("right", crop_window, "1.1"),
    ("shift+left", crop_window, "0.1"),
    ("left", crop_phrase, "4.0"),
    ("right", crop_phrase, "4.1"),
  ] {
    tab.press_in(css("#press-1"), keys)
    expect cue_and_wait(tab, 1) == (cue, wait)
  }

  tab.click("Undo")
  expect cue_and_wait(tab, 1) == (crop_window, "1.0") and tab.is_disabled("Undo")
}

// Takes the first press to each of these whole seconds, in one move.
fn move_through(tab: BrowserTab, way: Str, stops: [Int]) {
  var now = tab.value("Pressed at slider").to_int() else panic("it's a number")
  if way == "drag" {
    tab.point_at(css("#press-1"), 4, 15)
    tab.pointer_down()
  }

  for stop in stops {
    match way {
      "drag" => tab.point_at(css("#press-1"), F64(4 + 5 * (stop - now)), 15)
      "slider" => tab.type("Pressed at slider", "{stop}")
      else => tab.type("Pressed at", "{stop / 10}")
    }

    now = stop
  }

  if way == "drag" { tab.pointer_up() }
}

test "she can choose the start or any clip that begins before the press, which doesn't move" {
  tab = open_project(weed_line(timely_presses()))
  tab.click(css("#press-2"))
  cues: List<Text> = [start, crop_phrase, crop_window, problem_phrase, problem_window]
  expect tab.texts(css("#press-cue option")) == cues
  for i, wait in ["10.0", "10.0", "6.0", "5.0", "1.0"] {
    tab.type("Cue", cues[i])
    expect cue_and_wait(tab, 2) == (cues[i], wait) and pressed_at(tab) == ["5.0 s", "10.0 s"]
  }

  tab.type("Cue", start)
  tab.type("Pressed at", "11.0")
  expect cue_and_wait(tab, 2) == (start, "11.0")
}

test "the list of cues follows the menu, even as the selected press's own clip is deleted" {
  tab = open_project(weed_line(timely_presses()))
  tab.click(css("#block-2 .summary"))
  tab.click("Remove block")
  expect tab.texts(css("#press-cue option")) == [
    "A deleted clip",
    start,
    crop_phrase,
    "Crop: Phrase, 2nd time, at 4.0 s",
    "Crop: Phrase, 3rd time, at 8.0 s",
  ]

  tab.click("Undo")
  tab.click("Delete question")
  expect tab.texts(css("#press-cue option:checked")) == ["A clip in a deleted question"]
  tab.click("Undo")
  expect tab.texts(css("#press-cue option:checked")) == [crop_window]
}

test "the list goes on showing a press's own cue as other clips come and go before it" {
  tab = open_project(weed_line(timely_presses()))
  tab.click(css("#press-2"))
  tab.click(css("#block-1 .summary"))
  for (button, cue) in [
    ("Add a silence", "Problem: Listening window, 1st time, at 9.5 s"),
    ("Remove choice 1", "Problem: Listening window, 1st time"),
    ("Undo", "Problem: Listening window, 1st time, at 9.5 s"),
    ("Undo", problem_window),
  ] {
    tab.click(button)
    expect tab.texts(css("#press-cue option:checked")) == [cue]
  }
}

test "a typed wait moves the press, and is at least a tenth after a clip" {
  tab = open_project(weed_line(timely_presses()))
  tab.type("Wait", "0")
  expect tab.is_visible("Type from 0.1 to 1800.0 seconds.") and tab.value("Pressed at") == "5.0"
  tab.type("Wait", "1799")
  expect pressed_at(tab) == ["–", "–"] and tab.is_focused("Wait")
  tab.type("Wait", "2.5")
  expect pressed_at(tab) == ["6.5 s", "11.5 s"]
}

test "a press that isn't made can be given any cue that's heard, and keeps its wait" {
  var line = weed_line(timely_presses() + [cued(3, :two, problem, phrase, 10)])
  is_deleted = each(false, true)
  if is_deleted { line.remove_block(problem, window) }
  tab = open_project(line)
  tab.click("Select the 2 that isn’t made")
  own = if is_deleted { "A deleted clip" } else { "Problem: Listening window, 1st time" }
  advice = "Weed advice: Phrase, 1st time, at 6.0 s"
  expect tab.texts(css("#press-cue option:checked")) == [own]
  expect tab.texts(css("#press-cue option"))
    == [own, start, crop_phrase, crop_window, problem_phrase, advice]
  tab.type("Cue", advice)
  expect cue_and_wait(tab, 2) == (advice, "1.0") and pressed_at(tab) == ["5.0 s", "6.0 s", "7.0 s"]
}

test "the timeline shows the selected press's wait, from where the caller hears its cue" {
  tab = open_project(weed_line([cued(1, :one, crop, window, 15)]))
  tab.type("Line delay", "0.5")
  expect tab.count(css(".track .wait[style*='left: 225px'][style*='width: 75px']")) == 1
  tab.type("Wait", "1799")
  expect tab.count(css(".track .wait")) == 0
}

fn both_cues(tab: BrowserTab) -> [(Text, Text); 2] { [cue_and_wait(tab, 1), cue_and_wait(tab, 2)] }

test "older work opens with its presses timed from the start, where they stay" {
  tab = open_file(weed_line_before_cues.bytes)
  expect both_cues(tab) == [(start, "5.0"), (start, "10.0")]
  tab.click(css("#press-1"))
  expect tab.is_visible("Made 2.0 s sooner, this press would lose the right advice.")
  set_length(tab, phrase, "9.0")
  expect pressed_at(tab) == ["5.0 s", "10.0 s"] and summary(tab)[0] == "15.0 s"
}

test "cueing all the presses is one step, and the cues are saved, downloaded and copied" {
  set_time_limit(120s)
  tab = open_file(weed_line_before_cues.bytes)
  tab.click("Cue all presses")
  expect pressed_at(tab) == ["5.0 s", "10.0 s"] and tab.is_disabled("Cue all presses")
  tab.click("Undo")
  expect both_cues(tab) == [(start, "5.0"), (start, "10.0")]

  tab.click("Redo")
  tab.reload()
  tab.click("Callers")
  tab.click("Copy this caller")
  tab.click("Download")
  for either in [tab, open_file(tab.downloads()[0].body, browser: "third")] {
    expect both_cues(either) == [(crop_window, "1.0"), (problem_window, "1.0")]
  }

  expect tab.value("Caller’s name") == "Farmer (copy)"
}

test "in a menu of 60 questions, moving the first of 40 cued presses moves the last" {
  set_time_limit(120s)
  var line = weed_line(List.filled_by(40, i => cued(i + 1, :one, i + 1, window, 10)))
  model = copy line.menu.questions[0]
  line.menu.questions = List.filled_by(60, i => Question { ..model, id: i + 1, otherwise: none })
  for i in 0..59 { line.menu.questions[i].choices[0].next = i + 2 }
  tab = open_project(line)
  expect pressed_at(tab).last() == "200.0 s"
  tab.press_in(css("#press-1"), "shift+right")
  expect pressed_at(tab).last() == "201.0 s" and summary(tab) == ["208.0 s", "Right advice"]
}
