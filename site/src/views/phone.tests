import test_tabs { css, open_tab, wait }
import ../helpers { choose_caller, cue_and_wait, pressed_at, results, route, summary }

with test_tabs

test "the phone shows what the caller hears at the playhead" {
  tab = open_tab("/")
  for (tenths, caption) in [
    (3, "Connecting…"), (4, "Farm advice line."), (73, "(quiet)"), (74, "Which crop is it?"),
    (168, "Call ended."),
  ] {
    tab.type("Playhead", "{tenths}")
    expect tab.texts(css(".caption")) == [caption]
  }

  tab.scroll_by(css("#scroller"), -1000, 0)
  tab.point_at(css(".ruler"), 152, 10)
  tab.pointer_down()
  tab.pointer_up()
  expect tab.texts(css(".clock")) == ["3.0 s"] and tab.texts(css(".caption b")) == ["For pests,"]
}

test "a call plays in real time, pauses, stops at its end and can be played again" {
  set_time_limit(120s)
  tab = open_tab("/")
  tab.set_frame_rate(10)
  tab.click("Play")
  wait(3s)
  tab.press("p")
  paused_at = tab.value("Playhead").to_int() else panic("it's a number")
  wait(3s)
  expect 28 <= paused_at <= 30 and tab.value("Playhead") == "{paused_at}"
  tab.type("Playhead", "160")
  tab.click("Play")
  wait(2s)
  expect tab.is_visible("Call ended.")
  tab.click("Play")
  expect tab.is_visible("Connecting…")
}

test "choosing another caller stops the call" {
  tab = open_tab("/")
  tab.click("Play")
  wait(1s)
  choose_caller(tab, "Joseph")
  expect tab.is_visible("Play Hasty Joseph’s call.")
}

test "your own call is recorded as a new caller, from the keypad or the keyboard" {
  set_time_limit(120s)
  tab = open_tab("/")
  tab.set_frame_rate(10)
  tab.press("2")
  expect tab.is_disabled("Undo")
  tab.click("Call it yourself")
  wait(3s)
  tab.click("Dial 2")
  wait(3s)
  tab.press("2")
  expect route(tab) == ["Topic: Planting", "Crop to plant: Beans", "Planting beans"]
  tab.press("ctrl+z")
  expect tab.texts(css(".press")) == ["2"] and tab.value("Caller’s name") == "You"
}

test "Alt with a digit doesn't dial" {
  tab = open_tab("/")
  tab.click("Play")
  tab.press("alt+2")
  expect tab.is_visible("Pause") and tab.texts(css(".press")) == ["1", "2"]
}

test "a keypad's key edits the call only if Ctrl, Alt and Meta are all up" {
  set_time_limit(120s)
  is_playing = each(true, false)
  tab = open_tab("/")
  tab.set_frame_rate(4)
  if is_playing { tab.click("Play") }
  for target in ["Sound", css("#press-2")] {
    for held in ["ctrl", "alt", "meta", "ctrl+alt", "alt+shift", "alt+meta"] {
      for symbol in ["0", "7", "*", "#"] { tab.press_in(target, "{held}+{symbol}") }
      expect tab.texts(css(".press")) == ["1", "2"] and tab.is_disabled("Undo")
    }
  }

  // Many keyboards need Shift for this one.
  tab.press("shift+#")
  expect tab.texts(css(".press")).join(" ") == if is_playing { "1 2 #" } else { "1 #" }
}

test "the timeline scrolls to keep the playhead in view" {
  tab = open_tab("/")
  choose_caller(tab, "Wanjiru")
  tab.type("Playhead", "250")
  (frame, playhead) = (tab.bounding_box(css("#scroller")), tab.bounding_box(css(".playhead")))
  expect frame.x < playhead.x < frame.x + frame.width
}

test "undoing your own call stops it, so that you don't dial for someone else" {
  tab = open_tab("/")
  tab.click("Call it yourself")
  tab.press("ctrl+z")
  tab.press("9")
  expect tab.is_visible("Play") and tab.texts(css(".press")) == ["1", "2"]
}

test "redoing your own call brings its caller back, and doesn't play it" {
  tab = open_tab("/")
  for button in ["Call it yourself", "Undo", "Redo"] { tab.click(button) }
  expect tab.value("Caller’s name") == "You" and tab.texts(css(".play")) == ["Play"]
}

// Each of these edits changes who is previewed, or whose id is whose.
test "no step of Undo or Redo starts a call, wherever in the history one was playing" {
  set_time_limit(120s)
  steps_back = each(0..=3)
  tab = open_tab("/")
  tab.set_frame_rate(4)
  for button in [
    "Call it yourself", "Callers", "Delete this caller", "Callers", "Copy this caller",
  ] {
    tab.click(button)
  }

  for _ in 0..steps_back { tab.click("Undo") }
  tab.click("Play")
  expect tab.is_visible("Pause")
  for button in ["Undo", "Redo", "Undo"] {
    while tab.is_enabled(button) {
      was_playing = tab.is_visible("Pause")
      tab.click(button)
      expect was_playing or tab.texts(css(".play")) == ["Play"]
    }
  }
}

test "the keypad stays still as it's used" {
  tab = open_tab("/")
  tab.resize(1280, 1000)
  tab.click("Call it yourself")
  before = tab.bounding_box("Dial 1")
  tab.click("Dial 1")
  expect tab.bounding_box("Dial 1") == before
}

test "the keypad puts a press exactly at the playhead" {
  tab = open_tab("/")
  tab.type("Playhead", "30")
  tab.click("Dial 2")
  expect tab.is_visible("2 at 3.0 s: Used")
}

test "going back to the start stops the call, and a key that's dialed then waits for the first sound" {
  tab = open_tab("/")
  tab.type("Playhead", "100")
  tab.click("Play")
  expect tab.texts(css(".play")) == ["Pause"]
  tab.click("Back to the start")
  wait(1s)
  expect tab.texts(css(".play")) == ["Play"] and tab.texts(css(".clock")) == ["0.0 s"]

  tab.click("Dial 2")
  expect pressed_at(tab) == ["0.4 s", "7.0 s", "12.4 s"]
  expect cue_and_wait(tab, 3) == ("The start of the call, at 0.4 s", "0.0")
  expect results(tab)[0]
    == "Ignored It arrived during a phrase in “Topic” that can’t be interrupted."
  expect summary(tab) == ["16.4 s", "Wrong advice", "1 flagged"]
}
