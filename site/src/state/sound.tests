import test_tabs { css, open_tab, wait }

// This voice never gets to the end of its words, unless it's quick.
type FakeSpeaker { is_quick: Bool, is_busy: Bool = false }

FakeSpeaker is Speaker {
  fn speak(edit self, _words: Str, _rate: F64) { @is_busy = not @is_quick }
  fn hush(edit self) { @is_busy = false }
  fn is_speaking(self) -> Bool { @is_busy }
  fn beep(self, _phone_key: PhoneKey) {}
}

test "each phrase that's heard is spoken once, and each press has its tone"
    with test_tabs, Speaker = FakeSpeaker { is_quick: true } {
  set_time_limit(120s)
  tab = open_tab("/")
  tab.set_frame_rate(10)
  tab.type("Playhead", "40")
  tab.click("Play")
  wait(7s)
  tab.click("Sound")
  wait(7s)
  expect Speaker.speak.calls.map(call => call.args.words)
    == ["planting, press 2.", "Which crop is it?", "Always wear gloves and a mask to spray."]
  expect Speaker.beep.calls.map(call => call.args.phone_key) == [:one]
}

test "the playhead waits for a slow voice to finish a warning, but not forever"
    with test_tabs, Speaker = FakeSpeaker { is_quick: false } {
  set_time_limit(120s)
  tab = open_tab("/")
  tab.set_frame_rate(10)
  tab.type("Playhead", "110")
  tab.click("Play")
  wait(8s)
  expect tab.texts(css(".clock")) == ["11.7 s"]
  wait(3s)
  expect tab.has_text(css(".caption"), "armyworm")
}

// With Amina's first press gone, the crops start to be read out at 8.4 s.
test "a warning is spoken when a key is dialed just as the clip before it starts"
    with test_tabs, Speaker = FakeSpeaker { is_quick: true } {
  set_time_limit(120s)
  tab = open_tab("/")
  tab.set_frame_rate(10)
  tab.type("Line delay", "0")
  tab.click("Remove press")
  tab.type("Playhead", "84")
  tab.click("Play")
  tab.click("Dial 1")
  wait(1s)
  expect Speaker.speak.calls.map(call => call.args.words)
    == ["For maize, press 1. For beans, press 2.", "Always wear gloves and a mask to spray."]
}
