import test_tabs { BrowserTab, css, open_tab, wait }

// This voice never gets to the end of its words, unless it's quick.
type FakeSpeaker { is_quick: Bool, is_busy: Bool = false }

FakeSpeaker is Speaker {
  fn speak(edit self, _words: Str, _rate: F64) { @is_busy = not @is_quick }
  fn hush(edit self) { @is_busy = false }
  fn is_speaking(self) -> Bool { @is_busy }
  fn beep(self, _phone_key: PhoneKey) {}
}

test "each phrase that's heard is spoken once, and each press has its tone"
    with test_tabs, Speaker = FakeSpeaker { is_quick: true } {
  set_time_limit(120s)
  tab = open_tab("/")
  tab.set_frame_rate(10)
  tab.type("Playhead", "40")
  tab.click("Play")
  wait(7s)
  tab.click("Sound")
  wait(7s)
  expect Speaker.speak.calls.map(call => call.args.words)
    == ["planting, press 2.", "Which crop is it?", "Always wear gloves and a mask to spray."]
  expect Speaker.beep.calls.map(call => call.args.phone_key) == [:one]
}

// The greeting's words are put at 1.2 s.
test "the voice is paced to fit its clip, from 0.8 to 1.6 times its usual pace"
    with test_tabs, Speaker = FakeSpeaker { is_quick: true } {
  set_time_limit(120s)
  (length, rate) = each(("1.6", 0.8), ("1.2", 1.0), ("1.0", 1.2), ("0.5", 1.6))
  tab = open_tab("/")
  tab.set_frame_rate(10)
  tab.click(css("#block-1 .summary"))
  expect tab.is_visible("Fit to words (1.2 s)")
  tab.type("Length", length)
  tab.click("Play")
  wait(700ms)
  expect Speaker.speak.calls.map(call => (call.args.words, call.args.rate))
    == [("Farm advice line.", rate)]
}

test "the playhead waits for a slow voice to finish a warning, but not forever"
    with test_tabs, Speaker = FakeSpeaker { is_quick: false } {
  set_time_limit(120s)
  tab = open_tab("/")
  tab.set_frame_rate(10)
  tab.type("Playhead", "110")
  tab.click("Play")
  wait(8s)
  expect tab.texts(css(".clock")) == ["11.7 s"]
  wait(3s)
  expect tab.has_text(css(".caption"), "armyworm")
}

// Its 15 characters are put at 3.0 s, so the voice gets 8.0 s more.
test "the playhead waits as long for a warning in Chinese"
    with test_tabs, Speaker = FakeSpeaker { is_quick: false } {
  set_time_limit(120s)
  tab = open_tab("/")
  tab.set_frame_rate(10)
  tab.click(css(".played .clip.kind-warning"))
  tab.type("Words", "喷洒农药时请务必戴上手套和口罩")
  tab.type("Playhead", "110")
  tab.click("Play")
  wait(8s)
  expect tab.texts(css(".clock")) == ["11.7 s"]
  wait(3s)
  expect tab.has_text(css(".caption"), "armyworm")
}

// With Amina's first press gone, the crops start to be read out at 8.4 s.
test "a warning is spoken when a key is dialed just as the clip before it starts"
    with test_tabs, Speaker = FakeSpeaker { is_quick: true } {
  set_time_limit(120s)
  tab = open_tab("/")
  tab.set_frame_rate(10)
  tab.type("Line delay", "0")
  tab.click("Remove press")
  tab.type("Playhead", "84")
  tab.click("Play")
  tab.click("Dial 1")
  wait(1s)
  expect Speaker.speak.calls.map(call => call.args.words)
    == ["For maize, press 1. For beans, press 2.", "Always wear gloves and a mask to spray."]
}

// The voice mustn't be a quick one, so that it's busy until it's hushed.
fn expect_voice_to_match_caption(tab: BrowserTab) {
  is_spoken = tab.count(css(".caption b")) == 1
  expect Speaker.is_speaking() == is_spoken
  if is_spoken {
    words = Speaker.speak.calls.last()?.args.words else panic("it's speaking")
    expect tab.texts(css(".caption"))[0].ends_with(words) and not words.is_empty()
  }
}

test "the voice says what the phone shows, however the call changes as it plays"
    with test_tabs, Speaker = FakeSpeaker { is_quick: false } {
  set_time_limit(120s)
  delay = each(0, 1)
  tab = open_tab("/")
  tab.set_frame_rate(10)
  tab.type("Line delay slider", "{delay}")
  for _ in 0..2 { tab.press_in(css(".press:last-child"), "delete") }

  // Undoing these changes which question plays at 7.0 s, and then the words of the first clip.
  tab.click(css("#block-1 .summary"))
  tab.type("Words", "Welcome to the line.")
  tab.type("With no answer", "Maize pests")

  // These are the starts of clips, and a moment within one.
  for heard in [0, 16, 30, 50, 70, 84] {
    tab.type("Playhead", "{heard + delay}")
    tab.click("Play")
    for keys in ["ctrl+z", "ctrl+z", "ctrl+shift+z", "ctrl+shift+z"] {
      tab.press(keys)
      expect_voice_to_match_caption(tab)
    }
  }

  tab.press("ctrl+z")
  for heard in [0, 16, 30, 50, 70, 84, 116, 146] {
    tab.type("Playhead", "{heard + delay}")
    tab.click("Play")
    for keys in ["1", "ctrl+z"] {
      tab.press(keys)
      expect_voice_to_match_caption(tab)
    }
  }
}

test "a key that's still on the line doesn't start the phrase again"
    with test_tabs, Speaker = FakeSpeaker { is_quick: true } {
  tab = open_tab("/")
  tab.type("Playhead", "20")
  tab.click("Play")
  tab.click("Dial 1")
  expect tab.count(css(".played .cut")) == 2
  expect Speaker.speak.calls.map(call => call.args.words)
    == ["For pests, press 1. For planting, press 2."]
}

// Amina hears this from 8.8 s to 11.8 s. Its 19 words are given 17.2 s more before they're cut off.
const long_warning = "Always wear gloves and a mask to spray. "
  + "Keep children and animals away from the field for two days."

fn open_with_long_warning() -> BrowserTab {
  tab = open_tab("/")
  tab.set_frame_rate(10)
  tab.click(css(".played .clip.kind-warning"))
  tab.type("Words", long_warning)
  tab
}

fn last_words() -> Text? { Speaker.speak.calls.last()?.args.words }

// The voice has just been started. It takes 12 s, and then the test ends it.
fn expect_whole_warning_then_advice(tab: BrowserTab) {
  wait(12s)
  expect last_words() == long_warning and Speaker.is_speaking()
  expect tab.texts(css(".clock")) == ["11.7 s"]
  Speaker.hush()
  wait(1s)
  expect tab.has_text(css(".caption"), "armyworm")
}

test "a warning is said again in full after a pause while the clock waits for it"
    with test_tabs, Speaker = FakeSpeaker { is_quick: false } {
  set_time_limit(120s)
  tab = open_with_long_warning()
  tab.type("Playhead", "88")
  tab.click("Play")
  wait(10s)
  tab.click("Pause")
  expect tab.texts(css(".clock")) == ["11.7 s"] and not Speaker.is_speaking()
  tab.click("Play")
  expect_whole_warning_then_advice(tab)
}

// The ways to stop the voice and start it again.
type Break = pause | mute | seek

fn take_break(tab: BrowserTab, kind: Break) {
  match kind {
    :pause => for button in ["Pause", "Play"] { tab.click(button) }
    :mute => for _ in 0..2 { tab.click("Sound") }
    :seek => {
      tab.type("Playhead", "{now_of(tab) - 1}")
      tab.click("Play")
    }
  }
}

fn now_of(tab: BrowserTab) -> Int { tab.value("Playhead").to_int() else panic("it's a number") }

test "wherever in a warning the voice starts, and why, it's given all the words"
    with test_tabs, Speaker = FakeSpeaker { is_quick: false } {
  set_time_limit(3m)
  kind = Break.all[each(0..Break.all.size)]
  tab = open_with_long_warning()
  for moment in 89..118 {
    earlier = Speaker.speak.calls.size
    tab.type("Playhead", "{moment}")
    tab.click("Play")
    take_break(tab, kind)
    expect Speaker.speak.calls[earlier..].map(call => call.args.words)
      == [long_warning, long_warning]

    // The clock doesn't go back with the voice.
    expect now_of(tab) == if kind == :seek { moment - 1 } else { moment }
  }
}

test "the clock waits for the whole of a warning that's started again partway"
    with test_tabs, Speaker = FakeSpeaker { is_quick: false } {
  set_time_limit(120s)
  kind = Break.all[each(0..Break.all.size)]
  tab = open_with_long_warning()
  tab.type("Playhead", "108")
  tab.click("Play")
  take_break(tab, kind)
  expect_whole_warning_then_advice(tab)
}

test "a voice that's started again while the clock waits gets all of its time again"
    with test_tabs, Speaker = FakeSpeaker { is_quick: false } {
  set_time_limit(120s)
  is_reworded = each(false, true)
  tab = open_with_long_warning()
  if is_reworded { tab.type("Words", "Now. {long_warning}") }
  tab.type("Playhead", "117")
  tab.click("Play")
  wait(10s)
  if is_reworded { tab.type("Words", long_warning) } else { take_break(tab, :mute) }
  expect_whole_warning_then_advice(tab)
}

test "a phrase resumes at the playhead's word, whatever kind of space it has"
    with test_tabs, Speaker = FakeSpeaker { is_quick: true } {
  space = each(" ", "\u{a0}", "\u{3000}")
  tab = open_tab("/")
  tab.click(css("#block-2 .summary"))
  tab.type("Words", "For pests, press 1. For planting, press 2.".replace(" ", space))
  tab.type("Playhead", "40")
  tab.click("Play")
  expect last_words() == "planting, press 2."
}
