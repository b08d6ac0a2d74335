import test_tabs { BrowserTab, css, open_tab }
import ../helpers { choose_caller, crop, cued, open_on_phone, open_project, weed_line, window }

with test_tabs

test "the timeline shows the chosen caller's questions, and the rule under each clip" {
  tab = open_tab("/")
  expect tab.texts(css(".turn")) == ["Topic", "Crop with pests → Maize", "Maize pests"]
  expect tab.texts(css(".rule")) == ["Ignored", "Counts", "Remembered", "Ignored"]
  choose_caller(tab, "Grace")
  expect tab.texts(css(".turn")) == ["Topic → Planting", "Crop to plant → Maize", "Planting maize"]
  expect tab.texts(css(".played .cut")) == ["Listening window", "Listening window"]
  choose_caller(tab, "Joseph")
  expect tab.texts(css(".played .cut")) == ["For pests, press 1. For…"]
}

// A second is 50 pixels. The warning plays from 8.4 s for 3 s, and Amina's line takes 0.4 s.
test "the caller hears a clip one delay after it's played" {
  tab = open_tab("/")
  expect tab.attribute(css(".played .clip.kind-warning"), "style") == "left: 420px; width: 150px;"
  expect tab.attribute(css(".heard .kind-warning"), "style") == "left: 440px; width: 150px;"
}

test "a wire runs from where a press is made, by where it arrives, to where it's used" {
  tab = open_tab("/")
  expect tab.attribute(css(".wire.mark-crossed polyline"), "points") == "350,94 350,52 370,-2"
  expect tab.attribute(css(".wire.mark-crossed circle"), "cx") == "420"
}

test "zooming rescales the drawing and its ruler together" {
  tab = open_tab("/")
  for _ in 0..3 { tab.click("Zoom out") }
  expect tab.is_disabled("Zoom out")
  expect tab.texts(css(".ruler span")) == ["0", "5", "10", "15", "20"]
  expect tab.attribute(css(".ruler span:last-child"), "style") == "left: 200px;"
  expect tab.attribute(css("#press-1"), "style") == "left: 70px;"
  expect tab.attribute(css(".rule.rule-counted"), "style") == "left: 16px; width: 54px;"
  expect tab.attribute(css(".turn:nth-child(2)"), "style") == "left: 70px; width: 44px;"
  expect tab.attribute(css("polygon.odd"), "points") == "70,0 114,0 118,52 74,52"
}

fn expect_press_in_sight(tab: BrowserTab) {
  (frame, key) = (tab.bounding_box(css("#scroller")), tab.bounding_box(css("#press-1")))
  expect frame.x <= key.x and key.x + key.width <= frame.x + frame.width
  expect 0.0 <= key.y and key.y + key.height <= 740.0
}

test "on a phone, the timeline opens with the selected press in sight, however late that is" {
  set_time_limit(120s)
  tab = open_on_phone(width: each(360, 500), height: 740)
  expect_press_in_sight(tab)
  tab.type("Pressed at", "60")
  tab.reload()
  tab.scroll_by(css("header"), 0, -2000)
  expect_press_in_sight(tab)
}

test "the selected press stays in sight as the window is narrowed" {
  tab = open_tab("/")
  tab.resize(360, 740)
  expect_press_in_sight(tab)
}

// Crop lasts 304 s, or 15,200 px. It's answered 100 s into the window of its second playing.
test "a long call is drawn wherever it's scrolled to, and not far from there" {
  var line = weed_line([cued(1, :star, crop, window, 10), cued(2, :one, crop, window, 4000)])
  line.menu.questions[0].blocks[1].length = 3000
  tab = open_project(line)
  tab.resize(1440, 900)
  expect tab.texts(css(".turn")) == ["Crop"] and tab.count(css(".wire")) == 1
  tab.scroll_by(css("#scroller"), 20_000, 0)
  expect tab.texts(css(".turn")) == ["Crop → Maize", "Problem"]
  for lane in [".played .clip", ".heard .clip"] {
    expect tab.texts(css(lane)).last() == "Listening window"
    expect tab.count(css("{lane}[style*='left: 20200px']")) == 1
  }

  ticks = tab.texts(css(".ruler span"))
  expect ticks.has("400") and not ticks.has("0")
  expect tab.attribute(css(".wire circle"), "cx") == "20200" and tab.count(css("polygon")) == 2
  expect tab.texts(css(".rule")) == ["Counts"] and tab.count(css(".press")) == 2
}

// Amina's strip needs 23.1 s of timeline, and a window this wide has room for about 26 s.
test "the limit is marked wherever the timeline reaches, and never lengthens it" {
  set_time_limit(120s)
  tab = open_tab("/")
  tab.resize(1920, 900)
  expect tab.count(css(".limit")) == 0
  for (limit, left) in [("1.0", 50), ("12.7", 635), ("24.0", 1200)] {
    tab.type("Call limit", limit)
    expect tab.attribute(css(".limit"), "style") == "left: {left}px;"
    (lanes, label) = (tab.bounding_box(css("#lanes")), tab.bounding_box(css(".limit span")))
    expect lanes.x <= label.x and label.x + label.width <= lanes.x + lanes.width
  }

  tab.type("Call limit", "30.0")
  expect not tab.overflows_horizontally(css("#scroller"))
  tab.type("Call limit", "1800.0")
  expect tab.count(css(".limit")) == 0
}

test "the playhead turns no further than the call's end, though the strip goes on" {
  tab = open_tab("/")
  tab.resize(390, 844)
  tab.type("Playhead", "168")
  (frame, playhead) = (tab.bounding_box(css("#scroller")), tab.bounding_box(css(".playhead")))
  expect frame.x + frame.width / 2.0 < playhead.x < frame.x + frame.width
}
