import test_tabs { BrowserTab, css, open_tab }
import ./helpers { choose_caller, open_on_phone, pressed_at, results, route, scrolled, summary }

with test_tabs

test "the example in README.md runs as shown" {
  tab = open_tab("/")
  expect summary(tab) == ["16.4 s", "Wrong advice", "1 flagged"]
  expect pressed_at(tab) == ["7.0 s", "12.4 s"]
  expect results(tab)[0].ends_with(
    "It was made during “Topic”, but remembered for 1.0 s and taken as Maize in “Crop with pests”."
  )

  tab.click(css(".played .clip", text: "Listening window"))
  tab.type("Length", "3.0")
  expect pressed_at(tab) == ["7.0 s", "12.8 s"]
  expect route(tab) == ["Topic: Pests", "Crop with pests: Beans", "Bean pests"]
  expect summary(tab) == ["21.2 s", "Right advice"]
}

test "doing what the help suggests gets every caller the right advice" {
  tab = open_tab("/")
  tab.resize(1440, 900)
  tab.click("How it works")
  expect tab.is_visible("Try mending the sample")
  expect tab.is_visible("Cues") and tab.is_visible("The call limit")
  tab.click("Close")
  tab.click(css(".played .clip.kind-window"))
  tab.type("Length", "3")
  tab.click(css(".played .clip", text: "Which crop is it?"))
  tab.click("Ignored")
  tab.click(css(".played .clip", text: "Farm advice line."))
  tab.click("Remembered")
  expect tab.count(css("[role=tab] .verdict-right")) == 4
}

test "each mend gets its own caller the right advice" {
  (name, clip, change) = each(
    ("Amina", "Listening window", "Length"),
    ("Joseph", "Which crop is it?", "Ignored"),
    ("Wanjiru", "Farm advice line.", "Remembered"),
  )
  tab = open_tab("/")
  tab.click(css(".played .clip", text: clip))
  if change == "Length" { tab.type(change, "3") } else { tab.click(change) }

  // Wanjiru still dials ahead, so her second press is flagged.
  expect summary(tab, of: name)[1..].join(", ")
    == if name == "Wanjiru" { "Right advice, 1 flagged" } else { "Right advice" }
}

test "a longer greeting spoils only the caller who dials from memory" {
  tab = open_tab("/")
  tab.click(css("#block-1 .summary"))
  tab.type("Length", "6.0")
  for (name, time, verdict) in [
    ("Amina", "20.8 s", "Wrong advice"), ("Joseph", "17.4 s", "Wrong advice"),
    ("Grace", "20.6 s", "Right advice"),
  ] {
    choose_caller(tab, name)
    expect summary(tab)[..2] == [time, verdict]
  }

  choose_caller(tab, "Wanjiru")
  expect pressed_at(tab) == ["0.7 s", "2.3 s"]
}

test "at 1440 by 900, each sample caller's call time breakdown is in sight" {
  tab = open_tab("/")
  tab.resize(1440, 900)
  for name in ["Amina", "Joseph", "Wanjiru", "Grace"] {
    choose_caller(tab, name)
    for target in [css(".parts"), "Call it yourself"] {
      box = tab.bounding_box(target)
      expect box.y + box.height <= 900.0
    }
  }
}

test "the page fits a phone" {
  set_time_limit(120s)
  tab = open_tab("/")
  tab.resize(360, 740)
  tab.click(css("#block-2 .summary"))
  tab.type("Caller’s name", "W".repeat(80))
  tab.type("Question name", "W".repeat(80))
  tab.click("This is advice")
  expect not tab.overflows_horizontally(css("html"))
}

const sliders = [
  "Call limit slider", "Line delay slider", "Pressed at slider", "Wait slider", "Length slider",
  "Playhead",
]

// Each is the points that a finger goes through, in pixels from where it lands. They go straight
// up, at a slant, exactly on the diagonal, and up or down after a wobble along the slider.
const swipes: List<List<(F64, F64)>> = [
  [(0.0, -120.0)],
  [(30.0, -80.0)],
  [(-64.0, -64.0)],
  [(10.0, 0.0), (10.0, -120.0)],
  [(-10.0, 0.0), (-10.0, 60.0)],
]

// What's saved, whether there's an Undo and a Redo, and where each slider's thumb is.
fn work_and_thumbs(tab: BrowserTab) -> (Text?, Bool, Bool, List<Text>) {
  thumbs = sliders.map(slider => tab.value(slider))
  (tab.stored(:local, "project"), tab.is_enabled("Undo"), tab.is_enabled("Redo"), thumbs)
}

test "a swipe that scrolls the page changes nothing else, whichever slider it starts on" {
  set_time_limit(3m)
  slider = sliders[each(0..sliders.size)]
  tab = open_on_phone()
  tab.click(css("#block-1 .summary"))
  expect tab.count(css("[type=range]")) == sliders.size
  tab.type("Line delay", "0.8")
  tab.click("Undo")
  before = work_and_thumbs(tab)
  for points in swipes {
    // In a list that can be reordered, Chromium gives the diagonal to the slider, and won't scroll.
    if slider == "Length slider" and points == [(-64.0, -64.0)] { continue }

    tab.scroll_by(css("html"), 0, tab.bounding_box(slider).y - 400.0)
    (box, start) = (tab.bounding_box(slider), scrolled(tab))

    // Off a whole pixel, rounding can make the browser take the diagonal for a slide.
    (x, y) = ((box.x + box.width * 0.6).round() - box.x, (box.y + 12.0).round() - box.y)
    tab.finger_down(slider, x, y)
    for (right, down) in points { tab.finger_move(slider, x + right, y + down) }
    tab.finger_up()

    // At the top, the page can only go one way.
    expect scrolled(tab) != start or start == 0.0 and points.last()?.1 == 60.0
    expect work_and_thumbs(tab) == before
  }

  // The slider still works afterward, and goes on from where it was.
  thumb = tab.value(slider).to_int() else panic("a slider has a number")
  tab.press_in(slider, "right")
  expect tab.value(slider) == "{thumb + 1}"
}

test "random use never breaks the page, or what it saves" {
  set_time_limit(5m)
  tab = open_tab("/")
  tab.run_random_steps(150)
  tab.reload()
  expect tab.count(css(".alert")) == 0
}
