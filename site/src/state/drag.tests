import test_tabs { BrowserTab, css, open_tab }
import ../helpers {
  caller_tab, cue_and_wait, open_on_phone, pressed_at, route, scrolled, summary, swipe,
}
import ../rules/project_file
import ../sample

with test_tabs

// A second is 50 pixels.
fn pull(tab: BrowserTab, selector: Str, pixels: F64) {
  tab.resize(1440, 900)
  tab.point_at(css(selector), 4, 15)
  tab.pointer_down()
  tab.point_at(css(selector), 4.0 + pixels, 15)
}

test "a dragged press is replayed as it moves, and is one step to undo" {
  tab = open_tab("/")
  pull(tab, "#press-1", -50)
  expect tab.is_visible("1 at 6.0 s: Used") and tab.is_disabled("Undo")
  tab.point_at(css("#press-1"), -21, 15)
  tab.pointer_up()
  expect tab.is_visible("1 at 5.5 s: Used") and tab.count(css(".press")) == 2
  tab.click("Undo")
  expect tab.is_visible("1 at 7.0 s: Crossed questions") and tab.is_disabled("Undo")
}

test "Escape abandons a drag" {
  tab = open_tab("/")
  pull(tab, "#press-1", -50)
  expect tab.is_visible("1 at 6.0 s: Used")
  tab.press("escape")
  tab.pointer_up()
  expect tab.is_visible("1 at 7.0 s: Crossed questions") and tab.is_disabled("Undo")
}

test "a press that's deleted while it's held stays deleted" {
  tab = open_tab("/")
  pull(tab, "#press-1", -50)
  tab.press("delete")
  tab.point_at(css(".ground"), 100, 15)
  tab.pointer_up()
  expect tab.texts(css(".press")) == ["2"]
}

test "a window can be dragged out past the press that then ends it" {
  tab = open_tab("/")
  pull(tab, ".grip.kind-window", 50)
  expect route(tab)[0] == "Topic: Pests"
  tab.point_at(css(".ruler"), 449, 70)
  tab.pointer_up()
  expect tab.texts(css("#block-3 .length")) == ["4.0 s"]
}

// The greeting's edge is at 1.6 s.
test "a clip that's dragged back past its start lasts a tenth" {
  tab = open_tab("/")
  pull(tab, ".grip[style='left: 80px;']", -120)
  tab.pointer_up()
  expect tab.texts(css("#block-1 .length")) == ["0.1 s"] and pressed_at(tab) == ["5.5 s", "10.9 s"]
  expect summary(tab) == ["14.9 s", "Wrong advice", "1 flagged"]
}

test "a press that's dragged back past the first sound stops there, and is timed from the start" {
  tab = open_tab("/")
  pull(tab, "#press-1", -400)
  tab.pointer_up()
  expect pressed_at(tab) == ["0.4 s", "12.4 s"] and summary(tab) == ["20.8 s", "Right advice"]
  expect cue_and_wait(tab, 1) == ("The start of the call, at 0.4 s", "0.0")
}

// Amina's first press arrives at 7.4 s, and the window then runs until 8.0 s.
test "the strip's sentence follows a dragged window once it's dropped, and follows Undo" {
  tab = open_tab("/")
  pull(tab, ".grip.kind-window", 50)
  tab.pointer_up()
  expect tab.is_visible("Made 0.6 s later, this press would lose the right advice.")
  tab.click("Undo")
  expect tab.is_visible("Made 0.5 s sooner, this press would get the right advice.")
}

test "the strip's sentence agrees with the verdict while a window is being dragged" {
  tab = open_tab("/")
  pull(tab, ".grip.kind-window", 50)
  expect summary(tab)[1..] == ["Right advice"]
  expect tab.texts(css(".selected p"))
    == ["Made 0.6 s later, this press would lose the right advice."]
}

test "what the page shows during any drag is what it shows after the drop" {
  set_time_limit(120s)
  selector = each(".grip.kind-window", ".grip.kind-warning", "#press-1", "#press-2")
  pixels = each(-60.0, 50.0)
  tab = open_tab("/")
  pull(tab, selector, pixels)
  during = preview(tab)
  tab.pointer_up()
  expect tab.is_enabled("Undo") and preview(tab) == during
}

// The words beside the timeline, and where each stretch of the strip is drawn.
fn preview(tab: BrowserTab) -> (List<Text>, List<Text?>) {
  words = tab.texts(css("aside, [role=tab], .zone, .selected, .report"))
  places = List.filled_by(
    tab.count(css(".zone")),
    i => tab.attribute(css(".zone:nth-child({i + 1})"), "style"),
  )

  (words, places)
}

// Amina's second press has the longer strip, so grabbing her first makes the timeline need less
// room.
test "a press stays under the pointer when grabbing it shortens the strip" {
  tab = open_tab("/")
  tab.resize(1440, 900)
  tab.click(css("#press-2"))
  tab.scroll_by(css("#scroller"), 340, 0)
  key = tab.bounding_box(css("#press-1"))
  tab.point_at(css("#press-1"), 13, 15)
  tab.pointer_down()
  expect tab.value("Pressed at") == "7.0" and tab.bounding_box(css("#press-1")) == key
  tab.point_at(css("#press-1"), 38, 15)
  tab.pointer_up()
  expect tab.value("Pressed at") == "7.5"
}

test "clicking a clip opens its block in the menu" {
  tab = open_tab("/")
  tab.click(css(".played .clip.kind-warning"))
  expect tab.value("Question name") == "Crop with pests"
  expect tab.value("Words") == "Always wear gloves and a mask to spray."
}

// A key is 26 px wide.
test "a short drag by finger moves Grace's press, and adds none" {
  set_time_limit(120s)
  (pixels, first, second, call_time) =
    each((6.0, "5.9 s", "11.2 s", "16.4 s"), (12.0, "6.1 s", "11.4 s", "16.6 s"))
  tab = open_on_phone()
  tab.tap(css(caller_tab(tab, name: "Grace")))
  for x in [3.0, 13.0, 23.0] {
    swipe(tab, css("#press-1"), x, 16, pixels, 0)
    expect pressed_at(tab) == [first, second] and summary(tab) == [call_time, "Right advice"]
    tab.tap("Undo")
    expect pressed_at(tab) == ["5.7 s", "11.0 s"] and tab.is_disabled("Undo")
  }
}

test "a short drag of a clip's edge by finger sets its length, and leaves the page where it is" {
  tab = open_on_phone()
  swipe(tab, css(".grip[style='left: 48px;']"), 5, 28, 12, 0)
  expect tab.texts(css("#block-1 .length")) == ["2.0 s"] and summary(tab)[0] == "16.8 s"
  expect scrolled(tab) == 0.0
}

test "a tap adds a press on the track, selects a press, or opens a clip" {
  tab = open_on_phone()
  tab.tap(css(caller_tab(tab, name: "Grace")))
  tab.tap(css("#press-1"))
  expect tab.is_focused("2 at 5.7 s: Used") and tab.value("Pressed at") == "5.7"
  expect tab.is_disabled("Undo")

  swipe(tab, css(".ground"), 240, 20, 0, 0)
  expect tab.is_focused("1 at 8.0 s: Used")
  expect summary(tab) == ["13.2 s", "Right advice", "1 not made"]

  tab.tap(css(".played .clip", text: "Farm advice line."))
  expect tab.value("Words") == "Farm advice line."
}

test "a tap selects a press even if the finger rolls along the key" {
  tab = open_on_phone()
  tab.tap(css(caller_tab(tab, name: "Grace")))
  swipe(tab, css("#press-1"), 13, 12, 1, 8)
  expect tab.value("Pressed at") == "5.7" and tab.is_disabled("Undo")
}

// `across` is the part of the target's width at which the finger lands. The rest are in pixels.
data FingerDrag { across: F64, y: F64, right: Int, down: Int }

// They land in the middle, at the sides and in the corners. They go each way, from just enough to
// be a drag to well past what a browser would take for a tap.
const finger_drags = [
  FingerDrag { across: 0.5, y: 16.0, right: 14, down: 0 },
  FingerDrag { across: 0.15, y: 16.0, right: 6, down: 0 },
  FingerDrag { across: 0.85, y: 16.0, right: -6, down: 3 },
  FingerDrag { across: 0.05, y: 1.0, right: 9, down: -4 },
  FingerDrag { across: 0.9, y: 31.0, right: -12, down: 0 },
  FingerDrag { across: 0.5, y: 8.0, right: 24, down: 30 },
]

fn FingerDrag.tenths(self) -> Int {
  (F64(@right) / 3.0).round().to_int() else panic("it's small")
}

// Makes the drag and undoes it. Returns the work that it had left.
fn work_after(tab: BrowserTab, target: Str, drag: FingerDrag) -> Project {
  x = tab.bounding_box(target).width * drag.across
  swipe(tab, target, x, drag.y, F64(drag.right), F64(drag.down))
  expect scrolled(tab) == 0.0 and tab.count(css(".block .form")) == 0

  dragged = saved_work(tab)
  tab.click("Undo")
  expect tab.is_disabled("Undo") and saved_work(tab) == sample.advice_line()
  dragged
}

fn saved_work(tab: BrowserTab) -> Project {
  project_file.parse(tab.stored(:local, "project") else "") else panic("the work is saved")
}

test "any drag of a press by finger moves just that press, in one step" {
  set_time_limit(3m)
  line = sample.advice_line()
  place = each(0..line.callers.size)
  caller = line.callers[place]
  tab = open_on_phone()
  tab.tap(css(caller_tab(tab, name: caller.name)))
  for index, press in caller.presses {
    key = css("#press-{press.id}")
    before = replay(line.menu, caller).made(press.id) else panic("the sample's presses are made")
    for drag in finger_drags {
      // Joseph's keys overlap, and the selected one is in front.
      tab.focus(key)
      var dragged = work_after(tab, key, drag)
      expect replay(line.menu, dragged.callers[place]).made(press.id)?.heard
        == before.heard + drag.tenths()

      dragged.callers[place].presses[index] = press
      expect dragged == line
    }
  }
}

// Amina's press cuts the third clip once that's 0.5 s longer, and its edge then goes from the page.
test "any drag of a clip's edge by finger changes just that clip's length, in one step" {
  set_time_limit(3m)
  (question, block, end) = each((0, 0, 16), (0, 1, 50), (0, 2, 70), (1, 0, 84))
  tab = open_on_phone()
  for drag in finger_drags {
    var expected = sample.advice_line()
    expected.menu.questions[question].blocks[block].length += drag.tenths()
    expect work_after(tab, css(".grip[style='left: {end * 3}px;']"), drag) == expected
  }
}
