import test_tabs { BrowserTab, css, open_tab }
import ../helpers { open_on_phone, scrolled, swipe }
import ../rules/tenths { read_seconds }

with test_tabs

// Another tab stands for anything that changes a time without taking the field's focus.
test "a field shows its time however that's changed, and a refusal then goes back no further" {
  set_time_limit(120s)
  label = each("Length", "Line delay", "Pressed at")
  typed = each("1,5", "soon")
  (tab, other) = (open_tab("/"), open_tab("/"))
  for either in [tab, other] { either.click(css("#block-3 .summary")) }
  tab.type(label, typed)
  expect tab.value(label) == typed

  other.type("{label} slider", "18")
  expect tab.is_focused(label) and tab.value(label) == "1.8"
  expect tab.count(css("[aria-invalid=true]")) == 0

  tab.type(label, "-1")
  expect tab.count(css("[aria-invalid=true]")) == 1 and other.value(label) == "1.8"
}

test "an arrow key on a slider moves a long time by a tenth" {
  tab = open_tab("/")
  tab.click(css("#block-3 .summary"))
  for (label, typed, arrow, moved) in [
    ("Length", "45", "left", "44.9"), ("Length", "45", "right", "45.1"),
    ("Pressed at", "40", "left", "39.9"),
  ] {
    tab.type(label, typed)
    tab.press_in("{label} slider", arrow)
    expect tab.value(label) == moved
  }
}

fn expect_time(tab: BrowserTab, label: Str, tenths: Int) {
  expect tab.value(label) == decimal(tenths) and tab.value("{label} slider") == "{tenths}"
}

// Amina's line takes 0.4 s, which moves the limits of her presses.
test "every slider shows its time and steps it by a tenth, from one limit to the other" {
  set_time_limit(120s)
  (label, least, usual, most) =
    each(("Length", 1, 100, 3000), ("Line delay", 0, 20, 20), ("Pressed at", 4, 300, 18_004))
  tab = open_tab("/")
  tab.click(css("#block-3 .summary"))
  for start in [most - 1, least + 1, usual - 1, min(2 * usual, most), most / 2] {
    tab.type(label, decimal(start))
    expect_time(tab, label, start)
    if start < usual { expect tab.attribute("{label} slider", "max") == "{usual}" }

    var tenths = start
    for step in [1, 1, -1, -1, -1, -1] {
      tab.press_in("{label} slider", if step > 0 { "right" } else { "left" })
      tenths = (tenths + step).clamp(least, most)
      expect_time(tab, label, tenths)
    }
  }
}

test "a slider keeps its scale while it's held, and a short time then gets the fine one" {
  set_time_limit(120s)
  is_finger = each(false, true)
  tab = open_tab("/")
  tab.resize(1440, 900)
  tab.click(css("#block-3 .summary"))
  tab.type("Length", "45")
  slider = "Length slider"
  box = tab.bounding_box(slider)
  (middle, y) = (box.width / 2.0, box.height / 2.0)
  if is_finger {
    tab.finger_down(slider, middle, y)
  } else {
    tab.point_at(slider, middle, y)
    tab.pointer_down()
  }

  // Going to either end and back has to give the same time each time.
  var times = List<Text>()
  for x in [box.width + 20.0, middle, -20.0, middle, box.width + 20.0, -20.0] {
    if is_finger { tab.finger_move(slider, x, y) } else { tab.point_at(slider, x, y) }
    times.push(tab.value("Length"))
  }

  expect times[0] == times[4] and times[1] == times[3] and times[5] == "0.1"
  expect (read_seconds(times[0]) else 0) >= 450
  if is_finger { tab.finger_up() } else { tab.pointer_up() }
  expect tab.value("Length") == "0.1" and tab.attribute(slider, "max") == "100"
}

test "a delay that's refused on its second key costs neither Redo nor Undo" {
  is_undone = each(true, false)
  tab = open_tab("/")
  tab.type("Line delay", "0.8")
  if is_undone { tab.click("Undo") } else { tab.press("tab") }
  tab.type("Line delay", "15")
  tab.press("tab")
  expect tab.value("Line delay") == if is_undone { "0.4" } else { "0.8" }
  tab.click(if is_undone { "Redo" } else { "Undo" })
  expect tab.value("Line delay") == if is_undone { "0.8" } else { "0.4" }
}

// The work that's saved at each step back, and then at each step forward.
fn walk_history(tab: BrowserTab) -> List<Text?> {
  var saved: List<Text?> = [tab.stored(:local, "project")]
  for button in ["Undo", "Redo"] {
    while tab.is_enabled(button) {
      tab.click(button)
      saved.push(tab.stored(:local, "project"))
    }
  }

  saved
}

test "typing that ends in a refusal leaves every step of Undo and Redo as it was" {
  set_time_limit(120s)
  label = each("Length", "Line delay", "Pressed at")
  tab = open_tab("/")
  tab.click(css("#block-3 .summary"))
  for tenths in ["12", "14"] {
    tab.type("{label} slider", tenths)
    tab.press("tab")
  }

  tab.click("Undo")
  before = walk_history(tab)
  expect before.size == 4
  for keys in [["9", "9", "9", "9"], ["x"], ["backspace"], ["click", "x"], ["touch", "x"]] {
    tab.click("Undo")
    tab.type(label, "1")
    for key in keys {
      match key {
        "click" => tab.click(label)
        // A finger that scrolls the page leaves the focus where it is.
        "touch" => {
          tab.finger_down(css("h1"), 5, 5)
          tab.cancel_touch()
        }
        else => tab.press(key)
      }
    }

    expect tab.count(css("[aria-invalid=true]")) == 1
    expect tab.is_enabled("Undo") and tab.is_enabled("Redo")
    expect walk_history(tab) == before
  }
}

test "typing that's accepted is one step and clears Redo, and each pull of the slider is another" {
  tab = open_tab("/")
  tab.type("Line delay", "0.8")
  tab.click("Undo")
  tab.type("Line delay", "15")
  tab.type("Line delay", "1.5")
  expect tab.is_enabled("Undo") and tab.is_disabled("Redo")
  box = tab.bounding_box("Line delay slider")
  for x in [box.width - 1.0, 1.0] {
    tab.finger_down("Line delay slider", x, box.height / 2.0)
    tab.finger_up()
  }

  for delay in ["0.0", "2.0", "1.5"] {
    expect tab.value("Line delay") == delay
    tab.click("Undo")
  }

  expect tab.value("Line delay") == "0.4" and tab.is_disabled("Undo")
}

// Starts on the slider's middle.
fn swipe_slider(tab: BrowserTab, label: Str, right: F64, down: F64) {
  box = tab.bounding_box("{label} slider")
  swipe(tab, "{label} slider", box.width / 2.0, box.height / 2.0, right, down)
}

test "a swipe up from the call limit's slider scrolls, and leaves the limit off with its Redo" {
  set_time_limit(120s)
  tab = open_on_phone()
  tab.type("Call limit", "20")
  tab.click("Undo")
  tab.hover("Call limit slider")
  before = scrolled(tab)
  swipe_slider(tab, "Call limit", 0, -120)
  expect scrolled(tab) > before + 60.0
  expect tab.value("Call limit") == "" and tab.is_disabled("Undo")
  tab.click("Redo")
  expect tab.value("Call limit") == "20.0"
}

test "a finger that slides sideways or taps sets the delay, and one Undo puts it back" {
  set_time_limit(120s)
  (right, delay) = each((0.0, "1.0"), (8.0, "1.0"), (90.0, "2.0"), (-90.0, "0.0"))
  tab = open_on_phone()
  swipe_slider(tab, "Line delay", right, 0)
  expect tab.value("Line delay") == delay
  tab.tap("Undo")
  expect tab.value("Line delay") == "0.4" and tab.is_disabled("Undo")
}

test "a swipe from a slider doesn't end the typing, so a refusal still costs no Redo" {
  set_time_limit(120s)
  tab = open_on_phone()
  tab.type("Line delay", "0.8")
  tab.click("Undo")
  tab.type("Line delay", "1")
  swipe_slider(tab, "Line delay", 0, -120)
  tab.press("5")
  expect tab.value("Line delay slider") == "4"
    and tab.is_disabled("Undo")
    and tab.is_enabled("Redo")
}
