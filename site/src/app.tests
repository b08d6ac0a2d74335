import test_tabs { css, open_tab }
import ./helpers { pressed_at, summary }

with test_tabs

test "doing what the help suggests gets every caller the right advice" {
  tab = open_tab("/")
  tab.resize(1440, 900)
  tab.click("How it works")
  expect tab.is_visible("Try mending the sample")
  expect tab.is_visible("Cues") and tab.is_visible("The call limit")
  tab.click("Close")
  tab.click(css(".played .clip.kind-window"))
  tab.type("Length", "3")
  tab.click(css(".played .clip", text: "Which crop is it?"))
  tab.click("Ignored")
  tab.click(css(".played .clip", text: "Farm advice line."))
  tab.click("Remembered")
  expect tab.count(css("[role=tab] .verdict-right")) == 4
}

test "each mend gets its own caller the right advice" {
  (place, clip, change) = each(
    (1, "Listening window", "Length"),
    (2, "Which crop is it?", "Ignored"),
    (3, "Farm advice line.", "Remembered"),
  )
  tab = open_tab("/")
  tab.click(css(".played .clip", text: clip))
  if change == "Length" { tab.type(change, "3") } else { tab.click(change) }

  // Wanjiru still dials ahead, so her second press is flagged.
  expect tab.texts(css("[role=tab]:nth-child({place}) .tag")).join(", ")
    == if place == 3 { "Right advice, 1 flagged" } else { "Right advice" }
}

test "a longer greeting spoils only the caller who dials from memory" {
  tab = open_tab("/")
  tab.click(css("#block-1 .summary"))
  tab.type("Length", "6.0")
  for (place, time, verdict) in [
    (1, "20.8 s", "Wrong advice"), (2, "17.4 s", "Wrong advice"), (4, "20.6 s", "Right advice"),
  ] {
    tab.click(css("[role=tab]:nth-child({place})"))
    expect summary(tab)[..2] == [time, verdict]
  }

  tab.click(css("[role=tab]:nth-child(3)"))
  expect pressed_at(tab) == ["0.7 s", "2.3 s"]
}

test "at 1440 by 900, each sample caller's call time breakdown is in sight" {
  tab = open_tab("/")
  tab.resize(1440, 900)
  for place in 1..=4 {
    tab.click(css("[role=tab]:nth-child({place})"))
    for target in [css(".parts"), "Call it yourself"] {
      box = tab.bounding_box(target)
      expect box.y + box.height <= 900.0
    }
  }
}

test "the page fits a phone" {
  set_time_limit(120s)
  tab = open_tab("/")
  tab.resize(360, 740)
  tab.click(css("#block-2 .summary"))
  tab.type("Caller’s name", "W".repeat(80))
  tab.type("Question name", "W".repeat(80))
  tab.click("This is advice")
  expect not tab.overflows_horizontally(css("html"))
}

test "random use never breaks the page, or what it saves" {
  set_time_limit(5m)
  tab = open_tab("/")
  tab.run_random_steps(150)
  tab.reload()
  expect tab.count(css(".alert")) == 0
}
