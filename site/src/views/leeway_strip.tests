import test_tabs { BrowserTab, css, open_tab }
import ../helpers {
  blocks_of, choose_caller, open_menu, open_project, summary, timely_presses, weed_line,
}
import ../rules/menu { Choice, Question }
import ../rules/tenths { decimal }

with test_tabs

test "the strip shows where the selected press would work, by the system's clock" {
  tab = open_tab("/")
  expect tab.is_visible("Made 0.5 s sooner, this press would get the right advice.")
  expect tab.texts(css(".zone")) == ["Right advice", "Wrong advice", "Right advice"]

  // If her second press doesn't wait for its cue, the first can also be too soon.
  tab.click(css("#press-2"))
  tab.type("Cue", "The start of the call, at 0.4 s")
  tab.click(css("#press-1"))
  expect tab.is_visible("Made 0.5 s sooner, this press would get the right advice.")
  expect tab.attribute(css(".zone:nth-child(3)"), "style") == "left: 245px; width: 85px;"
  expect tab.texts(css(".zone"))[..4]
    == ["Right advice", "No advice", "Right advice", "Wrong advice"]
  tab.type("Pressed at", "6.5")
  expect tab.is_visible("Made 0.1 s later, this press would lose the right advice.")
}

// Where a stretch starts and ends as it's drawn, in tenths by the system's clock. A tenth is 5px.
fn drawn_span(tab: BrowserTab, place: Int) -> (Int, Int) {
  style = tab.attribute(css(".zone:nth-child({place + 1})"), "style") else panic("it has a style")
  (left, width) = (pixels(style, "left"), pixels(style, "width"))
  expect left % 5 == 0 and width % 5 == 0
  (left / 5, (left + width) / 5)
}

fn pixels(style: Str, property: Str) -> Int {
  rest = style.cut_text("{property}: ").1 else panic("the style has no such property")
  rest.cut_text("px").0.to_int() else panic("it's in whole pixels")
}

test "the stretches meet, and a press that's put at either end of one gets its verdict" {
  set_time_limit(120s)
  tab = open_tab("/")
  choose_caller(tab, "Joseph")
  tab.click(css("#press-2"))
  tab.type("Line delay", "0.7")
  labels = tab.texts(css(".zone"))
  spans = List.filled_by(labels.size, place => drawn_span(tab, place))

  // Joseph makes this press 3.4 s after the first sound reaches him.
  expect spans.first()?.0 == 7 and spans.last()?.1 == 7 + 34 + 150 + 1
  expect labels.has("Right advice") and labels.has("Wrong advice")
  for place, (start, end) in spans {
    expect place == 0 or start == spans[place - 1].1
    for made_at in [start, end - 1] {
      tab.type("Pressed at", decimal(made_at))
      expect summary(tab, of: "Joseph")[1] == labels[place]
    }
  }
}

test "there's no strip for a caller who wants nothing" {
  tab = open_tab("/")
  tab.type("Wants", "Nothing in particular")
  expect tab.count(css(".zone")) == 0
}

fn drawn_spans(tab: BrowserTab) -> List<(Int, Int)> {
  List.filled_by(tab.count(css(".zone")), place => drawn_span(tab, place))
}

// The strip hides whatever sticks out of it, and so does the scroller.
fn expect_ends_to_scroll_into_view(tab: BrowserTab) {
  for (end, way) in [(".zone:first-child", -1.0), (".zone:last-child", 1.0)] {
    tab.scroll_by(css("#scroller"), way * 1_000_000.0, 0)
    zone = tab.bounding_box(css(end))
    strip = tab.bounding_box(css(".strip"))
    frame = tab.bounding_box(css("#scroller"))
    expect strip.x <= zone.x and zone.x + zone.width <= strip.x + strip.width
    expect if way < 0.0 { frame.x <= zone.x } else { zone.x + zone.width <= frame.x + frame.width }
  }
}

fn select_graces_second_press_under_a_limit(tab: BrowserTab) {
  tab.type("Call limit", "20.0")
  choose_caller(tab, "Grace")
  tab.click(css("#press-2"))
}

test "the strip goes on past the call's end, to where Grace would be too late" {
  tab = open_tab("/")
  tab.resize(1440, 900)
  select_graces_second_press_under_a_limit(tab)
  expect tab.texts(css(".zone")) == ["No advice", "Wrong advice", "Right advice", "No advice"]
  expect drawn_spans(tab) == [(2, 49), (49, 57), (57, 184), (184, 261)]
  expect tab.is_visible("Made 5.4 s sooner, this press would lose the right advice.")
  expect tab.texts(css(".total span")) == ["16.2 s"]
  expect_ends_to_scroll_into_view(tab)
}

test "the strip of an early press in a short call can be seen to its end" {
  ask = Question {
    id: 1,
    name: "Ask",
    blocks: blocks_of([(:phrase, :counted, 40), (:window, :counted, 100)]),
    choices: [Choice { phone_key: :one, meaning: "Advice", next: 2 }],
  }

  advice = Question { id: 2, name: "Advice", blocks: blocks_of([(:phrase, :ignored, 50)]) }
  tab = open_menu([ask, advice], [(:one, 20)], goal: 2)
  tab.resize(1100, 900)
  expect tab.texts(css(".zone")) == ["Right advice", "No advice"]
  expect drawn_spans(tab) == [(0, 140), (140, 171)]
  expect_ends_to_scroll_into_view(tab)
}

fn expect_whole_strip_at_every_zoom(tab: BrowserTab) {
  while tab.is_enabled("Zoom out") { tab.click("Zoom out") }
  loop {
    expect_ends_to_scroll_into_view(tab)
    if tab.is_disabled("Zoom in") { return }
    tab.click("Zoom in")
  }
}

test "Grace's strip can be seen to both ends, at every zoom and width" {
  set_time_limit(3m)
  tab = open_tab("/")
  tab.resize(each(320, 390, 1100, 1440), 900)
  select_graces_second_press_under_a_limit(tab)
  expect_whole_strip_at_every_zoom(tab)
}

// The strip ends within the call, or past it on a slow line. The last two presses come after the
// call is over, and the strip of the very last stops at 30 minutes.
test "any strip can be seen to both ends, wherever its press falls in the call" {
  set_time_limit(3m)
  (moment, delay, advice_length) = each((0, 0, 3000), (60, 20, 1), (600, 7, 50), (17_950, 20, 50))
  var line = weed_line(timely_presses())
  line.callers[0].presses[0] = line.callers[0].presses[0].timed_from_start(moment)
  line.callers[0].delay = delay
  line.menu.questions[2].blocks[0].length = advice_length
  tab = open_project(line)
  expect drawn_spans(tab).last()?.1 == min(moment + 150, 18_000) + 1 + delay
  tab.resize(390, 900)
  expect_whole_strip_at_every_zoom(tab)
}
