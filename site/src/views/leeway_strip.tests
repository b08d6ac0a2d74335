import test_tabs { BrowserTab, css, open_tab }
import ../rules/tenths { decimal }

with test_tabs

test "the strip shows where the selected press would work, by the system's clock" {
  tab = open_tab("/")
  expect tab.is_visible("Made 0.5 s sooner, this press would get the right advice.")
  expect tab.texts(css(".zone")) == ["Right advice", "Wrong advice", "Right advice"]

  // If her second press doesn't wait for its cue, the first can also be too soon.
  tab.click(css("#press-2"))
  tab.type("Cue", "The start of the call, at 0.4 s")
  tab.click(css("#press-1"))
  expect tab.is_visible("Made 0.5 s sooner, this press would get the right advice.")
  expect tab.attribute(css(".zone:nth-child(3)"), "style") == "left: 245px; width: 85px;"
  expect tab.texts(css(".zone"))[..4]
    == ["Right advice", "No advice", "Right advice", "Wrong advice"]
  tab.type("Pressed at", "6.5")
  expect tab.is_visible("Made 0.1 s later, this press would lose the right advice.")
}

// Where a stretch starts and ends as it's drawn, in tenths by the system's clock. A tenth is 5px.
fn drawn_span(tab: BrowserTab, place: Int) -> (Int, Int) {
  style = tab.attribute(css(".zone:nth-child({place + 1})"), "style") else panic("it has a style")
  (left, width) = (pixels(style, "left"), pixels(style, "width"))
  expect left % 5 == 0 and width % 5 == 0
  (left / 5, (left + width) / 5)
}

fn pixels(style: Str, property: Str) -> Int {
  rest = style.cut_text("{property}: ").1 else panic("the style has no such property")
  rest.cut_text("px").0.to_int() else panic("it's in whole pixels")
}

test "the stretches meet, and a press that's put at either end of one gets its verdict" {
  set_time_limit(120s)
  tab = open_tab("/")
  tab.click(css("[role=tab]:nth-child(2)"))
  tab.click(css("#press-2"))
  tab.type("Line delay", "0.7")
  labels = tab.texts(css(".zone"))
  spans = List.filled_by(labels.size, place => drawn_span(tab, place))

  // Joseph makes this press 3.4 s after the first sound reaches him.
  expect spans.first()?.0 == 7 and spans.last()?.1 == 7 + 34 + 150 + 1
  expect labels.has("Right advice") and labels.has("Wrong advice")
  for place, (start, end) in spans {
    expect place == 0 or start == spans[place - 1].1
    for made_at in [start, end - 1] {
      tab.type("Pressed at", decimal(made_at))
      expect tab.texts(css("[role=tab]:nth-child(2) .tag"))[0] == labels[place]
    }
  }
}

test "there's no strip for a caller who wants nothing" {
  tab = open_tab("/")
  tab.type("Wants", "Nothing in particular")
  expect tab.count(css(".zone")) == 0
}
