import test_tabs { css, open_tab }

with test_tabs

// Another tab stands for anything that changes a time without taking the field's focus.
test "a field shows its time however that's changed, and a refusal then goes back no further" {
  set_time_limit(120s)
  label = each("Length", "Line delay", "Pressed at")
  typed = each("1,5", "soon")
  (tab, other) = (open_tab("/"), open_tab("/"))
  for either in [tab, other] { either.click(css("#block-3 .summary")) }
  tab.type(label, typed)
  expect tab.value(label) == typed

  other.type("{label} slider", "18")
  expect tab.is_focused(label) and tab.value(label) == "1.8"
  expect tab.count(css("[aria-invalid=true]")) == 0

  tab.type(label, "-1")
  expect tab.count(css("[aria-invalid=true]")) == 1 and other.value(label) == "1.8"
}

test "an arrow key on a slider moves a long time by a tenth" {
  tab = open_tab("/")
  tab.click(css("#block-3 .summary"))
  for (label, typed, arrow, moved) in [
    ("Length", "45", "left", "44.9"), ("Length", "45", "right", "45.1"),
    ("Pressed at", "40", "left", "39.9"),
  ] {
    tab.type(label, typed)
    tab.press_in("{label} slider", arrow)
    expect tab.value(label) == moved
  }
}
