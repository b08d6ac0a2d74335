import test_tabs { BrowserTab, css, open_tab }
import ../helpers {
  blocks_of, call_times, caller_tab, choose_caller, open_file, open_menu, open_project, open_saved,
  route, summary,
}
import ../older_work { sample_before_switches }
import ../rules/block { Block }
import ../rules/caller { Caller, HeardTime }
import ../rules/menu { Choice, PhoneKey, Question }
import ../sample

with test_tabs

test "each caller's card has their call time, their result and their flags" {
  tab = open_tab("/")
  expect call_times(tab) == ["16.4 s", "13.0 s", "25.2 s", "16.2 s"]
  expect tab.texts(css("[role=tab] .tag"))
    == ["Wrong advice", "1 flagged", "Wrong advice", "1 flagged", "No advice", "Right advice"]
}

// Adds a question with one 2.0 s phrase, for callers who don't answer "Crop to plant".
fn add_for_no_answer(tab: BrowserTab, name: Str, afterward: Str) {
  tab.click("Add a question")
  tab.type("Question name", name)
  tab.click("Add a phrase")
  tab.click("Ignored")
  tab.type("Afterward", afterward)
  tab.click("Edit Crop to plant")
  tab.type("With no answer", name)
}

test "an apology isn't advice, on a card or along the strip" {
  tab = open_tab("/")
  add_for_no_answer(tab, "Sorry", "Crop to plant")
  expect summary(tab, of: "Wanjiru") == ["31.2 s", "No advice"]

  choose_caller(tab, "Grace")
  tab.click("1 at 11.0 s: Used")

  // A tenth is 5px, so these begin at 5.7 s, 13.3 s and 15.3 s.
  expect tab.texts(css(".zone[style='left: 285px; width: 380px;']")) == ["Right advice"]
  expect tab.texts(css(".zone[style='left: 665px; width: 100px;']")) == ["No advice"]
  expect tab.texts(css(".zone[style^='left: 765px;']")) == ["Right advice"]
}

test "a goodbye is advice only while its switch is on" {
  tab = open_tab("/")
  add_for_no_answer(tab, "Goodbye", "Hang up")
  expect summary(tab, of: "Wanjiru") == ["12.0 s", "No advice"]
  tab.click("Edit Goodbye")
  tab.click("This is advice")
  expect summary(tab, of: "Wanjiru") == ["12.0 s", "Wrong advice"]
  tab.click("Undo")
  expect summary(tab, of: "Wanjiru") == ["12.0 s", "No advice"]
}

test "the wrong crop's advice is still wrong when it offers a choice" {
  tab = open_tab("/")
  tab.click("Edit Maize pests")
  tab.click("Add a choice")
  tab.type("Key for choice 1", "9")
  tab.type("After 9", "Maize pests")
  expect summary(tab, of: "Amina") == ["16.4 s", "Wrong advice", "1 flagged"]
  expect summary(tab, of: "Joseph") == ["13.0 s", "Wrong advice", "1 flagged"]
}

test "the wrong crop's advice is still wrong when the right crop's follows" {
  tab = open_tab("/")
  tab.click("Edit Maize pests")
  tab.type("Afterward", "Crop with pests")
  tab.click("Dial 2")
  tab.click(css("#press-3"))
  tab.type("Pressed at", "20.0")
  expect route(tab)[2..] == ["Maize pests", "Crop with pests: Beans", "Bean pests"]
  expect summary(tab, of: "Amina") == ["28.4 s", "Wrong advice", "1 flagged"]

  tab.click(css("#press-2"))
  expect tab.is_visible("Made 5.5 s sooner, this press would get the right advice.")
}

test "advice that's switched off counts only as a goal, and stays off when kept or downloaded" {
  tab = open_tab("/")
  for name in ["Maize pests", "Planting maize"] {
    tab.click("Edit {name}")
    tab.click("This is advice")
  }

  expect_maize_is_off(tab)
  tab.reload()
  expect_maize_is_off(tab)

  tab.click("Download")
  expect_maize_is_off(open_file(tab.downloads()[0].body))
}

fn expect_maize_is_off(tab: BrowserTab) {
  expect marked_as_advice(tab) == ["Bean pests", "Planting beans"]
  expect summary(tab, of: "Amina") == ["16.4 s", "No advice", "1 flagged"]
  expect summary(tab, of: "Joseph") == ["13.0 s", "No advice", "1 flagged"]
  expect summary(tab, of: "Grace") == ["16.2 s", "Right advice"]
}

fn marked_as_advice(tab: BrowserTab) -> List<Text> {
  tab.texts(css(".heading:has(.advice) strong"))
}

test "the older sample keeps its verdicts, from the browser or from a file" {
  // The new name tells it from the sample that the page would fall back on.
  text = sample_before_switches.replace("Topic", "Subject")
  tab = if each(false, true) { open_file(text.bytes) } else { open_saved(text) }
  expect tab.value("Question name") == "Subject"
  expect marked_as_advice(tab) == ["Maize pests", "Bean pests", "Planting maize", "Planting beans"]
  expect tab.texts(css("[role=tab] .tag:first-child"))
    == ["Wrong advice", "Wrong advice", "No advice", "Right advice"]
}

const maize = 2
const beans = 3

// "Crop" remembers presses for 4.0 s, and key 1 answers both it and the advice that follows.
fn advice_menu(after_maize: Int? = none) -> List<Question> {
  [
    Question {
      id: 1,
      name: "Crop",
      blocks: blocks_of([(:phrase, :remembered, 40), (:window, :counted, 30)]),
      choices: [Choice { phone_key: :one, meaning: "Maize", next: maize }],
    },
    Question {
      id: maize,
      name: "Maize advice",
      blocks: blocks_of([(:phrase, :counted, 80)]),
      choices: [Choice { phone_key: :one, meaning: "Skip", next: after_maize }],
      is_advice: true,
    },
    Question {
      id: beans,
      name: "Bean advice",
      blocks: blocks_of([(:phrase, :ignored, 6)]),
      is_advice: true,
    },
  ]
}

const maize_was_cut = "“Maize advice” was cut too short to count."

test "advice that a double press skips doesn't count, until a second of it is played" {
  tab = open_menu(advice_menu(), [(:one, 30), (:one, 33)], goal: maize)
  expect summary(tab, of: "Farmer") == ["4.0 s", "No advice", "1 flagged"]
  expect tab.is_visible(maize_was_cut)
  tab.click(css("#press-2"))
  expect tab.is_visible("Made 1.7 s later, this press would get the right advice.")
  tab.type("Pressed at", "4.9")
  expect summary(tab, of: "Farmer")[1] == "No advice" and tab.is_visible(maize_was_cut)
  tab.type("Pressed at", "5.0")
  expect summary(tab, of: "Farmer")[1] == "Right advice" and not tab.is_visible(maize_was_cut)
}

test "a safety warning doesn't make skipped advice count" {
  var questions = advice_menu()
  questions[1].blocks.push(Block { id: 2, kind: :warning, rule: :ignored, length: 30 })
  tab = open_menu(questions, [(:one, 30), (:one, 33)], goal: maize)
  expect summary(tab, of: "Farmer") == ["7.0 s", "No advice", "1 flagged"]
  expect tab.is_visible("in full") and tab.is_visible(maize_was_cut)
}

test "advice that's skipped is passed over, and later advice decides even if it's brief" {
  tab = open_menu(advice_menu(after_maize: beans), [(:one, 30), (:one, 33)], goal: beans)
  expect summary(tab, of: "Farmer") == ["4.6 s", "Right advice", "1 flagged"]
  expect tab.is_visible(maize_was_cut)
  tab.click(css("#press-2"))
  tab.type("Pressed at", "5.0")
  expect summary(tab, of: "Farmer") == ["5.6 s", "Wrong advice"]
    and not tab.is_visible(maize_was_cut)
}

test "each playing is judged alone, and only one before the verdict is said to be too short" {
  // Maize advice starts at 4.0 s, and again at each press after that.
  keys = [30, 46, 52, 70, 71].map(heard => (PhoneKey.one, HeardTime(heard)))
  tab = open_menu(advice_menu(after_maize: maize), keys, goal: maize)
  expect summary(tab, of: "Farmer")[1] == "Right advice"
  expect tab.texts(css(".passed-over")) == [maize_was_cut, maize_was_cut]
  tab.type("Wants", "Nothing in particular")
  expect tab.count(css(".passed-over")) == 0
}

test "twenty callers' tabs take 150 px, and scroll to the one that's chosen" {
  set_time_limit(120s)
  width = each(1440, 360)
  var line = sample.advice_line()
  line.callers = List.filled_by(20, i => Caller { ..line.callers[i % 4], id: i + 1 })
  tab = open_project(line)
  tab.resize(width, 900)
  tab.click("Callers")
  tab.click("Add a caller")
  frame = tab.bounding_box(css(".caller-tabs"))
  chosen = tab.bounding_box(css(caller_tab(tab)))
  expect frame.height == 150.0
  expect frame.y <= chosen.y and chosen.y + chosen.height <= frame.y + frame.height
}
