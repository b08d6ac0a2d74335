// What the tests share: small menus, ways to open the page, and ways to read it.
import json
import test_tabs { BrowserTab, css, open_blank_tab, open_tab }
import ./rules/block { Block, Kind, Length, PressRule }
import ./rules/caller { Caller, HeardTime, Press, Wait }
import ./rules/cue { ClipCue }
import ./rules/menu { Choice, Menu, PhoneKey, Question }
import ./rules/project { Project }

pub fn blocks_of(parts: [(Kind, PressRule, Length)]) -> List<Block> {
  List.filled_by(parts.size, i => Block {
    id: i + 1,
    kind: parts[i].0,
    rule: parts[i].1,
    length: parts[i].2,
  })
}

// The menu has one caller, on a line with no delay.
pub fn open_menu(
  questions: List<Question>,
  keys: [(PhoneKey, HeardTime)],
  goal: Int? = none,
) -> BrowserTab {
  presses =
    List.filled_by(keys.size, i => Press { id: i + 1, phone_key: keys[i].0, wait: keys[i].1 })
  caller = Caller { id: 1, name: "Farmer", presses, goal }
  open_project(Project { menu: Menu { questions }, callers: [caller] })
}

pub fn open_project(project: Project) -> BrowserTab { open_saved(json.encode(project)) }

// Opens the page in a browser that has kept `text` as her work.
pub fn open_saved(text: Str) -> BrowserTab {
  tab = open_tab("/")
  tab.store(:local, "project", text)
  tab.reload()
  tab
}

// Opens a file in a browser that has none of the test's work. A second file needs its own
// `browser`.
pub fn open_file(contents: [u8], browser: Str = "other") -> BrowserTab {
  tab = open_tab("/", browser: browser)
  choose_file(tab, "line.json", contents)
  tab
}

// Gives a file to the "Open" button.
pub fn choose_file(tab: BrowserTab, name: Str, contents: [u8]) {
  tab.add_file(name, "application/json", contents)
  tab.type(css("input[type=file]"), name)
}

// The sample, on a touch screen. Up to a width of 480 px, a second is 30 px.
pub fn open_on_phone(width: Int = 390, height: Int = 844) -> BrowserTab {
  tab = open_blank_tab()
  tab.add_touch_screen()
  tab.resize(width, height)
  tab.visit("/")
  tab
}

// Puts a finger on a point of the target, slides it by `right` and `down`, and lifts it.
pub fn swipe(tab: BrowserTab, target: Str, x: F64, y: F64, right: F64, down: F64) {
  tab.finger_down(target, x, y)
  tab.finger_move(target, x + right, y + down)
  tab.finger_up()
}

// How far down the page is scrolled, in pixels.
pub fn scrolled(tab: BrowserTab) -> F64 { -tab.bounding_box(css(".app")).y }

// Every character that Unicode calls white space, and the no-break space that has no width.
pub const spaces = " \t\n\u{b}\u{c}\r\u{85}\u{a0}\u{1680}\u{2000}\u{2001}\u{2002}\u{2003}\u{2004}"
  + "\u{2005}\u{2006}\u{2007}\u{2008}\u{2009}\u{200a}\u{2028}\u{2029}\u{202f}\u{205f}\u{3000}\u{feff}"

pub const crop = 1
pub const problem = 2
const weed_advice = 3
pub const phrase = 1
pub const window = 2

// "Crop" and "Problem" each have a 4.0 s phrase and a 3.0 s window. Keys 1 and 2 get the advice.
pub fn weed_line(presses: List<Press>) -> Project {
  blocks = blocks_of([(:phrase, :counted, 40), (:window, :counted, 30)])
  questions: List<Question> = [
    Question {
      id: crop,
      name: "Crop",
      blocks,
      choices: [Choice { phone_key: :one, meaning: "Maize", next: problem }],
      otherwise: crop,
    },
    Question {
      id: problem,
      name: "Problem",
      blocks,
      choices: [Choice { phone_key: :two, meaning: "Weeds", next: weed_advice }],
    },
    Question {
      id: weed_advice,
      name: "Weed advice",
      blocks: blocks_of([(:phrase, :ignored, 50)]),
      is_advice: true,
    },
  ]

  Project {
    menu: Menu { questions },
    callers: [Caller { id: 1, name: "Farmer", presses, goal: weed_advice }],
  }
}

pub fn cued(id: Int, phone_key: PhoneKey, question_id: Int, block_id: Int, wait: Wait) -> Press {
  Press { id, phone_key, cue: :clip(ClipCue { question_id, block_id, nth: 1 }), wait }
}

// These are made at 5.0 s and 10.0 s.
pub fn timely_presses() -> List<Press> {
  [cued(1, :one, crop, window, 10), cued(2, :two, problem, window, 10)]
}

// The CSS selector for the tab of the caller whose name ends with `name`, or else of the shown one.
pub fn caller_tab(tab: BrowserTab, name: Str? = none) -> Text {
  wanted = name else return "[role=tab][aria-selected=true]"
  place = tab.texts(css("[role=tab] strong")).find_where(title => title.ends_with(wanted))
    else panic("no such caller")
  "[role=tab]:nth-child({place + 1})"
}

pub fn choose_caller(tab: BrowserTab, name: Str) { tab.click(css(caller_tab(tab, name: name))) }

// The call time, the verdict and the counts on a caller's tab.
pub fn summary(tab: BrowserTab, of: Str? = none) -> List<Text> {
  tab.texts(css("{caller_tab(tab, name: of)} :is(.call-time, .tag)"))
}

pub fn call_times(tab: BrowserTab) -> List<Text> { tab.texts(css(".call-time")) }

// The questions that were played, each with what the system understood.
pub fn route(tab: BrowserTab) -> List<Text> { tab.texts(css(".route li")) }

// Each press's mark and its sentence.
pub fn results(tab: BrowserTab) -> List<Text> { tab.texts(css(".ledger .result")) }

pub fn pressed_at(tab: BrowserTab) -> List<Text> { tab.texts(css(".ledger td:nth-child(2)")) }

// Selects a press on the timeline, and reads its fields.
pub fn cue_and_wait(tab: BrowserTab, press_id: Int) -> (Text, Text) {
  tab.click(css("#press-{press_id}"))
  (tab.texts(css("#press-cue option:checked")).join(" "), tab.value("Wait"))
}
