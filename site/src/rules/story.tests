import ../helpers { spaces }
import ../sample
import ./block { Block }
import ./call { replay }
import ./caller { Caller, Press }
import ./menu { Menu, PhoneKey }

fn tell(menu: Menu, keys: [(PhoneKey, Int)]) -> List<Text> {
  presses = keys.map(((phone_key, heard)) => Press { id: 0, phone_key, wait: heard })
  call = replay(menu, Caller { id: 1, name: "", presses })
  call.outcomes.map(outcome => explain(call, outcome))
}

test "a word counts as heard once all of it has been played" {
  block = Block { id: 1, kind: :phrase, rule: :counted, length: 30, words: "één  two six" }
  expect split_words(Clip { block, start: 5, end: 5 }) == ("", "één two six")
  expect split_words(Clip { block, start: 5, end: each(15, 24) }) == ("één", "two six")
  expect split_words(Clip { block, start: 5, end: 35 }) == ("één two six", "")
}

test "a clip is cut at the same word, whatever kind of space it has" {
  for space in spaces.chars {
    words = "Always wear gloves and a mask to spray.".replace(" ", "{space}")
    block = Block { id: 1, kind: :phrase, rule: :counted, length: 32, words }
    expect split_words(Clip { block, start: 0, end: 16 })
      == ("Always wear gloves", "and a mask to spray.")
  }
}

test "every way of being ignored has its own reason" {
  var menu = sample.advice_line().menu
  expect tell(menu, [(:one, 0), (:nine, 20), (:one, 72), (:one, 90), (:one, 115), (:one, 164)]) == [
    "It arrived during a phrase in “Topic” that can’t be interrupted.",
    "This key isn’t a choice in “Topic”.",
    "It was remembered for 1.2 s and taken as Maize in “Crop with pests”, when the caller had heard just 0.2 s of that.",
    "It arrived during a safety warning in “Crop with pests”.",
    "It arrived during a silence in “Maize pests”, when nothing was listening.",
    "The call was over before it arrived.",
  ]

  expect tell(menu, [(:one, 81), (:two, 82)])[1]
    == "It was remembered, but the call ended before anything listened for it."
  menu.questions[3].starts_fresh = true
  expect tell(menu, [(:one, 81), (:two, 82)])[1]
    == "It was remembered, but “Maize pests” forgets earlier presses."
}

expect [1, 2, 3, 4, 11, 13, 21, 112].map(ordinal).join(" ")
  == "1st 2nd 3rd 4th 11th 13th 21st 112th"

expect first_words("喷洒农药时请务必戴上手套和口罩") == "喷洒农药时请务必戴上手套…"
