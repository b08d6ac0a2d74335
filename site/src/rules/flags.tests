import ../sample
import ./block { Block }
import ./call { replay }
import ./caller { Caller, Delay, Press }
import ./menu { Menu, PhoneKey, Question }

const line = sample.advice_line()

fn flags_for(menu: Menu, keys: [(PhoneKey, Int)], delay: Delay = 0) -> List<Flag?> {
  presses = keys.map(((phone_key, heard)) => Press { id: 0, phone_key, wait: heard })
  call = replay(menu, Caller { id: 1, name: "", delay, presses })
  call.outcomes.map(outcome => flag_of(call, outcome))
}

test "the same press is safe on a quick line and crosses on a slow one" {
  expect flags_for(line.menu, [(:one, 66)], delay: 1) == [none]
  expect flags_for(line.menu, [(:one, 66)], delay: 2) == [some(:crossed)]
}

// The topic ends at 70.
test "a press in the first second of the next question is suspicious" {
  expect flags_for(line.menu, [(:one, 69)], delay: 1) == [some(:crossed)]
  expect flags_for(line.menu, [(:one, each(70, 79))], delay: 1) == [some(:too_soon)]
  expect flags_for(line.menu, [(:one, 80)], delay: 1) == [none]
}

test "an early press isn't suspicious in the first question, or after only a greeting" {
  var menu = line.menu
  menu.start_at(3)
  expect flags_for(menu, [(:one, 2)]) == [none]

  // The greeting ends at 20.
  greeting = Question { id: 99, name: "Greeting", blocks: [Block(1, :phrase)], otherwise: 3 }
  menu.questions.insert(0, greeting)
  expect flags_for(menu, [(:one, 22)]) == [none]
  menu.questions[0].add_choice()
  expect flags_for(menu, [(:one, 22)]) == [some(:too_soon)]
}

// The topic ends at 70, and each beep takes 2.
test "the second runs from the end of the last question with choices, through any messages" {
  beeps = each(0..=6)
  var menu = line.menu
  for id in 100..100 + beeps {
    beep = Block { id: 1, kind: :phrase, rule: :ignored, length: 2 }
    menu.questions.push(Question {
      id,
      name: "Beep",
      blocks: [beep],
      otherwise: menu.questions[0].otherwise,
    })

    menu.questions[0].otherwise = id
  }

  for heard in 70 + 2 * beeps..85 {
    expect flags_for(menu, [(:one, heard)]) == [if heard < 80 { some(:too_soon) } else { none }]
  }
}

// "Crop to plant" starts at 20, and here its first choice plays it again.
test "a press that was made too soon is still suspicious if a repeat takes it" {
  var menu = line.menu
  menu.questions[2].choices[0].next = 3
  expect flags_for(menu, [(:two, 20), (:one, 22), (:two, 24)])
    == [none, some(:too_soon), some(:too_soon)]
}

test "an ignored press isn't flagged" {
  expect flags_for(line.menu, [(:nine, 69), (:one, 9000)], delay: 5) == [none, none]
}

// The first playing of "Crop to plant" runs from 30 to 106.
test "a late press that a repeat of the same question takes isn't flagged" {
  expect flags_for(line.menu, [(:two, 20), (:one, each(105, 107))], delay: 5) == [none, none]
}

test "Amina and Joseph each have a flagged press, and the others have none" {
  expect line.callers.map(caller => count_flags(replay(line.menu, caller))) == [1, 1, 0, 0]
}

test "with no delay, the press that ends a question was made during it" {
  var menu = line.menu
  menu.questions[0].choices[0].next = each(some(2), none)
  expect flags_for(menu, [(:one, 30)]) == [none]
}
