import ../sample
import ./caller { Press }
import ./menu { Choice, PhoneKey, Question }

fn sample_call(position: Int) -> Call {
  line = sample.advice_line()
  replay(line.menu, line.callers[position])
}

fn route(call: Call) -> List<Text> { call.turns.map(turn => "{turn.question.name} {turn.end}") }

test "a late press for the topic chooses the crop" {
  call = sample_call(0)
  expect route(call) == ["Topic 70", "Crop with pests 114", "Maize pests 164"]
  expect call.outcomes.map(outcome => outcome.fate) == [:used(1), :ignored(2, :during_phrase)]
  expect Kind.all.map(kind => call.time_in(kind)) == [109, 30, 5, 20] and call.length == 164
}

test "the system hangs up after three tries with no answer" {
  call = sample_call(2)
  expect route(call) == ["Topic 24", "Crop to plant 100", "Crop to plant 176", "Crop to plant 252"]
  expect call.ending == :gave_up and sample_call(3).ending == :hung_up
}

test "a caller may ask to hear something again more than three times" {
  var menu = sample.advice_line().menu
  menu.questions[0].choices.push(Choice { phone_key: :star, meaning: "Again", next: 1 })
  presses = List.filled_by(5, i => Press { id: i, phone_key: :star, wait: 20 * (i + 1) })
  call = replay(menu, Caller { id: 1, name: "", presses })
  expect call.turns.count(turn => turn.question.name == "Topic") == 6
}

test "an empty menu, or an empty question that leads to itself, ends at once" {
  caller = Caller { id: 1, name: "", presses: [Press { id: 1, phone_key: :one, wait: 0 }] }
  looping: List<Question> = [Question { id: 1, name: "", otherwise: 1 }]
  call = replay(Menu { questions: each([], looping) }, caller)
  expect call.length == 0 and call.outcomes[0].fate == :on_the_line
}

test "a ring of forty questions is played three times over, and again after each answer" {
  questions = List.filled_by(40, id => Question {
    id,
    name: "",
    blocks: [Block { id: 1, kind: :window, rule: :counted, length: 1 }],
    choices: [Choice { phone_key: :one, meaning: "Start again", next: 0 }],
    otherwise: (id + 1) % 40,
  })

  // Each press comes in the last question before the system would give up.
  presses = List.filled_by(20, id => Press { id, phone_key: :one, wait: 119 * (id + 1) })
  call = replay(Menu { questions }, Caller { id: 1, name: "", presses })
  expect call.turns.size == 3 * 40 * 21 and call.ending == :gave_up
}

// The keypad relies on this, since it adds presses while a call is playing.
test "a press changes nothing before it arrives" (
  keys: List<(PhoneKey, u8)>,
  last: (PhoneKey, u8),
  delay: Delay,
) {
  menu = sample.advice_line().menu
  var caller = Caller {
    id: 1,
    name: "",
    delay,
    presses: keys.map(((phone_key, heard)) => Press { id: 0, phone_key, wait: heard }),
  }

  before = replay(menu, caller)
  press = Press { id: 1, phone_key: last.0, wait: last.1 }
  caller.presses.push(press)
  over = before.turns.count(turn => turn.end < press.wait + 2 * delay)
  expect route(replay(menu, caller))[..over] == route(before)[..over]
}
