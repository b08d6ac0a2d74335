import ../helpers { timely_presses, weed_line }
import ../older_work { sample_before_limit, sample_before_switches }
import ../sample
import ./call { replay }
import ./caller { Press }

expect parse(sample_before_limit) == sample.advice_line()
expect sample.advice_line().menu.limit is none and sample.blank().menu.limit is none
expect parse(json.encode(sample.advice_line())) == sample.advice_line()
expect parse(json.encode(sample.blank())) == sample.blank()
expect parse(each("", "[]", `{"menu":{"questions":[]},"callers":[]}`)) is none

test "a file that breaks a rule is refused" {
  (sound, broken) = each(
    (`"kind":"warning","rule":"ignored"`, `"kind":"warning","rule":"counted"`),
    (`"length":16`, `"length":0`),
    (`"delay":4`, `"delay":-4`),
    (`"goal":7`, `"goal":99`),
    (`"otherwise":3`, `"otherwise":99`),
    (`"id":2,"name":"Hasty`, `"id":1,"name":"Hasty`),
    (`"id":2,"kind"`, `"id":1,"kind"`),
    (`"id":2,"phone_key"`, `"id":1,"phone_key"`),
    (`"two","meaning"`, `"one","meaning"`),
  )
  expect parse(json.encode(sample.advice_line()).replace(sound, broken)) is none
}

test "cues read back, even deleted ones" {
  var project = weed_line(timely_presses())
  expect parse(json.encode(project)) == project
  project.remove_block(1, 2)
  project.remove_question(2)
  expect project.callers[0].presses.map(press => press.cue) == [:deleted_clip, :deleted_question]
  expect parse(json.encode(project)) == project
}

test "a file is refused if a cue isn't in its menu, or has no wait" {
  (sound, broken) = each(
    (`"question_id":2`, `"question_id":9`),
    (`"question_id":2`, `"question_id":3`),
    (`"nth":1`, `"nth":0`),
    (`"wait":10`, `"wait":0`),
    (`"wait":10`, `"wait":18001`),
  )
  expect parse(json.encode(weed_line(timely_presses())).replace(sound, broken)) is none
}

fn advice_in(text: Str) -> List<Text> {
  project = parse(text) else panic("the file is sound")
  project.menu.questions.filter(question => question.is_advice).map(question => question.name)
}

test "the older sample opens as today's without its cues, with its four pieces of advice" {
  expect advice_in(sample_before_switches)
    == ["Maize pests", "Bean pests", "Planting maize", "Planting beans"]
  var line = sample.advice_line()
  for edit caller in line.callers {
    expect caller.presses.all(press => (press.cue == :start) == caller.name.ends_with("Wanjiru"))
    call = replay(line.menu, caller)
    caller.presses = call.outcomes.map(outcome => Press {
      id: outcome.press.id,
      phone_key: outcome.press.phone_key,
      wait: outcome.press.heard,
    })
  }

  expect parse(sample_before_switches) == line
}

test "in older work, each question with no choices is advice, unless calls start there" {
  greeting = `{"id":9,"name":"Greeting","otherwise":1,"starts_fresh":true}`
  goodbye = `{"id":8,"name":"Goodbye"}`
  text = sample_before_switches.replace(`"questions":[`, "\"questions\":[{greeting},{goodbye},")
  expect advice_in(text)
    == ["Goodbye", "Maize pests", "Bean pests", "Planting maize", "Planting beans"]
  expect parse(text)?.menu.questions.first()
    == Question { id: 9, name: "Greeting", otherwise: 1, starts_fresh: true }
}

test "switches read back as they were set, even if they're all off" {
  switches = each(0..128)
  var project = sample.advice_line()
  for i in 0..7 {
    project.menu.questions[i].is_advice = (switches >> i) & 1 == 1
  }

  expect parse(json.encode(project)) == project
}

test "a limit from 1.0 s to 1800.0 s reads back, and a file with any other is refused" {
  var project = sample.advice_line()
  project.menu.limit = each(10, 18_000)
  text = json.encode(project)
  expect parse(text) == project

  sound = "\"limit\":{project.menu.limit else 0}"
  for refused in ["9", "18001", "0", "-150", "150.5", `"off"`] {
    expect parse(text.replace(sound, "\"limit\":{refused}")) is none
  }
}
