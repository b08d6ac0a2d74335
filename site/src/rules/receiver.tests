// The claims say that no press is used twice, but not that the right one is used. So this compares
// whole calls with a slow model, which has a real queue and goes forward a tenth at a time.
import ./block { PressRule, allows }
import ./call { replay }
import ./caller { Caller }
import ./findings { Verdict, flag_of, verdict_of }
import ./menu { Menu, PhoneKey }
import ./story
import ./turn { Turn }

type Few = Int where 0 <= it <= 3
type Brief = Int where 1 <= it <= 6
type Early = Int where 0 <= it <= 40

// Everything is small, so that presses often meet the edges of blocks and each other.
data Sketch {
  blocks: [(Kind, PressRule, Brief); 3],
  exits: [Few; 3],
  starts_fresh: Bool,
  is_advice: Bool,
}

fn question_from(id: Int, sketch: Sketch) -> Question {
  var question = Question {
    id,
    name: "",
    otherwise: sketch.exits[2],
    starts_fresh: sketch.starts_fresh,
    is_advice: sketch.is_advice,
  }

  for i, (kind, rule, length) in sketch.blocks {
    if allows(kind, rule) { question.blocks.push(Block { id: i, kind, rule, length }) }
  }

  for i in 0..2 {
    question.choices.push(Choice { phone_key: PhoneKey.all[i], meaning: "", next: sketch.exits[i] })
  }

  question
}

fn caller_from(keys: [(Few, Early)], delay: Few) -> Caller {
  presses = List.filled_by(keys.size, id => Press {
    id,
    phone_key: PhoneKey.all[keys[id].0],
    heard: keys[id].1,
  })

  Caller { id: 1, name: "", delay, presses }
}

type Model { caller: Caller, fates: List<Fate>, queue: List<Int> = [], now: Int = 0, turn: Int = 0 }

fn Model.tick(edit self, question: Question, block: Block) -> Choice? {
  for i in 0..@fates.size {
    if block.rule == :counted and @take_queued(question) is some(choice) { return choice }
    if @fates[i] != :on_the_line or @caller.presses[i].heard + 2 * @caller.delay != @now {
      continue
    }

    @fates[i] = match (block.rule, block.kind) {
      (:ignored, :phrase) => :ignored(@turn, :during_phrase)
      (:ignored, :warning) => :ignored(@turn, :during_warning)
      (:ignored, _) => :ignored(@turn, :during_silence)
      else => :remembered
    }

    if block.rule != :ignored { @queue.push(i) }
  }

  if block.rule == :counted and @take_queued(question) is some(choice) { return choice }
  @now += 1
  none
}

fn Model.take_queued(edit self, question: Question) -> Choice? {
  while not @queue.is_empty() {
    i = @queue.remove(0)
    choice = question.choices.get(Int(@caller.presses[i].phone_key))
    @fates[i] = if choice is none { :ignored(@turn, :not_a_choice) } else { :used(@turn) }
    if choice is not none { return choice }
  }

  none
}

fn Model.ask(edit self, question: Question) -> Choice? {
  while question.starts_fresh and @queue.pop() is some(i) {
    @fates[i] = :ignored(@turn, :forgotten)
  }

  var answer: Choice? = none
  for block in question.blocks {
    for _ in 0..block.length {
      if answer is not none and block.kind != :warning { break }
      if @tick(question, block) is some(choice) { answer = choice }
    }
  }

  @turn += 1
  answer
}

test "a replay matches the slow model" (
  sketches: [Sketch; 3],
  keys: List<(Few, Early)>,
  delay: Few,
  goal: Few,
) {
  menu = Menu { questions: List.filled_by(3, id => question_from(id, sketches[id])) }
  caller = caller_from(keys, delay)

  var model = Model { caller, fates: List.filled(keys.size, Fate.on_the_line) }
  var route = List<(Int, Int)>(), misses = [0; 3], id = 0, verdict = Verdict.nothing
  while id < 3 and misses[id] < 3 {
    if verdict == :nothing and id == goal { verdict = :right }
    if verdict == :nothing and sketches[id].is_advice { verdict = :wrong }
    answer = model.ask(menu.questions[id])
    route.push((id, model.now))
    if answer is none { misses[id] += 1 } else { misses = [0; 3] }
    id = sketches[id].exits[answer.map(choice => Int(choice.phone_key)) else 2]
  }

  call = replay(menu, caller)
  expect call.turns.map(turn => (turn.question.id, turn.end)) == route
  expect call.outcomes.sorted_by(outcome => outcome.press.id).map(outcome => outcome.fate)
    == model.fates
  expect verdict_of(call, goal) == verdict
  expect call.outcomes.all(outcome => story.explain(call, outcome).ends_with("."))
}

test "marking advice changes nothing that's played, no press, no flag and no call time" (
  sketches: [Sketch; 3],
  has_choices: [Bool; 3],
  keys: List<(Few, Early)>,
  delay: Few,
) {
  var menu = Menu { questions: List.filled_by(3, id => question_from(id, sketches[id])) }
  for edit question in menu.questions {
    if not has_choices[question.id] { question.choices.clear() }
  }

  marked = replay(menu, caller_from(keys, delay))
  for edit question in menu.questions { question.is_advice = false }
  plain = replay(menu, caller_from(keys, delay))

  expect plain.turns
    == marked.turns.map(turn => Turn { ..turn, question: menu.questions[turn.question.id] })
  expect plain.outcomes == marked.outcomes
  expect plain.outcomes.all(outcome => flag_of(plain, outcome) == flag_of(marked, outcome))
  expect plain.length == marked.length and plain.gave_up == marked.gave_up
}
