// A claim can share a mistake with the code. So this compares whole calls with a slow model, which
// has a real queue and goes forward a tenth at a time.
import random
import ./block { PressRule, allows }
import ./call { Call, Ending, Lapse, replay }
import ./caller { Caller, Press }
import ./cue { ClipCue, Cue }
import ./cueing
import ./findings { Flag, Verdict, count_flags, flag_of, mark_of, passed_over, verdict_of }
import ./leeway
import ./menu { Menu, PhoneKey }
import ./story
import ./turn { Turn }

type Few = Int where 0 <= it <= 3
type Brief = Int where 1 <= it <= 6
type Early = Int where 0 <= it <= 40

table Offer | choices: Int {
  two_keys  | 2
  one_key   | 1
  message   | 0
}

// Everything is small, so that presses often meet the edges of blocks and each other.
data Sketch {
  blocks: [(Kind, PressRule, Brief); 3],
  offer: Offer,
  exits: [Few; 3],
  starts_fresh: Bool,
  is_advice: Bool,
}

fn question_from(id: Int, sketch: Sketch) -> Question {
  var question = Question {
    id,
    name: "Q{id}",
    otherwise: sketch.exits[2],
    starts_fresh: sketch.starts_fresh,
    is_advice: sketch.is_advice,
  }

  for i, (kind, rule, length) in sketch.blocks {
    if allows(kind, rule) { question.blocks.push(Block { id: i, kind, rule, length }) }
  }

  for i in 0..sketch.offer.choices {
    question.choices.push(Choice {
      phone_key: PhoneKey.all[i],
      meaning: "crop {id}{i}",
      next: sketch.exits[i],
    })
  }

  question
}

fn menu_from(sketches: [Sketch; 3]) -> Menu {
  Menu { questions: List.filled_by(3, id => question_from(id, sketches[id])) }
}

fn caller_from(keys: [(Few, Early)], delay: Few, goal: Int? = none) -> Caller {
  presses = List.filled_by(keys.size, id => Press {
    id,
    phone_key: PhoneKey.all[keys[id].0],
    wait: keys[id].1,
  })

  Caller { id: 1, name: "", delay, presses, goal }
}

// What the system plays for a tenth of a second. It's `is_soon` if a press that's made on hearing
// it may be meant for the question before.
data Tenth {
  question: Question,
  block: Block,
  since_start: Int,
  is_soon: Bool,
  begins: ClipCue? = none,
}

type Model {
  caller: Caller,
  limit: Int?,
  // When each press is made, once that's known.
  moments: List<Int?>,
  // The ids of the question and the block for each clip that has begun.
  begun: List<(Int, Int)> = [],
  fates: List<Fate>,
  flags: List<Flag?>,
  // The sentence for each press that has been used.
  accounts: Map<Int, Text> = Map(),
  queue: List<Int> = [],
  tape: List<Tenth> = [],
  route: List<(Question, Int)> = [],
  now: Int = 0,
  turn: Int = 0,
  // The id of the last question with choices, and when it ended.
  last_asked: (Int, Int)? = none,
  soon_until: Int = 0,
  verdict: Verdict = :nothing,
  passed_over: List<Int> = [],
  ending: Ending = :hung_up,
}

fn Model.is_time_up(self) -> Bool { @limit is some(limit) and @now >= limit }

fn Model.tick(edit self, question: Question, block: Block) -> Choice? {
  since_start = @now - (@route.last()?.1 else 0)
  tenth = Tenth { question, block, since_start, is_soon: @now < @soon_until }
  for i in 0..@fates.size {
    if block.rule == :counted and @take_queued(tenth) is some(choice) { return choice }
    if @fates[i] != :on_the_line or @moments[i] != @now - 2 * @caller.delay { continue }

    @fates[i] = match (block.rule, block.kind) {
      (:ignored, :phrase) => :ignored(@turn, :during_phrase)
      (:ignored, :warning) => :ignored(@turn, :during_warning)
      (:ignored, _) => :ignored(@turn, :during_silence)
      else => :remembered
    }

    if block.rule != :ignored { @queue.push(i) }
  }

  if block.rule == :counted and @take_queued(tenth) is some(choice) { return choice }
  @tape.push(tenth)
  @now += 1
  none
}

// The first tenth of a block has just been played.
fn Model.hear_begin(edit self, question_id: Int, block_id: Int) {
  @begun.push((question_id, block_id))
  nth = @begun.count(ids => ids == (question_id, block_id))
  cue = ClipCue { question_id, block_id, nth }
  @tape[@now - 1].begins = cue
  for i, press in @caller.presses {
    moment = @now - 1 + press.wait
    if press.cue == :clip(cue) and moment <= 18_000 { @moments[i] = moment }
  }
}

fn Model.moment_of(self, i: Int) -> Int { @moments[i] else panic("it has been made") }

fn Model.take_queued(edit self, playing: Tenth) -> Choice? {
  while not @queue.is_empty() {
    i = @queue.remove(0)
    choice = playing.question.choices.get(Int(@caller.presses[i].phone_key))
    @fates[i] = if choice is none { :ignored(@turn, :not_a_choice) } else { :used(@turn) }
    chosen = choice else continue

    heard = @tape.get(@moment_of(i)) else playing
    if heard.is_soon { @flags[i] = :too_soon }
    if heard.question.id != playing.question.id { @flags[i] = :crossed }
    @accounts[i] = @account_of(i, chosen, heard, playing)
    return choice
  }

  none
}

fn in_seconds(tenths: Int) -> Text { "{(F64(tenths) / 10.0).to_fixed(1)} s" }

fn Model.account_of(self, i: Int, choice: Choice, heard: Tenth, playing: Tenth) -> Text {
  var taken = "taken as {choice.meaning} in “{playing.question.name}”"
  wait = @now - 2 * @caller.delay - @moment_of(i)
  if wait != 0 { taken = "remembered for {in_seconds(wait)} and {taken}" }
  match @flags[i] {
    some(:crossed) => "It was made during “{heard.question.name}”, but {taken}."
    some(:too_soon) =>
      "It was {taken}, when the caller had heard just {in_seconds(heard.since_start)} of that."
    none => "It was {taken}."
  }
}

fn Model.sentence_for(self, i: Int) -> Text {
  match @fates[i] {
    :on_the_line => "The call was over before it arrived."
    :remembered => "It was remembered, but the call ended before anything listened for it."
    :used(_) => @accounts.get(i) else panic("a used press has its account")
    :ignored(turn, reason) => wording(reason).replace("…", @route[turn].0.name)
  }
}

table wording(reason: Reason) -> Str {
  :during_phrase  => "It arrived during a phrase in “…” that can’t be interrupted."
  :during_warning => "It arrived during a safety warning in “…”."
  :during_silence => "It arrived during a silence in “…”, when nothing was listening."
  :not_a_choice   => "This key isn’t a choice in “…”."
  :forgotten      => "It was remembered, but “…” forgets earlier presses."
}

fn Model.ask(edit self, question: Question) -> Choice? {
  @soon_until = if @last_asked is some((id, end)) and id != question.id { end + 10 } else { 0 }
  while question.starts_fresh and @queue.pop() is some(i) {
    @fates[i] = :ignored(@turn, :forgotten)
  }

  var answer: Choice? = none
  for block in question.blocks {
    for tenth in 0..block.length {
      if answer is not none and block.kind != :warning { break }
      if @is_time_up() {
        @ending = :out_of_time
        if block.kind != :warning { break }
      }

      if @tick(question, block) is some(choice) {
        answer = choice
      } else if tenth == 0 {
        @hear_begin(question.id, block.id)
      }
    }
  }

  @route.push((question, @now))
  if question.choices.size > 0 { @last_asked = (question.id, @now) }
  @turn += 1
  answer
}

// The question has just been played, from `start`.
fn Model.judge(edit self, question: Question, start: Int) {
  is_goal = question.id == @caller.goal
  if @verdict != :nothing or not (is_goal or question.is_advice) { return }

  heard = @tape[start..].count(tenth => tenth.block.kind == :phrase)
  in_all = question.blocks.sum(block => if block.kind == :phrase { Int(block.length) } else { 0 })
  if heard >= 10 or heard == in_all {
    @verdict = if is_goal { :right } else { :wrong }
  } else {
    @passed_over.push(@turn - 1)
  }
}

// Calls start at question 0, and there's no question 3, so a link to that hangs up.
fn run_model(menu: Menu, caller: Caller) -> Model {
  var model = Model {
    caller,
    limit: menu.limit.map(limit => Int(limit)),
    moments: caller.presses.map(press => if press.cue == :start {
      some(Int(press.wait))
    } else {
      none
    }),
    fates: List.filled(caller.presses.size, Fate.on_the_line),
    flags: List<Flag?>.filled(caller.presses.size, none),
  }

  var misses = [0; 3], id = 0
  while id < 3 and misses[id] < 3 and not model.is_time_up() {
    question = menu.questions[id]
    start = model.now
    answer = model.ask(question)
    model.judge(question, start)
    if answer is none { misses[id] += 1 } else { misses = [0; 3] }
    id = (if answer is some(choice) { choice.next } else { question.otherwise }) else 3
  }

  if id < 3 and model.ending == :hung_up {
    model.ending = if misses[id] == 3 { :gave_up } else { :out_of_time }
  }

  model
}

fn expect_match(call: Call, model: Model) {
  expect call.outcomes.size == model.moments.count(moment => moment is not none)
  expect call.turns.map(turn => (turn.question, turn.end)) == model.route
  expect call.length == model.now and call.ending == model.ending
  expect count_flags(call) == model.flags.count(flag => flag is not none)
  expect verdict_of(call, model.caller.goal) == model.verdict
  expect passed_over(call, model.caller.goal) == model.passed_over
  for i, moment in model.moments {
    expect call.made(i)?.heard == moment
    lapse = call.lapse_of(model.caller.presses[i])
    expect lapse == if moment is none { some(Lapse.never_heard) } else { none }
    outcome = call.outcomes.first_where(other => other.press.id == i) else continue
    expect outcome.fate == model.fates[i] and flag_of(call, outcome) == model.flags[i]
    expect story.explain(call, outcome) == model.sentence_for(i)
  }
}

test "a replay matches the slow model" (
  sketches: [Sketch; 3],
  keys: List<(Few, Early)>,
  delay: Few,
  goal: Few,
) {
  (menu, caller) = (menu_from(sketches), caller_from(keys, delay, goal: goal))
  expect_match(replay(menu, caller), run_model(menu, caller))
}

// A test's parameters lean toward small numbers and the ends of ranges. These are spread evenly.
fn even_trial(seed: u32) -> (Menu, Caller) {
  var rng = random.new(seed)
  sketches = [even_sketch(edit rng), even_sketch(edit rng), even_sketch(edit rng)]
  var keys = List<(Few, Early)>()
  for _ in 0..=rng.below(6) { keys.push((rng.below(3), rng.below(41))) }
  (menu_from(sketches), caller_from(keys, rng.below(4), goal: rng.below(4)))
}

fn even_sketch(edit rng: random.Rng) -> Sketch {
  Sketch {
    blocks: [even_block(edit rng), even_block(edit rng), even_block(edit rng)],
    offer: Offer.all[rng.below(3)],
    exits: [rng.below(4), rng.below(4), rng.below(4)],
    starts_fresh: rng.below(3) == 0,
    is_advice: rng.below(3) == 0,
  }
}

fn even_block(edit rng: random.Rng) -> (Kind, PressRule, Brief) {
  (Kind.all[rng.below(4)], PressRule.all[rng.below(3)], 1 + rng.below(6))
}

// Most of these presses have a cue, and a wait that's short enough to meet other presses.
fn cued_trial(seed: u32) -> (Menu, Caller) {
  var (menu, caller) = even_trial(seed)
  var rng = random.new(seed +% 1)
  for id in 0..caller.presses.size {
    if rng.below(4) == 0 { continue }
    cue = ClipCue { question_id: rng.below(3), block_id: rng.below(3), nth: 1 + rng.below(2) }
    caller.presses[id] = Press { ..caller.presses[id], cue: :clip(cue), wait: 1 + rng.below(8) }
  }

  (menu, caller)
}

// The cases in a call that a comparison could pass without ever meeting.
fn cases_in(call: Call) -> List<Text> {
  call.outcomes.map(outcome => match outcome.fate {
    :on_the_line => "too late"
    :remembered => "left waiting"
    :used(_) => Text(mark_of(call, outcome).name)
    :ignored(number, reason) => "{reason.name} in a {if call.turns[number].question.is_message() { "message" } else { "question" }}"
  })
}

test "replays match the slow model on every flag, and every reason in a question and a message" {
  var met = Map<Text, Int>()
  for seed in 0..5000 {
    (menu, caller) = even_trial(u32(seed))
    call = replay(menu, caller)
    expect_match(call, run_model(menu, caller))
    for name in cases_in(call) { met.get_or_insert(name, 0) += 1 }
  }

  // A press can outlast the call in two ways, and a used one can have three marks.
  expect met.size == 2 + 3 + 2 * Reason.all.size
  expect met.all((_, times) => times >= 50)
}

test "cued calls match the slow model, and are the same with their presses timed from the start" {
  set_time_limit(120s)
  var met = Map<Text, Int>()
  for seed in 0..8000 {
    (menu, caller) = cued_trial(u32(seed))
    call = replay(menu, caller)
    expect_match(call, run_model(menu, caller))

    presses =
      caller.presses.filter_map(press => press.timed_from_start((try call.made(press.id)).heard))
    timed = replay(menu, Caller { ..caller, presses })
    expect timed.turns == call.turns and timed.ending == call.ending
    expect fates_in(timed) == fates_in(call)
    for name in cue_cases_in(call, caller) { met.get_or_insert(name, 0) += 1 }
  }

  expect met.size == 5 and met.all((_, times) => times >= 50)
}

// The model's tape has what was heard at each tenth. This goes back along it from a press.
fn Model.usual_cue(self, heard: Int) -> (Cue, Int) {
  for time in reverse 0..min(heard, @tape.size) {
    tenth = @tape[time]
    cue = tenth.begins else continue
    if heard - (time - tenth.since_start) >= 10 { return (:clip(cue), heard - time) }
  }

  (:start, heard)
}

test "a new press is made when it's placed, with the slow model's cue" (seed: u32, heard: Early) {
  var (menu, caller) = if each(false, true) { limited_trial(seed) } else { cued_trial(seed) }
  id = caller.presses.size
  cueing.add_press(edit caller, menu, id, :one, heard)
  model = run_model(menu, caller)
  expect model.moments[id] == heard
  expect (caller.presses[id].cue, Int(caller.presses[id].wait)) == model.usual_cue(heard)
}

test "a moved press is made where it's put, and keeps its cue if that leaves it a wait" {
  set_time_limit(120s)
  var kept = 0, lost = 0
  for seed in 0..3000 {
    var (menu, caller) = cued_trial(u32(seed))
    (id, heard) = (seed % caller.presses.size, seed % 41)
    before = caller.presses[id]
    cue_start = (run_model(menu, caller).moments[id] else continue) - before.wait
    cueing.move_press(edit caller, menu, id, heard)

    (model, after) = (run_model(menu, caller), caller.presses[id])
    expect model.moments[id] == heard
    if before.cue == :start or heard > cue_start {
      expect after.cue == before.cue
      kept += 1
    } else {
      expect (after.cue, Int(after.wait)) == model.usual_cue(heard)
      lost += 1
    }
  }

  expect kept >= 50 and lost >= 50
}

test "choosing a cue never moves a press that's made, and one that isn't keeps its wait" (
  seed: u32,
) {
  (menu, caller) = cued_trial(seed)
  (call, model) = (replay(menu, caller), run_model(menu, caller))
  for press in caller.presses {
    moment = model.moments[press.id]
    before = model.tape[..min(moment else model.tape.size, model.tape.size)]
    offered = cueing.offered(call, press)
    expect offered.map(it => it.0)[1..] == before.filter_map(tenth => Cue.clip(try tenth.begins))
    for (cue, start) in offered {
      var changed = copy caller
      cueing.choose_cue(edit changed, menu, press.id, cue)
      moments = run_model(menu, changed).moments
      expect changed.presses[press.id].cue == cue
      expect if moment is none {
        moments[press.id] == start + press.wait
      } else {
        moments == model.moments
      }
    }
  }
}

test "cueing all the presses changes nothing in the call, and no cue that was there" (seed: u32) {
  (menu, caller) = cued_trial(seed)
  var changed = copy caller
  cueing.cue_all(edit changed, menu)
  model = run_model(menu, caller)
  expect_match(replay(menu, changed), model)
  for i, press in caller.presses {
    expect (changed.presses[i].cue, Int(changed.presses[i].wait))
      == if press.cue == :start {
        model.usual_cue(press.wait)
      } else {
        (press.cue, Int(press.wait))
      }
  }
}

fn fates_in(call: Call) -> List<(Int, Fate)> {
  call.outcomes.map(outcome => (outcome.press.id, outcome.fate))
}

fn cue_cases_in(call: Call, caller: Caller) -> List<Text> {
  var cases = List<Text>()
  for press in caller.presses {
    :clip(cue) = press.cue else continue
    if call.made(press.id) is some(made) {
      cases.push("made after hearing {cue.nth}")
      if call.outcomes.count(other => other.press.heard == made.heard) > 1 { cases.push("tied") }
    } else {
      is_skipped = call.turns.any(
        turn => turn.question.id == cue.question_id
          and turn.clips.any(clip => clip.block.id == cue.block_id and clip.played() == 0)
      )
      cases.push(if is_skipped { "skipped" } else { "never reached" })
    }
  }

  cases
}

// The other trials' phrases seldom last a second. These are four times as long.
fn long_trial(seed: u32) -> (Menu, Caller) {
  var (menu, caller) = even_trial(seed)
  for edit question in menu.questions {
    for edit block in question.blocks { block.length *= 4 }
  }

  (menu, caller)
}

test "verdicts match the slow model, with advice that's cut on either side of a second" {
  set_time_limit(120s)
  var met = Map<Int, Int>()
  for seed in 0..15_000 {
    (menu, caller) = long_trial(u32(seed))
    call = replay(menu, caller)
    expect_match(call, run_model(menu, caller))
    first = call.turns.first_where(
      turn => turn.question.id == caller.goal or turn.question.is_advice
    ) else continue
    phrases = first.clips.filter(clip => clip.block.kind == :phrase)
    if phrases.any(clip => not clip.is_whole()) {
      met.get_or_insert(phrases.sum(clip => clip.played()), 0) += 1
    }
  }

  for tenths in [0, 9, 10] { expect (met.get(tenths) else 0) >= 5 }
}

test "the timeline's lanes and the parts of the call time match the slow model" (seed: u32) {
  (menu, caller) = if each(false, true) { limited_trial(seed) } else { even_trial(seed) }
  (call, tape) = (replay(menu, caller), run_model(menu, caller).tape)
  for time in 0..=tape.size {
    block = tape.get(time)?.block
    expect call.clip_at(time)?.block == block
    expect call.stretches().first_where(stretch => stretch.start <= time < stretch.end)?.rule
      == block?.rule
  }

  for kind in Kind.all {
    expect call.time_in(kind) == tape.count(tenth => tenth.block.kind == kind)
  }
}

test "the strip and its sentence match the slow model" (seed: u32) {
  set_time_limit(120s)
  (menu, caller) = each(even_trial(seed), cued_trial(seed), limited_trial(seed))
  press = replay(menu, caller).made(Int(seed) % caller.presses.size) else return

  earliest = max(0, press.heard - 150)
  var moved = copy caller, verdicts = List<Verdict>()
  for heard in earliest..=press.heard + 150 {
    moved.presses[press.id] = Press { id: press.id, phone_key: press.phone_key, wait: heard }
    verdicts.push(run_model(menu, moved).verdict)
  }

  zones = leeway.zones(menu, caller, press)
  var drawn = List<Verdict>()
  for zone in zones {
    expect zone.first == earliest + drawn.size
    drawn.grow_by(zone.last + 1 - zone.first, zone.verdict)
  }

  expect drawn == verdicts
  expect leeway.describe(zones, press.heard) == search_outward(verdicts, press.heard - earliest)
}

fn search_outward(verdicts: [Verdict], heard: Int) -> Text {
  is_right = verdicts[heard] == :right
  for gap in 1..=150 {
    for (moment, way) in [(heard - gap, "sooner"), (heard + gap, "later")] {
      verdict = verdicts.get(moment) else continue
      made = "Made {in_seconds(gap)} {way}, this press would"
      if is_right and verdict != :right { return "{made} lose the right advice." }
      if not is_right and verdict == :right { return "{made} get the right advice." }
    }
  }

  if is_right {
    return "The advice is right anywhere along the colored strip."
  }

  "Nowhere along the colored strip gets the right advice."
}

test "marking advice changes nothing that's played, no press, no flag and no call time" (
  sketches: [Sketch; 3],
  keys: List<(Few, Early)>,
  delay: Few,
) {
  var menu = menu_from(sketches)
  marked = replay(menu, caller_from(keys, delay))
  for edit question in menu.questions { question.is_advice = false }
  plain = replay(menu, caller_from(keys, delay))

  expect plain.turns
    == marked.turns.map(turn => Turn { ..turn, question: menu.questions[turn.question.id] })
  expect plain.outcomes == marked.outcomes
  expect plain.outcomes.all(outcome => flag_of(plain, outcome) == flag_of(marked, outcome))
  expect plain.length == marked.length and plain.ending == marked.ending
}

// The limit falls anywhere in the call that there would be without it, or just after that.
fn limited_trial(seed: u32) -> (Menu, Caller) {
  var (menu, caller) = if seed % 3 == 0 { long_trial(seed) } else { cued_trial(seed) }
  var rng = random.new(seed +% 2)
  menu.limit = 10 + rng.below(max(1, run_model(menu, caller).now - 8))
  (menu, caller)
}

fn limit_case(call: Call, limit: Int) -> Text {
  if call.length < limit { return "{call.ending.name} before it" }
  if call.length > limit { return "{call.ending.name} past it" }

  cut = call.turns.last()?.clips.first_where(clip => clip.end == limit and not clip.is_whole())
  "{call.ending.name} on it, cutting {cut?.block.rule.name else "nothing"}"
}

test "limited calls match the slow model, and until the limit are as they are without it" {
  set_time_limit(120s)
  var met = Map<Text, Int>()
  for seed in 0..6000 {
    (menu, caller) = limited_trial(u32(seed))
    limit = menu.limit else panic("it has one")
    (call, model) = (replay(menu, caller), run_model(menu, caller))
    expect_match(call, model)

    free = run_model(Menu { ..menu, limit: none }, caller)
    shared = min(limit, free.now)
    expect model.tape[..shared] == free.tape[..shared]
    expect model.tape[shared..].all(tenth => tenth.block.kind == :warning)
    expect call.turns.all(turn => turn.start < limit and (turn.answer?.at else 0) < limit)
    if call.ending != :out_of_time { expect_match(call, free) }
    met.get_or_insert(limit_case(call, limit), 0) += 1
  }

  for name in [
    "hung_up before it", "gave_up before it", "hung_up on it, cutting nothing",
    "gave_up on it, cutting nothing", "out_of_time on it, cutting nothing",
    "out_of_time on it, cutting counted", "out_of_time on it, cutting remembered",
    "out_of_time on it, cutting ignored", "out_of_time past it",
  ] {
    expect (met.get(name) else 0) >= 20
  }
}
