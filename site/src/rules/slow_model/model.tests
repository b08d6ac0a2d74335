// A claim can share a mistake with the code. So the other files here compare whole calls with this
// slow model, which has a real queue and goes forward a tenth at a time. It borrows the rules'
// types, and must never call their functions.
import ../block { Block }
import ../call { Ending }
import ../caller { Caller }
import ../cue { ClipCue, Cue }
import ../flags { Flag }
import ../menu { Choice, Menu, Question }
import ../receiver { Fate, Reason }
import ../verdicts { Verdict }

// What the system plays for a tenth of a second. It's `is_soon` if a press that's made on hearing
// it may be meant for the question before.
pub data Tenth {
  question: Question,
  block: Block,
  since_start: Int,
  is_soon: Bool,
  begins: ClipCue? = none,
}

pub data Model {
  caller: Caller,
  limit: Int?,
  // When each press is made, once that's known.
  moments: List<Int?>,
  // The ids of the question and the block for each clip that has begun.
  begun: List<(Int, Int)> = [],
  fates: List<Fate>,
  flags: List<Flag?>,
  // The sentence for each press that has been used.
  accounts: Map<Int, Text> = Map(),
  queue: List<Int> = [],
  tape: List<Tenth> = [],
  route: List<(Question, Int)> = [],
  now: Int = 0,
  turn: Int = 0,
  // The id of the last question with choices, and when it ended.
  last_asked: (Int, Int)? = none,
  soon_until: Int = 0,
  verdict: Verdict = :nothing,
  passed_over: List<Int> = [],
  ending: Ending = :hung_up,
}

// Calls start at question 0, and there's no question 3, so a link to that hangs up.
pub fn run_model(menu: Menu, caller: Caller) -> Model {
  var model = Model {
    caller,
    limit: menu.limit.map(limit => Int(limit)),
    moments: caller.presses.map(press => if press.cue == :start {
      some(Int(press.wait))
    } else {
      none
    }),
    fates: List.filled(caller.presses.size, Fate.on_the_line),
    flags: List<Flag?>.filled(caller.presses.size, none),
  }

  var misses = [0; 3], id = 0
  while id < 3 and misses[id] < 3 and not model.is_time_up() {
    question = menu.questions[id]
    start = model.now
    answer = model.ask(question)
    model.judge(question, start)
    if answer is none { misses[id] += 1 } else { misses = [0; 3] }
    id = (if answer is some(choice) { choice.next } else { question.otherwise }) else 3
  }

  if id < 3 and model.ending == :hung_up {
    model.ending = if misses[id] == 3 { :gave_up } else { :out_of_time }
  }

  model
}

fn Model.is_time_up(self) -> Bool { @limit is some(limit) and @now >= limit }

fn Model.ask(edit self, question: Question) -> Choice? {
  @soon_until = if @last_asked is some((id, end)) and id != question.id { end + 10 } else { 0 }
  while question.starts_fresh and @queue.pop() is some(i) {
    @fates[i] = :ignored(@turn, :forgotten)
  }

  var answer: Choice? = none
  for block in question.blocks {
    for tenth in 0..block.length {
      if answer is not none and block.kind != :warning { break }
      if @is_time_up() {
        @ending = :out_of_time
        if block.kind != :warning { break }
      }

      if @tick(question, block) is some(choice) {
        answer = choice
      } else if tenth == 0 {
        @hear_begin(question.id, block.id)
      }
    }
  }

  @route.push((question, @now))
  if question.choices.size > 0 { @last_asked = (question.id, @now) }
  @turn += 1
  answer
}

fn Model.tick(edit self, question: Question, block: Block) -> Choice? {
  since_start = @now - (@route.last()?.1 else 0)
  tenth = Tenth { question, block, since_start, is_soon: @now < @soon_until }
  for i in 0..@fates.size {
    if block.rule == :counted and @take_queued(tenth) is some(choice) { return choice }
    if @fates[i] != :on_the_line or @moments[i] != @now - 2 * @caller.delay { continue }

    @fates[i] = match (block.rule, block.kind) {
      (:ignored, :phrase) => :ignored(@turn, :during_phrase)
      (:ignored, :warning) => :ignored(@turn, :during_warning)
      (:ignored, _) => :ignored(@turn, :during_silence)
      else => :remembered
    }

    if block.rule != :ignored { @queue.push(i) }
  }

  if block.rule == :counted and @take_queued(tenth) is some(choice) { return choice }
  @tape.push(tenth)
  @now += 1
  none
}

fn Model.take_queued(edit self, playing: Tenth) -> Choice? {
  while not @queue.is_empty() {
    i = @queue.remove(0)
    choice = playing.question.choices.get(Int(@caller.presses[i].phone_key))
    @fates[i] = if choice is none { :ignored(@turn, :not_a_choice) } else { :used(@turn) }
    chosen = choice else continue

    heard = @tape.get(@moment_of(i)) else playing
    if heard.is_soon { @flags[i] = :too_soon }
    if heard.question.id != playing.question.id { @flags[i] = :crossed }
    @accounts[i] = @account_of(i, chosen, heard, playing)
    return choice
  }

  none
}

// The first tenth of a block has just been played.
fn Model.hear_begin(edit self, question_id: Int, block_id: Int) {
  @begun.push((question_id, block_id))
  nth = @begun.count(ids => ids == (question_id, block_id))
  cue = ClipCue { question_id, block_id, nth }
  @tape[@now - 1].begins = cue
  for i, press in @caller.presses {
    moment = @now - 1 + press.wait
    if press.cue == :clip(cue) and moment <= 18_000 { @moments[i] = moment }
  }
}

fn Model.moment_of(self, i: Int) -> Int { @moments[i] else panic("it has been made") }

// The question has just been played, from `start`.
fn Model.judge(edit self, question: Question, start: Int) {
  is_goal = question.id == @caller.goal
  if @verdict != :nothing or not (is_goal or question.is_advice) { return }

  heard = @tape[start..].count(tenth => tenth.block.kind == :phrase)
  in_all = question.blocks.sum(block => if block.kind == :phrase { Int(block.length) } else { 0 })
  if heard >= 10 or heard == in_all {
    @verdict = if is_goal { :right } else { :wrong }
  } else {
    @passed_over.push(@turn - 1)
  }
}

// The model's tape has what was heard at each tenth. This goes back along it from a press.
pub fn Model.usual_cue(self, heard: Int) -> (Cue, Int) {
  for time in reverse 0..min(heard, @tape.size) {
    tenth = @tape[time]
    cue = tenth.begins else continue
    if heard - (time - tenth.since_start) >= 10 { return (:clip(cue), heard - time) }
  }

  (:start, heard)
}

pub fn Model.sentence_for(self, i: Int) -> Text {
  match @fates[i] {
    :on_the_line => "The call was over before it arrived."
    :remembered => "It was remembered, but the call ended before anything listened for it."
    :used(_) => @accounts.get(i) else panic("a used press has its account")
    :ignored(turn, reason) => wording(reason).replace("…", @route[turn].0.name)
  }
}

table wording(reason: Reason) -> Str {
  :during_phrase  => "It arrived during a phrase in “…” that can’t be interrupted."
  :during_warning => "It arrived during a safety warning in “…”."
  :during_silence => "It arrived during a silence in “…”, when nothing was listening."
  :not_a_choice   => "This key isn’t a choice in “…”."
  :forgotten      => "It was remembered, but “…” forgets earlier presses."
}

fn Model.account_of(self, i: Int, choice: Choice, heard: Tenth, playing: Tenth) -> Text {
  var taken = "taken as {choice.meaning} in “{playing.question.name}”"
  wait = @now - 2 * @caller.delay - @moment_of(i)
  if wait != 0 { taken = "remembered for {in_seconds(wait)} and {taken}" }
  match @flags[i] {
    some(:crossed) => "It was made during “{heard.question.name}”, but {taken}."
    some(:too_soon) =>
      "It was {taken}, when the caller had heard just {in_seconds(heard.since_start)} of that."
    none => "It was {taken}."
  }
}

fn in_seconds(tenths: Int) -> Text { "{(F64(tenths) / 10.0).to_fixed(1)} s" }

// The strip's sentence, from the verdict at each moment along it. `heard` is the press's place
// there.
pub fn search_outward(verdicts: [Verdict], heard: Int) -> Text {
  is_right = verdicts[heard] == :right
  for gap in 1..=150 {
    for (moment, way) in [(heard - gap, "sooner"), (heard + gap, "later")] {
      verdict = verdicts.get(moment) else continue
      made = "Made {in_seconds(gap)} {way}, this press would"
      if is_right and verdict != :right { return "{made} lose the right advice." }
      if not is_right and verdict == :right { return "{made} get the right advice." }
    }
  }

  if is_right {
    return "The advice is right anywhere along the colored strip."
  }

  "Nowhere along the colored strip gets the right advice."
}
