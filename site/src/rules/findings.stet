// What the designer should be told about a call: its flagged presses, and how it turned out.
import ./call { Call }
import ./caller { MadePress }
import ./receiver { Outcome }
import ./turn { Turn, is_played_properly }

// Nobody can take in a question and answer it in less than a second.
pub const reaction_time = 10

// A crossed press was made during one question and applied to another. One that's too soon was made
// just after another question with choices ended, so it was probably meant for that.
pub type Flag = crossed | too_soon

// The place of the turn that the caller was hearing as they made a press that was used. On a line
// with no delay, a press ends its turn at the instant that it's made, and still belongs to that
// turn.
pub fn turn_heard(call: Call, press: MadePress, used_in: Int) -> Int {
  call.turns[..used_in].find_where(turn => press.heard < turn.end) else used_in
}

pub fn flag_of(call: Call, outcome: Outcome) -> Flag? {
  require if outcome.fate is :used(number) { 0 <= number < call.turns.size }
  claim never panics
  claim result is none or outcome.fate is :used(_)

  :used(used_in) = outcome.fate else return none
  made_in = turn_heard(call, outcome.press, used_in)
  turn = call.turns[made_in]
  if turn.question.id != call.turns[used_in].question.id { return :crossed }

  asked = try call.turns[..made_in].last_where(earlier => not earlier.question.is_message())
  if asked.question.id != turn.question.id and asked.end > outcome.press.heard - reaction_time {
    :too_soon
  } else {
    none
  }
}

// A caller hears each turn one delay after the system plays it.
pub proof fn crossed_presses_are_flagged(call: Call) {
  claim every number, used_in in call.turns {
    if used_in.answer is some(answer) {
      outcome = call.outcomes[answer.outcome]
      made_at = outcome.press.made_at(call.delay)
      every made_in in call.turns[..=number] {
        if made_in.start + call.delay <= made_at < made_in.end + call.delay {
          (flag_of(call, outcome) is some(:crossed)) == (made_in.question.id != used_in.question.id)
        }
      }
    }
  }
}

// The harm: nobody is silently taken to have answered a question that they weren't hearing.
pub proof fn unflagged_answers_were_heard(call: Call) {
  claim every used_in in call.turns {
    if used_in.answer is some(answer) {
      outcome = call.outcomes[answer.outcome]
      flag_of(call, outcome) is some(:crossed) or any turn in call.turns {
        turn.question.id == used_in.question.id and turn.start <= outcome.press.heard <= turn.end
      }
    }
  }
}

// The other harm: false alarms would teach the designer to ignore the flag.
pub proof fn timely_answers_are_not_crossed(call: Call) {
  claim every used_in in call.turns {
    if used_in.answer is some(answer) {
      outcome = call.outcomes[answer.outcome]
      outcome.press.heard < used_in.start or flag_of(call, outcome) is not some(:crossed)
    }
  }
}

// A press is too soon just if it was made during the question that took it, less than a second
// after the last question with choices ended, and that was another question.
pub proof fn soon_presses_are_flagged(call: Call) {
  claim every number, used_in in call.turns {
    if used_in.answer is some(answer) {
      outcome = call.outcomes[answer.outcome]
      heard = outcome.press.heard
      every place, made_in in call.turns[..=number] {
        if made_in.start <= heard and (heard < made_in.end or place == number) {
          (flag_of(call, outcome) is some(:too_soon))
            == (made_in.question.id == used_in.question.id and any asked in 0..place {
              is_last_with_choices(call.turns, asked, place)
                and call.turns[asked].question.id != made_in.question.id
                and heard < call.turns[asked].end + 10
            })
        }
      }
    }
  }
}

// The turn at `asked` has choices, and only messages come between it and the one at `place`.
spec fn is_last_with_choices(turns: [Turn], asked: Int, place: Int) -> Bool {
  turns[asked].question.choices.size > 0
    and every between in asked + 1..place { turns[between].question.choices.size == 0 }
}

// The harm: a press just misses one question and answers the next, and the designer isn't told.
pub proof fn near_misses_are_flagged(call: Call) {
  claim every outcome in call.outcomes {
    if outcome.fate is :used(number) {
      every asked, missed in call.turns[..number] {
        if is_last_with_choices(call.turns, asked, number)
            and missed.question.id != call.turns[number].question.id
            and missed.end <= outcome.press.heard < missed.end + 10 {
          flag_of(call, outcome) is not none
        }
      }
    }
  }
}

// The other harm: suspicion falls on a press that can't have been meant for any other question.
pub proof fn soon_presses_just_missed_another_question(call: Call) {
  claim every outcome in call.outcomes {
    if outcome.fate is :used(number) and flag_of(call, outcome) is some(:too_soon) {
      any missed in call.turns[..number] {
        missed.question.id != call.turns[number].question.id
          and missed.question.choices.size > 0
          and 0 <= outcome.press.heard - missed.end < 10
      }
    }
  }
}

pub table Verdict | label: Str {
  right           | "Right advice"
  wrong           | "Wrong advice"
  nothing         | "No advice"
  unjudged        | "No goal set"
}

// How much of a question's phrases has to be played for it to count as given.
const least_heard = 10

fn is_cut_too_short(turn: Turn) -> Bool {
  proved require is_played_properly(turn) and turn.start >= 0
  claim result == not is_heard_enough(turn)

  phrases = turn.clips.filter(clip => clip.block.kind == :phrase)
  phrases.sum(clip => clip.played()) < least_heard and phrases.any(clip => not clip.is_whole())
}

fn could_decide(turn: Turn, goal: Int?) -> Bool {
  turn.question.id == goal or turn.question.is_advice
}

fn decides(turn: Turn, goal: Int?) -> Bool {
  proved require is_played_properly(turn) and turn.start >= 0
  claim result == (gives_goal(turn, goal) or gives_advice(turn))

  could_decide(turn, goal) and not is_cut_too_short(turn)
}

// The place of the turn that decides the verdict.
fn deciding_turn(call: Call, goal: Int?) -> Int? {
  claim if result is some(place) {
    0 <= place < call.turns.size
      and (gives_goal(call.turns[place], goal) or gives_advice(call.turns[place]))
  }

  claim every earlier in 0..(result else call.turns.size) {
    not gives_goal(call.turns[earlier], goal) and not gives_advice(call.turns[earlier])
  }

  call.turns.find_where(turn => decides(turn, goal))
}

// A playing counts if a second of its phrases was played, or if none of them lost anything.
spec fn is_heard_enough(turn: Turn) -> Bool {
  opaque

  turn.clips.sum(clip => if clip.block.kind == :phrase { clip.end - clip.start } else { 0 }) >= 10
    or every clip in turn.clips {
      clip.block.kind != :phrase or clip.end == clip.start + clip.block.length
    }
}

spec fn gives_goal(turn: Turn, goal: Int?) -> Bool {
  turn.question.id == goal and is_heard_enough(turn)
}

spec fn gives_advice(turn: Turn) -> Bool { turn.question.is_advice and is_heard_enough(turn) }

// Whichever the call gives first decides: the caller's goal, or another question that's advice.
pub fn verdict_of(call: Call, goal: Int?) -> Verdict {
  claim terminates
  claim never panics
  claim (result == :unjudged) == (goal is none)

  // It's right if the call gives the goal, and no advice before that.
  claim (result == :right) == any i, turn in call.turns {
    gives_goal(turn, goal) and every earlier in 0..i { not gives_advice(call.turns[earlier]) }
  }

  // It's wrong if the call gives other advice without having given the goal.
  claim (result == :wrong)
    == (goal is not none and any i, turn in call.turns {
      gives_advice(turn) and every so_far in 0..=i { not gives_goal(call.turns[so_far], goal) }
    })

  if goal is none { return :unjudged }

  deciding = deciding_turn(call, goal) else return :nothing
  if call.turns[deciding].question.id == goal { :right } else { :wrong }
}

// The places of the turns that would have decided the verdict, but were cut too short to count.
pub fn passed_over(call: Call, goal: Int?) -> List<Int> {
  claim every i, turn in call.turns {
    result.has(i)
      == (goal is not none
        and (turn.question.id == goal or turn.question.is_advice)
        and every so_far in 0..=i {
          not gives_goal(call.turns[so_far], goal) and not gives_advice(call.turns[so_far])
        })
  }

  if goal is none { return [] }

  var places = List<Int>()
  for place in 0..(deciding_turn(call, goal) else call.turns.size) {
    if could_decide(call.turns[place], goal) { places.push(place) }
  }

  places
}

// The harms: someone who was played advice is said to have had none, or someone who was played none
// is said to have had the wrong advice.
pub proof fn advice_is_neither_hidden_nor_invented(call: Call, goal: Int?) {
  spec had_advice = any turn in call.turns { gives_advice(turn) }
  claim verdict_of(call, goal) != (if had_advice { :nothing } else { :wrong })
}

// Another harm: someone is said to have had advice, though every phrase that they reached was
// skipped.
pub proof fn skipped_advice_is_no_advice(call: Call, goal: Int?) {
  claim if verdict_of(call, goal) is :right | :wrong {
    any turn in call.turns {
      (turn.question.id == goal or turn.question.is_advice)
        and ((every block in turn.question.blocks { block.kind != :phrase })
          or any clip in turn.clips { clip.block.kind == :phrase and clip.start < clip.end })
    }
  }
}

pub fn count_flags(call: Call) -> Int {
  claim result == call.outcomes.count(outcome => mark_of(call, outcome) is :crossed | :too_soon)

  call.outcomes.count(outcome => flag_of(call, outcome) is not none)
}

// How a press is shown, in a word or two.
pub table Mark | label: Str {
  used         | "Used"
  ignored      | "Ignored"
  crossed      | "Crossed questions"
  too_soon     | "Suspiciously soon"
  not_made     | "Not made"
}

pub fn mark_of(call: Call, outcome: Outcome) -> Mark {
  require if outcome.fate is :used(number) { 0 <= number < call.turns.size }
  claim never panics
  claim result != :not_made
  claim (result == :ignored) == (outcome.fate is not :used(_))
  claim (result == :crossed) == (flag_of(call, outcome) is some(:crossed))
  claim (result == :too_soon) == (flag_of(call, outcome) is some(:too_soon))

  match flag_of(call, outcome) {
    some(:crossed) => :crossed
    some(:too_soon) => :too_soon
    none => if outcome.fate is :used(_) { :used } else { :ignored }
  }
}
