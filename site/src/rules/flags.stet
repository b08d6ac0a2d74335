// A flag tells the designer that a press was used, but perhaps not as the caller meant it.
import ./call { Call }
import ./caller { MadePress }
import ./marks { mark_of }
import ./receiver { Outcome }
import ./turn { Turn }

// Nobody can take in a question and answer it in less than a second.
pub const reaction_time = 10

// A crossed press was made during one question and applied to another. One that's too soon was made
// just after another question with choices ended, so it was probably meant for that.
pub type Flag = crossed | too_soon

// The place of the turn that the caller was hearing as they made a press that was used. On a line
// with no delay, a press ends its turn at the instant that it's made, and still belongs to that
// turn.
pub fn turn_heard(call: Call, press: MadePress, used_in: Int) -> Int {
  call.turns[..used_in].find_where(turn => press.heard < turn.end) else used_in
}

pub fn flag_of(call: Call, outcome: Outcome) -> Flag? {
  require if outcome.fate is :used(number) { 0 <= number < call.turns.size }
  claim never panics
  claim result is none or outcome.fate is :used(_)

  :used(used_in) = outcome.fate else return none
  made_in = turn_heard(call, outcome.press, used_in)
  turn = call.turns[made_in]
  if turn.question.id != call.turns[used_in].question.id { return :crossed }

  asked = try call.turns[..made_in].last_where(earlier => not earlier.question.is_message())
  if asked.question.id != turn.question.id and asked.end > outcome.press.heard - reaction_time {
    :too_soon
  } else {
    none
  }
}

pub fn count_flags(call: Call) -> Int {
  claim result == call.outcomes.count(outcome => mark_of(call, outcome) is :crossed | :too_soon)

  call.outcomes.count(outcome => flag_of(call, outcome) is not none)
}

// A caller hears each turn one delay after the system plays it.
pub proof fn crossed_presses_are_flagged(call: Call) {
  claim every number, used_in in call.turns {
    if used_in.answer is some(answer) {
      outcome = call.outcomes[answer.outcome]
      made_at = outcome.press.made_at(call.delay)
      every made_in in call.turns[..=number] {
        if made_in.start + call.delay <= made_at < made_in.end + call.delay {
          (flag_of(call, outcome) is some(:crossed)) == (made_in.question.id != used_in.question.id)
        }
      }
    }
  }
}

// The harm: nobody is silently taken to have answered a question that they weren't hearing.
pub proof fn unflagged_answers_were_heard(call: Call) {
  claim every used_in in call.turns {
    if used_in.answer is some(answer) {
      outcome = call.outcomes[answer.outcome]
      flag_of(call, outcome) is some(:crossed) or any turn in call.turns {
        turn.question.id == used_in.question.id and turn.start <= outcome.press.heard <= turn.end
      }
    }
  }
}

// The other harm: false alarms would teach the designer to ignore the flag.
pub proof fn timely_answers_are_not_crossed(call: Call) {
  claim every used_in in call.turns {
    if used_in.answer is some(answer) {
      outcome = call.outcomes[answer.outcome]
      outcome.press.heard < used_in.start or flag_of(call, outcome) is not some(:crossed)
    }
  }
}

// A press is too soon just if it was made during the question that took it, less than a second
// after the last question with choices ended, and that was another question.
pub proof fn soon_presses_are_flagged(call: Call) {
  claim every number, used_in in call.turns {
    if used_in.answer is some(answer) {
      outcome = call.outcomes[answer.outcome]
      heard = outcome.press.heard
      every place, made_in in call.turns[..=number] {
        if made_in.start <= heard and (heard < made_in.end or place == number) {
          (flag_of(call, outcome) is some(:too_soon))
            == (made_in.question.id == used_in.question.id and any asked in 0..place {
              is_last_with_choices(call.turns, asked, place)
                and call.turns[asked].question.id != made_in.question.id
                and heard < call.turns[asked].end + 10
            })
        }
      }
    }
  }
}

// The turn at `asked` has choices, and only messages come between it and the one at `place`.
spec fn is_last_with_choices(turns: [Turn], asked: Int, place: Int) -> Bool {
  turns[asked].question.choices.size > 0
    and every between in asked + 1..place { turns[between].question.choices.size == 0 }
}

// The harm: a press just misses one question and answers the next, and the designer isn't told.
pub proof fn near_misses_are_flagged(call: Call) {
  claim every outcome in call.outcomes {
    if outcome.fate is :used(number) {
      every asked, missed in call.turns[..number] {
        if is_last_with_choices(call.turns, asked, number)
            and missed.question.id != call.turns[number].question.id
            and missed.end <= outcome.press.heard < missed.end + 10 {
          flag_of(call, outcome) is not none
        }
      }
    }
  }
}

// The other harm: suspicion falls on a press that can't have been meant for any other question.
pub proof fn soon_presses_just_missed_another_question(call: Call) {
  claim every outcome in call.outcomes {
    if outcome.fate is :used(number) and flag_of(call, outcome) is some(:too_soon) {
      any missed in call.turns[..number] {
        missed.question.id != call.turns[number].question.id
          and missed.question.choices.size > 0
          and 0 <= outcome.press.heard - missed.end < 10
      }
    }
  }
}
