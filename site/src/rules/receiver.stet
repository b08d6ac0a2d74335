// The receiver is the part of the system that hears key tones, and decides what becomes of each.
import ./block { Block, Kind }
import ./caller { Delay, MadePress }
import ./menu { Choice, Question }
import ./reasons { arrival_of, offers }

pub type Reason = during_phrase | during_warning | during_silence | not_a_choice | forgotten

// A turn is one playing of a question, and is known by its place in the call. A press that's still
// on the line or remembered when the call ends was ignored, for that reason.
pub type Fate = on_the_line | remembered | used(turn: Int) | ignored(turn: Int, reason: Reason)

pub data Outcome { press: MadePress, fate: Fate = :on_the_line }

// `outcome` is the position of the press that gave this answer, and `at` is when it was taken.
pub data Answer { outcome: Int, choice: Choice, at: Int }

table reason_during(kind: Kind) -> Reason {
  :phrase             => :during_phrase
  :warning            => :during_warning
  :silence or :window => :during_silence
}

// Deals with the presses that are remembered or that arrive during a block, oldest first, and stops
// at the first that answers the question. Without an answer, the block plays until `end`.
pub fn receive(
  edit outcomes: List<Outcome>,
  delay: Delay,
  turn: Int,
  question: Question,
  block: Block,
  start: Int,
  end: Int,
) -> Answer? {
  proved require start < end

  claim outcomes.size == old outcomes.size
  claim every i, outcome in outcomes { outcome.press == (old outcomes)[i].press }
  claim every i, outcome in outcomes {
    result?.outcome == i or has_same_use(outcome.fate, (old outcomes)[i].fate)
  }

  claim used_presses(outcomes) == used_presses(old outcomes) + if result is none { 0 } else { 1 }
  claim if result is some(answer) {
    block.rule == :counted
      and start <= answer.at < end
      and question.choices.has(answer.choice)
      and is_given_by(answer, outcomes, delay, turn)
      and (old outcomes)[answer.outcome].fate is not :used(_)
  }

  // There's an answer whenever presses count, and one that's a choice is waiting or arrives in
  // time.
  spec has_choice = any outcome in old outcomes {
    outcome.fate is :on_the_line | :remembered
      and arrival_of(outcome, delay) < end
      and offers(question, outcome.press.phone_key)
  }

  claim (result is not none) == (block.rule == :counted and has_choice)

  // It deals with each press up to the one that answers, and leaves the rest alone.
  claim every i, outcome in outcomes {
    before = (old outcomes)[i]
    if i <= (result?.outcome else i) {
      is_received(before, outcome.fate, delay, turn, question, block, end)
    } else {
      outcome.fate == before.fate
    }
  }

  claim if result is some(answer) {
    answer.at == max(start, arrival_of(outcomes[answer.outcome], delay))
      and question.choice_for(outcomes[answer.outcome].press.phone_key) == answer.choice
  }

  for i in 0..outcomes.size {
    (press, fate) = (outcomes[i].press, outcomes[i].fate)
    has_arrived = fate is :on_the_line | :remembered and press.arrives_at(delay) < end
    if not has_arrived { continue }

    match block.rule {
      :remembered => outcomes[i].fate = :remembered
      :ignored => if fate is :on_the_line {
        outcomes[i].fate = :ignored(turn, reason_during(block.kind))
      }
      :counted => if question.choice_for(press.phone_key) is some(choice) {
        outcomes[i].fate = :used(turn)
        return Answer { outcome: i, choice, at: max(start, press.arrives_at(delay)) }
      } else {
        outcomes[i].fate = :ignored(turn, :not_a_choice)
      }
    }
  }

  none
}

// Whether the block is answered at its very first instant, and so is skipped.
pub fn is_answered_at_once(
  outcomes: [Outcome],
  delay: Delay,
  question: Question,
  block: Block,
  start: Int,
) -> Bool {
  claim result
    == (block.rule == :counted and any outcome in outcomes {
      outcome.fate is :on_the_line | :remembered
        and arrival_of(outcome, delay) <= start
        and offers(question, outcome.press.phone_key)
    })

  block.rule == :counted
    and outcomes.any(
      outcome => outcome.fate is :on_the_line | :remembered
        and outcome.press.arrives_at(delay) <= start
        and question.choice_for(outcome.press.phone_key) is not none
    )
}

pub fn forget(edit outcomes: List<Outcome>, turn: Int) {
  claim outcomes.size == old outcomes.size
  claim every i, outcome in outcomes { outcome.press == (old outcomes)[i].press }
  claim every i, outcome in outcomes {
    before = (old outcomes)[i].fate
    outcome.fate == if before is :remembered { :ignored(turn, :forgotten) } else { before }
  }

  for edit outcome in outcomes {
    if outcome.fate is :remembered { outcome.fate = :ignored(turn, :forgotten) }
  }
}

// `fate` is what a block makes of one press.
spec fn is_received(
  before: Outcome,
  fate: Fate,
  delay: Delay,
  turn: Int,
  question: Question,
  block: Block,
  end: Int,
) -> Bool {
  if before.fate is not :on_the_line | :remembered or arrival_of(before, delay) >= end {
    return fate == before.fate
  }

  is_offered = offers(question, before.press.phone_key)
  match fate {
    :on_the_line => false
    :remembered => block.rule == :remembered or (block.rule == :ignored and before.fate == fate)
    :used(number) => number == turn and block.rule == :counted and is_offered
    :ignored(number, :not_a_choice) => number == turn and block.rule == :counted and not is_offered
    :ignored(number, reason) => number == turn
      and block.rule == :ignored
      and before.fate == :on_the_line
      and reason == reason_during(block.kind)
  }
}

// They're in order of time, and then in the order that they were added, so none is there twice.
pub spec fn are_in_order(outcomes: [Outcome]) -> Bool {
  every later in 0..outcomes.size {
    every earlier in 0..later {
      (first, second) = (outcomes[earlier].press, outcomes[later].press)
      first.heard < second.heard or (first.heard == second.heard and first.place < second.place)
    }
  }
}

pub spec fn used_presses(outcomes: [Outcome]) -> Int {
  outcomes.count(outcome => outcome.fate is :used(_))
}

// No press is used while an older one is still waiting.
pub spec fn are_taken_in_order(outcomes: [Outcome]) -> Bool {
  every later, outcome in outcomes {
    if outcome.fate is :used(turn) {
      every earlier in 0..later { is_settled_by(outcomes[earlier].fate, turn) }
    }
  }
}

pub spec fn is_settled_by(fate: Fate, turn: Int) -> Bool {
  match fate {
    :on_the_line | :remembered => false
    :used(number) | :ignored(number, _) => number <= turn
  }
}

// The answer comes from a press of its own key, which had arrived and is shown as used in `turn`.
pub spec fn is_given_by(answer: Answer, outcomes: [Outcome], delay: Delay, turn: Int) -> Bool {
  outcome = outcomes.get(answer.outcome) else return false
  outcome.fate is :used(used_in)
    and used_in == turn
    and outcome.press.phone_key == answer.choice.phone_key
    and arrival_of(outcome, delay) <= answer.at
}

// Both were used in the same turn, or neither was used.
pub spec fn has_same_use(a: Fate, b: Fate) -> Bool {
  a == b or (a is not :used(_) and b is not :used(_))
}
