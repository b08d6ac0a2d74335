// A turn is one playing of a question, from its first block until it's answered, runs out or
// meets the call limit.
import ./block { Block }
import ./caller { Delay, Press }
import ./cue { Hearings, Onset }
import ./limit { CallLimit, is_before_limit }
import ./menu { Question }
import ./reasons {
  after_a_clip, arrival_of, is_one_clip_on, is_settled_in, is_taken_in_turn, outlasts_turn,
}
import ./receiver { Answer, Fate, Outcome, are_in_order, has_same_use, is_given_by, used_presses }
import ./schedule { are_on_cue }

// A block as it was played. One that was skipped ends where it starts.
pub data Clip { block: Block, start: Int, end: Int }

pub fn Clip.played(self) -> Int { @end - @start }
pub fn Clip.is_whole(self) -> Bool { @played() == @block.length }

pub data Turn {
  question: Question,
  start: Int,
  end: Int,
  clips: List<Clip> = [],
  answer: Answer? = none,
}

// The id of the question that follows, or none to hang up.
pub fn Turn.next(self) -> Int? {
  if @answer is some(answer) { answer.choice.next } else { @question.otherwise }
}

// Whether the limit cost this turn any of a clip, or passed while a safety warning played.
pub fn Turn.overruns(self, limit: CallLimit?) -> Bool {
  last = limit else return false
  @end > last or (@answer is none and @clips.any(clip => not clip.is_whole()))
}

// Every block has its clip, the clips follow one another, and each warning has its whole length.
pub spec fn is_played_properly(turn: Turn) -> Bool {
  turn.clips.size == turn.question.blocks.size and is_played_so_far(turn)
}

spec fn is_played_so_far(turn: Turn) -> Bool {
  turn.start <= turn.end
    and turn.clips.size <= turn.question.blocks.size
    and turn.end == (turn.clips.last()?.end else turn.start)
    and (turn.answer?.at else turn.start) <= turn.end
    and turn.end - turn.start == turn.clips.sum(clip => clip.end - clip.start)
    and every i, clip in turn.clips {
      clip.block == turn.question.blocks[i]
        and clip.start == (if i == 0 { turn.start } else { turn.clips[i - 1].end })
        and clip.start <= clip.end <= clip.start + clip.block.length
        and turn.start <= clip.start
        and clip.end <= turn.end
        and (every earlier in 0..i { turn.clips[earlier].end <= clip.start })
        and (clip.block.kind != :warning or clip.end == clip.start + clip.block.length)
    }
}

// Only an answer or the limit shortens a clip, and the limit stops all but a warning. An answer is
// one of the question's own choices. It comes before the limit, and never partway through a block
// that can't be interrupted.
pub spec fn is_cut_properly(turn: Turn, limit: CallLimit?) -> Bool {
  answer = turn.answer else return every clip in turn.clips {
    whole = clip.start + clip.block.length
    if clip.block.kind == :warning or whole <= (limit else whole) {
      clip.end == whole
    } else {
      clip.end == max(clip.start, limit else whole)
    }
  }

  turn.question.choices.has(answer.choice)
    and (limit is none or answer.at < (limit else 0))
    and (any clip in turn.clips { clip.block.rule == :counted and clip.end == answer.at })
    and every clip in turn.clips {
      whole = clip.start + clip.block.length
      if clip.block.kind == :warning or whole <= answer.at {
        clip.end == whole
      } else if clip.start < answer.at {
        clip.end == answer.at and clip.block.rule == :counted
      } else {
        clip.end == clip.start
      }
    }
}

// A press that was waiting is either settled in this turn or outlasts it, and any other is left
// alone.
pub spec fn is_accounted_for(
  before: Fate,
  outcome: Outcome,
  delay: Delay,
  number: Int,
  turn: Turn,
) -> Bool {
  if before is not :on_the_line | :remembered { return outcome.fate == before }

  arrival = arrival_of(outcome, delay)
  match outcome.fate {
    :on_the_line => arrival >= turn.end
    :remembered => arrival < turn.end and outlasts_turn(arrival, turn)
    :used(settled_in) | :ignored(settled_in, _) =>
      settled_in == number and is_settled_in(outcome, delay, turn)
  }
}

// The beginnings of the clips that weren't skipped. Keep the filter and the map here: with them in
// another spec function, the lemmas that call `replay` aren't proved.
pub spec fn onsets_in(turn: Turn) -> [Onset] {
  turn.clips.filter(clip => clip.start < clip.end).map(clip => onset_of(clip, turn))
}

pub spec fn onset_of(clip: Clip, turn: Turn) -> Onset {
  Onset {
    question_id: turn.question.id,
    block_id: clip.block.id,
    start: clip.start,
    question_start: turn.start,
  }
}

// A press that's made during a turn goes in among those that were still on the line as it started.
// This is the fate, back then, of the press that's now at `position`.
pub spec fn fate_at(outcomes: [Outcome], position: Int) -> Fate {
  outcomes.get(position)?.fate else :on_the_line
}

// Each press that had arrived keeps its position, and no other arrives before `start`.
pub spec fn keeps_arrivals(
  outcomes: [Outcome],
  before: [Outcome],
  delay: Delay,
  start: Int,
) -> Bool {
  outcomes.size >= before.size and every i, outcome in outcomes {
    if fate_at(before, i) == :on_the_line {
      arrival_of(outcome, delay) >= start
    } else {
      outcome.press == before[i].press
    }
  }
}

// `number` is this turn's place in the call.
pub fn play_turn(
  edit outcomes: List<Outcome>,
  edit hearings: Hearings,
  presses: [Press],
  delay: Delay,
  number: Int,
  question: Question,
  start: Int,
  limit: CallLimit?,
) -> Turn {
  proved require start >= 0
    and are_in_order(outcomes)
    and are_on_cue(outcomes, presses, hearings.all)
  proved require every outcome in outcomes {
    outcome.fate != if arrival_of(outcome, delay) < start { :on_the_line } else { :remembered }
  }

  proved require have_arrived(outcomes, delay, start)

  claim result.question == question and result.start == start and is_played_properly(result)
  claim is_cut_properly(result, limit)
  claim are_in_order(outcomes) and are_on_cue(outcomes, presses, hearings.all)
  claim hearings.onsets() == old hearings.onsets() + onsets_in(result)
  claim keeps_arrivals(outcomes, old outcomes, delay, start)
    and have_arrived(outcomes, delay, result.end)
  claim used_presses(outcomes)
    == used_presses(old outcomes) + if result.answer is none { 0 } else { 1 }
  claim every i, outcome in outcomes {
    result.answer?.outcome == i or has_same_use(outcome.fate, fate_at(old outcomes, i))
  }

  claim if result.answer is some(answer) {
    is_given_by(answer, outcomes, delay, number)
      and fate_at(old outcomes, answer.outcome) is not :used(_)
      and are_settled(outcomes, answer.outcome)
  }

  claim every i, outcome in outcomes {
    is_accounted_for(fate_at(old outcomes, i), outcome, delay, number, result)
  }

  claim are_taken_in_turn(outcomes, old outcomes, delay, result)

  if question.starts_fresh { receiver.forget(edit outcomes, number) }

  var turn = Turn { question, start, end: start }
  for block in question.blocks {
    invariant is_played_so_far(turn) and is_cut_properly(turn, limit)
    invariant are_in_order(outcomes) and are_on_cue(outcomes, presses, hearings.all)
    invariant keeps_arrivals(outcomes, old outcomes, delay, start)
      and have_arrived(outcomes, delay, turn.end)
    invariant every i, outcome in outcomes {
      is_accounted_for(fate_at(old outcomes, i), outcome, delay, number, turn)
    }

    invariant are_taken_in_turn(outcomes, old outcomes, delay, turn)
    invariant every i, outcome in outcomes {
      if fate_at(old outcomes, i) is :on_the_line | :remembered
          and outcome.fate is :ignored(_, reason) {
        (turn.answer is not none or arrival_of(outcome, delay) < turn.end)
          and (reason != :not_a_choice or are_settled(outcomes, i))
      }
    }

    invariant if turn.answer is some(answer) { are_settled(outcomes, answer.outcome) }

    spec so_far = turn
    var clip = Clip { block, start: turn.end, end: block.end_from(turn.end) }

    // An answer or the limit skips the rest of the question, except for its safety warnings.
    is_over = turn.answer is not none or not is_before_limit(clip.start, limit)
    is_passed = is_over and block.kind != :warning
    if block.kind != :warning and limit is some(last) { clip.end = min(clip.end, last) }

    is_heard = not is_passed
      and not receiver.is_answered_at_once(outcomes, delay, question, block, clip.start)

    // A press that waits for this clip may arrive during it, so it has to be on the line first.
    if is_heard {
      onset = Onset {
        question_id: question.id,
        block_id: block.id,
        start: clip.start,
        question_start: start,
      }

      schedule.hear_clip(edit outcomes, edit hearings, presses, onset)
    }

    if is_passed {
      clip.end = clip.start
    } else if receiver.receive(edit outcomes, delay, number, question, block, clip.start, clip.end)
        is some(answer) {
      clip.end = answer.at
      turn.answer = answer
    }

    prove is_heard == (clip.start < clip.end)
    turn.end = clip.end
    turn.clips.push(clip)
    prove is_one_clip_on(so_far, turn)
    prove every i, outcome in outcomes {
      is_accounted_for(fate_at(old outcomes, i), outcome, delay, number, turn)
    } by {
      after_a_clip(outcome, delay, so_far, turn)
    }
  }

  turn
}

spec fn are_taken_in_turn(
  outcomes: [Outcome],
  before: [Outcome],
  delay: Delay,
  turn: Turn,
) -> Bool {
  every i, outcome in outcomes {
    if fate_at(before, i) is :on_the_line | :remembered {
      is_taken_in_turn(i, outcome, delay, turn)
    }
  }
}

// None of the first `count` presses is still waiting.
spec fn are_settled(outcomes: [Outcome], count: Int) -> Bool {
  every earlier in 0..count { outcomes[earlier].fate is not :on_the_line | :remembered }
}

// Nothing has become of a press that has yet to arrive.
pub spec fn have_arrived(outcomes: [Outcome], delay: Delay, now: Int) -> Bool {
  every outcome in outcomes {
    outcome.fate == :on_the_line or arrival_of(outcome, delay) <= now
  }
}
