// The rules leave no choice. So if two calls through one menu have the same keys at the same
// moments until some time, and no limit tells them apart by then, they're the same until that time.
part of call

spec fn follows(call: Call, menu: Menu) -> Bool {
  call.ending == ending_after(menu, call.turns, call.limit) and every i, turn in call.turns {
    due_after(menu, call.turns[..i]) == turn.question
      and misses(call.turns[..i], turn.question.id) < 3
  }
}

spec fn are_alike_until(a: Call, b: Call, time: Int) -> Bool {
  a.delay == b.delay
    and min(a.limit else time, time) == min(b.limit else time, time)
    and shares_presses(a, b, time)
    and shares_presses(b, a, time)
}

// Each press that `a` makes before `time` is in `b` too, at the same position.
spec fn shares_presses(a: Call, b: Call, time: Int) -> Bool {
  every i, outcome in a.outcomes {
    if outcome.press.heard < time {
      i < b.outcomes.size
        and outcome.press.heard == b.outcomes[i].press.heard
        and outcome.press.phone_key == b.outcomes[i].press.phone_key
    }
  }
}

// Whatever the first `count` turns of `a` did with a press, `b` did too.
spec fn shares_fates(a: Call, b: Call, count: Int) -> Bool {
  every i, outcome in a.outcomes {
    if is_settled_by(outcome.fate, count - 1) {
      i < b.outcomes.size and outcome.fate == b.outcomes[i].fate
    }
  }
}

// By induction, the two calls agree on their first `count` turns, which are over before `time`.
proof fn agree_so_far(menu: Menu, a: Call, b: Call, count: Int, time: Int) {
  require are_alike_until(a, b, time) and follows(a, menu) and follows(b, menu)
  require 0 <= count <= a.turns.size and (count == 0 or a.turns[count - 1].end < time)
  claim count <= b.turns.size and a.turns[..count] == b.turns[..count]
  claim shares_fates(a, b, count) and shares_fates(b, a, count)

  if count == 0 { return }
  number = count - 1
  agree_so_far(menu, a, b, number, time)
  same_turn(a, b, number, time)

  // Either call may be the one that's known to have settled a press.
  one_more_turn_of_fates(a, b, number, time)
  one_more_turn_of_fates(b, a, number, time)
}

spec fn start_alike(a: Call, b: Call, number: Int, time: Int) -> Bool {
  are_alike_until(a, b, time)
    and 0 <= number < min(a.turns.size, b.turns.size)
    and shares_fates(a, b, number)
    and shares_fates(b, a, number)
    and a.turns[number].question == b.turns[number].question
    and a.turns[number].start == b.turns[number].start
    and a.turns[number].start < time
}

// Until `time`, the two turns play the same clips and take the same answer.
spec fn is_same_until(first: Turn, second: Turn, time: Int) -> Bool {
  first.question == second.question
    and first.start == second.start
    and answer_before(first, time) == answer_before(second, time)
    and every k, clip in first.clips { min(clip.end, time) == min(second.clips[k].end, time) }
}

spec fn answer_before(turn: Turn, time: Int) -> Answer? {
  if turn.answer is some(answer) and answer.at < time { answer } else { none }
}

proof fn same_turn(a: Call, b: Call, number: Int, time: Int) {
  require start_alike(a, b, number, time)

  spec first = a.turns[number]
  spec second = b.turns[number]
  claim is_same_until(first, second, time)
  claim min(first.end, time) == min(second.end, time)
  claim if first.end < time or answer_before(first, time) is not none { first == second }

  same_clips(a, b, number, first.clips.size, time)
  if answer_before(first, time) is not none {
    same_answer(a, b, number, time)
  } else if answer_before(second, time) is not none {
    same_answer(b, a, number, time)
  } else if first.end < time {
    prove every k, clip in first.clips { clip == second.clips[k] }
  }
}

proof fn same_answer(a: Call, b: Call, number: Int, time: Int) {
  require start_alike(a, b, number, time) and answer_before(a.turns[number], time) is not none
  require every k, clip in a.turns[number].clips {
    min(clip.end, time) == min(b.turns[number].clips[k].end, time)
  }

  claim a.turns[number] == b.turns[number]

  (first, second) = (a.turns[number], b.turns[number])
  answered_in_a_clip(a, number)
  answered_in_a_clip(b, number)
  place = first.clips.find_where(is_short) else never
  prove every k in 0..=place { first.clips[k] == second.clips[k] }
  clips_follow_from_answer(first, second, a.limit, b.limit, first.clips.size)
  no_later_answer(a, b, number, time)
  no_later_answer(b, a, number, time)
  prove first.answer == second.answer
}

proof fn clips_follow_from_answer(
  first: Turn,
  second: Turn,
  first_limit: CallLimit?,
  second_limit: CallLimit?,
  count: Int,
) {
  require is_played_properly(first) and is_cut_properly(first, first_limit)
  require is_played_properly(second) and is_cut_properly(second, second_limit)
  require first.question == second.question and first.start == second.start
  require first.answer is not none and first.answer?.at == second.answer?.at
  require 0 <= count <= first.clips.size
  claim every k in 0..count { first.clips[k] == second.clips[k] }

  if count > 0 {
    clips_follow_from_answer(first, second, first_limit, second_limit, count - 1)
  }
}

// An answer is taken at the end of the first clip that's cut short, unless the limit cut that.
proof fn answered_in_a_clip(call: Call, number: Int) {
  require 0 <= number < call.turns.size

  spec turn = call.turns[number]
  spec cut_at = turn.clips.first_where(is_short)?.end
  claim if turn.answer is some(answer) { cut_at == answer.at }
  claim if turn.answer is none and cut_at is some(end) { call.limit is some(last) and end >= last }
}

proof fn same_clips(a: Call, b: Call, number: Int, count: Int, time: Int) {
  require start_alike(a, b, number, time) and 0 <= count <= a.turns[number].clips.size
  claim every k in 0..count {
    min(a.turns[number].clips[k].end, time) == min(b.turns[number].clips[k].end, time)
  }

  if count == 0 { return }
  same_clips(a, b, number, count - 1, time)
  if a.turns[number].clips[count - 1].end < time { ends_no_later(a, b, number, count - 1, time) }
  if b.turns[number].clips[count - 1].end < time { ends_no_later(b, a, number, count - 1, time) }
}

// Whatever cuts or skips a clip in `a` does so in `b`.
proof fn ends_no_later(a: Call, b: Call, number: Int, k: Int, time: Int) {
  require start_alike(a, b, number, time) and 0 <= k < a.turns[number].clips.size
  require a.turns[number].clips[k].end < time
  require every earlier in 0..k {
    min(a.turns[number].clips[earlier].end, time) == min(b.turns[number].clips[earlier].end, time)
  }

  claim b.turns[number].clips[k].end <= a.turns[number].clips[k].end

  (first, second) = (a.turns[number], b.turns[number])
  prove every earlier in 0..k { first.clips[earlier] == second.clips[earlier] }
  clip = first.clips[k]
  prove second.clips[k].start == clip.start and second.clips[k].block == clip.block
  if clip.end == clip.start + clip.block.length { return }

  answer = first.answer else return
  if any earlier in 0..k { is_short(first.clips[earlier]) } { return }

  arrival = arrival_of(a.outcomes[answer.outcome], a.delay)
  prove is_answered_in(k, arrival, first)
  other = b.outcomes[answer.outcome]
  prove not is_settled_by(other.fate, number - 1)
  prove outlasts_turn(arrival, second) or is_settled_in(other, b.delay, second)
}

// `b` can't pass over the press that answers in `a`.
proof fn no_later_answer(a: Call, b: Call, number: Int, time: Int) {
  require start_alike(a, b, number, time) and answer_before(a.turns[number], time) is not none
  require a.turns[number].clips == b.turns[number].clips
  require a.turns[number].answer?.at == b.turns[number].answer?.at
  claim (b.turns[number].answer?.outcome else 0) <= (a.turns[number].answer?.outcome else 0)

  (some(first), some(second)) = (a.turns[number].answer, b.turns[number].answer) else return
  if second.outcome <= first.outcome { return }

  other = b.outcomes[first.outcome]
  prove other.fate is :ignored(settled_in, _) and settled_in == number
  prove is_settled_in(other, b.delay, b.turns[number])
  prove is_taken_in_turn(first.outcome, other, b.delay, b.turns[number])
  prove is_taken_in_turn(first.outcome, a.outcomes[first.outcome], a.delay, a.turns[number])
}

proof fn one_more_turn_of_fates(a: Call, b: Call, number: Int, time: Int) {
  require start_alike(a, b, number, time) and a.turns[number] == b.turns[number]
  require a.turns[number].end < time
  claim shares_fates(a, b, number + 1)

  prove every i, outcome in a.outcomes {
    if is_settled_by(outcome.fate, number) and not is_settled_by(outcome.fate, number - 1) {
      i < b.outcomes.size and outcome.fate == b.outcomes[i].fate
    }
  } by {
    same_fate(a, b, number, i, time)
  }
}

proof fn same_fate(a: Call, b: Call, number: Int, i: Int, time: Int) {
  require start_alike(a, b, number, time) and a.turns[number] == b.turns[number]
  require 0 <= i < a.outcomes.size and a.outcomes[i].press.heard < time
  require is_settled_by(a.outcomes[i].fate, number)
  require not is_settled_by(a.outcomes[i].fate, number - 1)
  claim a.outcomes[i].fate == b.outcomes[i].fate

  (turn, first, second) = (a.turns[number], a.outcomes[i], b.outcomes[i])
  prove is_settled_in(first, a.delay, turn) and is_taken_in_turn(i, first, a.delay, turn)
  prove not is_settled_by(second.fate, number - 1)
  prove not outlasts_turn(arrival_of(first, a.delay), turn) or turn.answer is not none
  prove is_settled_by(second.fate, number)
  prove is_settled_in(second, b.delay, turn) and is_taken_in_turn(i, second, b.delay, turn)
}
