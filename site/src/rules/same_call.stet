// Cues only decide when presses are made. The rules leave no other choice, so two calls through one
// menu with the same keys at the same moments are the same call.
part of call

// `timed` has the presses that `caller` makes, at the same moments, but timed from the start.
pub proof fn cues_only_set_the_moments(menu: Menu, caller: Caller, timed: Caller) {
  spec cued = replay(menu, caller)
  spec plain = replay(menu, timed)

  require timed.delay == caller.delay and timed.presses.size == cued.outcomes.size
  require every i, outcome in cued.outcomes {
    made = outcome.press
    timed.presses[i]
      == Press { id: made.id, phone_key: made.phone_key, cue: :start, wait: made.heard }
  }

  claim plain.turns == cued.turns and plain.length == cued.length and plain.ending == cued.ending
  claim plain.outcomes.size == cued.outcomes.size
  claim every i, outcome in cued.outcomes {
    plain.outcomes[i] == Outcome { ..outcome, press: MadePress { ..outcome.press, place: i } }
  }

  // `timed` lists its presses in the order that they're taken, so each keeps its position.
  prove plain.outcomes.size == cued.outcomes.size
  prove every i in 0..plain.outcomes.size { plain.outcomes[i].press.place == i } by {
    places_rise(plain.outcomes, 0, i)
    places_rise(plain.outcomes, i, plain.outcomes.size - 1)
  }

  shared = min(cued.turns.size, plain.turns.size)
  agree_so_far(menu, cued, plain, shared)
  prove plain.turns == cued.turns
}

proof fn places_rise(outcomes: [Outcome], from: Int, to: Int) {
  require 0 <= from <= to < outcomes.size
  require every i in 1..outcomes.size { outcomes[i - 1].press.place < outcomes[i].press.place }
  claim outcomes[to].press.place - outcomes[from].press.place >= to - from

  if from < to { places_rise(outcomes, from, to - 1) }
}

spec fn have_same_presses(a: Call, b: Call) -> Bool {
  a.delay == b.delay
    and a.limit == b.limit
    and a.outcomes.size == b.outcomes.size
    and every i, outcome in a.outcomes {
      outcome.press.heard == b.outcomes[i].press.heard
        and outcome.press.phone_key == b.outcomes[i].press.phone_key
    }
}

// The first `count` turns did the same with each press.
spec fn have_same_fates(a: Call, b: Call, count: Int) -> Bool {
  every i, outcome in a.outcomes {
    if is_settled_by(outcome.fate, count - 1) or is_settled_by(b.outcomes[i].fate, count - 1) {
      outcome.fate == b.outcomes[i].fate
    }
  }
}

// By induction, the two calls agree on their first `count` turns.
proof fn agree_so_far(menu: Menu, a: Call, b: Call, count: Int) {
  require have_same_presses(a, b) and 0 <= count <= min(a.turns.size, b.turns.size)
  require every i, turn in a.turns { due_after(menu, a.turns[..i]) == turn.question }
  require every i, turn in b.turns { due_after(menu, b.turns[..i]) == turn.question }
  claim a.turns[..count] == b.turns[..count] and have_same_fates(a, b, count)

  if count == 0 { return }
  number = count - 1
  agree_so_far(menu, a, b, number)
  same_turn(a, b, number)
  prove every i in 0..a.outcomes.size {
    if is_settled_by(a.outcomes[i].fate, number) or is_settled_by(b.outcomes[i].fate, number) {
      a.outcomes[i].fate == b.outcomes[i].fate
    }
  } by {
    // Either call may be the one that's known to have settled the press.
    same_fate(a, b, number, i)
    same_fate(b, a, number, i)
  }
}

spec fn start_alike(a: Call, b: Call, number: Int) -> Bool {
  have_same_presses(a, b)
    and 0 <= number < min(a.turns.size, b.turns.size)
    and have_same_fates(a, b, number)
    and a.turns[number].question == b.turns[number].question
    and a.turns[number].start == b.turns[number].start
}

proof fn same_turn(a: Call, b: Call, number: Int) {
  require start_alike(a, b, number)
  claim a.turns[number] == b.turns[number]

  (first, second) = (a.turns[number], b.turns[number])
  same_clips(a, b, number, first.clips.size)
  prove first.clips == second.clips
  answered_in_a_clip(a, number)
  answered_in_a_clip(b, number)
  prove first.answer?.at == second.answer?.at
  no_later_answer(a, b, number)
  no_later_answer(b, a, number)
  prove first.answer == second.answer
}

// An answer is taken at the end of the first clip that's cut short.
proof fn answered_in_a_clip(call: Call, number: Int) {
  require 0 <= number < call.turns.size

  spec turn = call.turns[number]
  claim turn.answer?.at == turn.clips.first_where(is_short)?.end
}

proof fn same_clips(a: Call, b: Call, number: Int, count: Int) {
  require start_alike(a, b, number) and 0 <= count <= a.turns[number].clips.size
  claim every k in 0..count { a.turns[number].clips[k] == b.turns[number].clips[k] }

  if count == 0 { return }
  same_clips(a, b, number, count - 1)
  ends_no_later(a, b, number, count - 1)
  ends_no_later(b, a, number, count - 1)
}

// Whatever cuts or skips a clip in `a` does so in `b`.
proof fn ends_no_later(a: Call, b: Call, number: Int, k: Int) {
  require start_alike(a, b, number) and 0 <= k < a.turns[number].clips.size
  require every earlier in 0..k {
    a.turns[number].clips[earlier] == b.turns[number].clips[earlier]
  }

  claim b.turns[number].clips[k].end <= a.turns[number].clips[k].end

  (first, second) = (a.turns[number], b.turns[number])
  clip = first.clips[k]
  prove second.clips[k].start == clip.start and second.clips[k].block == clip.block
  if clip.end == clip.start + clip.block.length { return }

  answer = first.answer else never
  if any earlier in 0..k { is_short(first.clips[earlier]) } { return }

  arrival = arrival_of(a.outcomes[answer.outcome], a.delay)
  other = b.outcomes[answer.outcome]
  prove is_answered_in(k, arrival, first)
  prove not is_settled_by(other.fate, number - 1)
  prove outlasts_turn(arrival, second) or is_settled_in(other, b.delay, second)
}

// `b` can't pass over the press that answers in `a`.
proof fn no_later_answer(a: Call, b: Call, number: Int) {
  require start_alike(a, b, number)
  require a.turns[number].clips == b.turns[number].clips
  require a.turns[number].answer?.at == b.turns[number].answer?.at
  claim (b.turns[number].answer?.outcome else 0) <= (a.turns[number].answer?.outcome else 0)

  (some(first), some(second)) = (a.turns[number].answer, b.turns[number].answer) else return
  if second.outcome <= first.outcome { return }

  other = b.outcomes[first.outcome]
  prove other.fate is :ignored(settled_in, _) and settled_in == number
  prove is_settled_in(other, b.delay, b.turns[number])
  prove is_taken_in_turn(first.outcome, other, b.delay, b.turns[number])
  prove is_taken_in_turn(first.outcome, a.outcomes[first.outcome], a.delay, a.turns[number])
}

proof fn same_fate(a: Call, b: Call, number: Int, i: Int) {
  require start_alike(a, b, number) and a.turns[number] == b.turns[number]
  require 0 <= i < a.outcomes.size
  claim if is_settled_by(a.outcomes[i].fate, number) { a.outcomes[i].fate == b.outcomes[i].fate }

  (turn, first, second) = (a.turns[number], a.outcomes[i], b.outcomes[i])
  if not is_settled_by(first.fate, number) or is_settled_by(first.fate, number - 1) { return }

  prove is_settled_in(first, a.delay, turn) and is_taken_in_turn(i, first, a.delay, turn)
  prove is_settled_by(second.fate, number) and not is_settled_by(second.fate, number - 1)
  prove is_settled_in(second, b.delay, turn) and is_taken_in_turn(i, second, b.delay, turn)
}
