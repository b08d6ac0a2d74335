// How a press's fate stays true as a call goes on, a clip or a turn at a time.
part of reasons

// `turn` is `so_far` with one more clip.
pub spec fn is_one_clip_on(so_far: Turn, turn: Turn) -> Bool {
  clip = turn.clips.last() else return false
  turn.clips == so_far.clips + [clip]
    and turn.question == so_far.question
    and turn.start == so_far.start
    and (every earlier in so_far.clips { earlier.end <= so_far.end })
    and (so_far.answer is none
      or (turn.answer is not none and (clip.block.rule != :counted or clip.end == clip.start)))
    and (so_far.answer?.at else so_far.end) <= (turn.answer?.at else turn.end)
}

pub proof fn after_a_clip(outcome: Outcome, delay: Delay, so_far: Turn, turn: Turn) {
  require is_one_clip_on(so_far, turn)

  spec arrival = arrival_of(outcome, delay)
  spec clip = turn.clips[so_far.clips.size]
  claim if is_settled_in(outcome, delay, so_far) { is_settled_in(outcome, delay, turn) }
  claim outlasts_turn(arrival, turn)
    == (outlasts_turn(arrival, so_far) and outlasts_clip(arrival, clip))
  claim if outlasts_turn(arrival, so_far) and listens_to(arrival, clip, turn) {
    is_listened_to(arrival, turn)
  }

  claim if outlasts_turn(arrival, turn) and turn.answer is not none {
    stops_listening(arrival, turn)
  }
}

pub proof fn after_a_turn(
  before: Outcome,
  outcome: Outcome,
  delay: Delay,
  turns: [Turn],
  turn: Turn,
) {
  require outcome.press == before.press and turn.start <= turn.end
  require every earlier in turns { is_played_properly(earlier) and earlier.end <= turn.start }
  require has_true_fate(before, delay, turns, turn.start)
  require is_accounted_for(before.fate, outcome, delay, turns.size, turn)
  claim has_true_fate(outcome, delay, turns + [turn], turn.end)
}

proof fn some_clip_is_playing(call: Call, time: Int) {
  require 0 <= time < call.length
  claim any turn in call.turns {
    any clip in turn.clips { clip.start <= time < clip.end }
  }

  turn = call.turns.first_where(other => time < other.end) else never
  clip = turn.clips.first_where(other => time < other.end) else never
  prove clip.start <= time
}
