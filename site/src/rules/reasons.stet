// What has to be so for a press's fate to be the true one. This looks only at what was played, and
// at when the press arrived. It shares no code with the receiver, which it judges.
import ./block { Kind }
import ./call { Call }
import ./caller { Delay }
import ./menu { PhoneKey, Question }
import ./receiver { Outcome }
import ./turn { Clip, Turn, is_accounted_for, is_played_properly }

part reasons_proof

pub spec fn arrival_of(outcome: Outcome, delay: Delay) -> Int { outcome.press.heard + 2 * delay }

pub spec fn offers(question: Question, phone_key: PhoneKey) -> Bool {
  any choice in question.choices { choice.phone_key == phone_key }
}

// The turns have been played up to `now`.
pub spec fn has_true_fate(outcome: Outcome, delay: Delay, turns: [Turn], now: Int) -> Bool {
  arrival = arrival_of(outcome, delay)
  match outcome.fate {
    :on_the_line => arrival >= now
    :remembered => arrival < now and every turn in turns { outlasts_turn(arrival, turn) }
    :used(number) | :ignored(number, _) => 0 <= number < turns.size
      and (every earlier in 0..number { outlasts_turn(arrival, turns[earlier]) })
      and is_settled_in(outcome, delay, turns[number])
  }
}

// The turn uses the press, or else ignores it for the reason that's given.
pub spec fn is_settled_in(outcome: Outcome, delay: Delay, turn: Turn) -> Bool {
  arrival = arrival_of(outcome, delay)
  is_offered = offers(turn.question, outcome.press.phone_key)
  match outcome.fate {
    :on_the_line | :remembered => false
    :used(_) => is_offered and is_listened_to(arrival, turn) and stops_listening(arrival, turn)
    :ignored(_, :not_a_choice) => not is_offered and is_listened_to(arrival, turn)
    :ignored(_, :during_phrase) => is_ignored_by(:phrase, arrival, turn)
    :ignored(_, :during_warning) => is_ignored_by(:warning, arrival, turn)
    :ignored(_, :during_silence) => is_ignored_by(:silence, arrival, turn)
    :ignored(_, :forgotten) => is_forgotten(arrival, turn)
  }
}

// This settles the ties that the reasons leave open, for the press at `position`. Those before the
// one that answers are dealt with before the answer, and no later one is listened to.
pub spec fn is_taken_in_turn(position: Int, outcome: Outcome, delay: Delay, turn: Turn) -> Bool {
  answer = turn.answer else return true
  arrival = arrival_of(outcome, delay)
  match outcome.fate {
    :on_the_line | :remembered => true
    :used(_) => turn.question.choice_for(outcome.press.phone_key) == answer.choice
      and any place in 0..turn.clips.size { is_answered_in(place, arrival, turn) }
    :ignored(_, :not_a_choice) => position < answer.outcome
    :ignored(_, _) => position > answer.outcome or arrival < answer.at
  }
}

// The clip at `place` is the first to be cut short, and that's as soon as the press is there for
// it.
pub spec fn is_answered_in(place: Int, arrival: Int, turn: Turn) -> Bool {
  clip = turn.clips[place]
  clip.block.rule == :counted
    and is_short(clip)
    and clip.end == max(clip.start, arrival)
    and clip.end == turn.answer?.at
    and every earlier in 0..place {
      not is_short(turn.clips[earlier]) and outlasts_clip(arrival, turn.clips[earlier])
    }
}

pub spec fn is_short(clip: Clip) -> Bool { clip.end < clip.start + clip.block.length }

spec fn is_ignored_by(kind: Kind, arrival: Int, turn: Turn) -> Bool {
  any clip in turn.clips {
    clip.start <= arrival < clip.end and clip.block.kind == kind and clip.block.rule == :ignored
  }
}

spec fn is_forgotten(arrival: Int, turn: Turn) -> Bool {
  turn.question.starts_fresh and arrival < turn.start
}

// The press arrives while presses count, or waits until they do.
spec fn is_listened_to(arrival: Int, turn: Turn) -> Bool {
  not is_forgotten(arrival, turn) and any i, clip in turn.clips {
    listens_to(arrival, clip, turn)
      and every earlier in 0..i { outlasts_clip(arrival, turn.clips[earlier]) }
  }
}

spec fn listens_to(arrival: Int, clip: Clip, turn: Turn) -> Bool {
  moment = max(arrival, clip.start)
  clip.block.rule == :counted
    and arrival < clip.start + clip.block.length
    and if turn.answer is some(answer) { moment <= answer.at } else { moment < clip.end }
}

// Once the press has arrived, nothing plays that it could interrupt.
spec fn stops_listening(arrival: Int, turn: Turn) -> Bool {
  turn.answer is not none
    and every clip in turn.clips { clip.block.rule != :counted or outlasts_clip(arrival, clip) }
}

// Nothing in the turn would use, ignore or forget a press that arrives at this time.
pub spec fn outlasts_turn(arrival: Int, turn: Turn) -> Bool {
  not is_forgotten(arrival, turn) and every clip in turn.clips { outlasts_clip(arrival, clip) }
}

spec fn outlasts_clip(arrival: Int, clip: Clip) -> Bool {
  match clip.block.rule {
    :remembered => true
    :ignored => not (clip.start <= arrival < clip.end)
    :counted => clip.end <= arrival or clip.end == clip.start
  }
}

// The harm: the system plays on past a good key, though presses count there. A press that arrives
// at a clip's first instant may be the one that ended the clip before, so only `has_true_fate`
// covers it.
pub proof fn no_choice_is_talked_over(call: Call) {
  claim every outcome in call.outcomes {
    every turn in call.turns {
      every clip in turn.clips {
        if clip.block.rule == :counted and clip.start < arrival_of(outcome, call.delay) < clip.end {
          not offers(turn.question, outcome.press.phone_key)
        }
      }
    }
  }
}

// The other harm: a press chooses the crop, though it came partway through a clip that ignores
// presses.
pub proof fn deaf_clips_stay_deaf(call: Call) {
  claim every outcome in call.outcomes {
    every number, turn in call.turns {
      every clip in turn.clips {
        if clip.block.rule == :ignored and clip.start < arrival_of(outcome, call.delay) < clip.end {
          outcome.fate is :ignored(ignored_in, :during_phrase | :during_warning | :during_silence)
            and ignored_in == number
        }
      }
    }
  }
}

// Two of the reasons begin "It was remembered".
pub proof fn remembered_presses_met_a_clip_that_remembers(call: Call) {
  claim every outcome in call.outcomes {
    if outcome.fate is :remembered | :ignored(_, :forgotten) {
      any turn in call.turns {
        any clip in turn.clips {
          clip.block.rule == :remembered
            and clip.start <= arrival_of(outcome, call.delay) < clip.end
        }
      }
    }
  } by {
    some_clip_is_playing(call, arrival_of(outcome, call.delay))
  }
}
