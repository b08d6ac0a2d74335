// Until its limit, a call is what it would be with none. Cues make that circular: what's played
// decides the presses, which decide what's played. But a cued press waits at least a tenth, so the
// proof can go forward a tenth at a time. The same presses give the same playing (agreement.stet),
// that gives the same cues (same_cues.stet), and those give the same presses for one tenth more
// (same_presses.stet).
part of call

pub proof fn nothing_changes_until_the_limit(menu: Menu, caller: Caller, limit: CallLimit) {
  spec limited = replay(menu, caller)
  spec free = replay(Menu { ..menu, limit: none }, caller)

  require menu.limit == limit

  // The same questions begin, and they play the same clips and take the same answers.
  claim plays_like(limited, free, limit) and plays_like(free, limited, limit)

  // The same presses are made, at the same moments.
  claim presses_like(limited, free, limit) and presses_like(free, limited, limit)

  // Each that arrives in time has the same outcome, unless it's still remembered at the end.
  claim every i, outcome in limited.outcomes {
    if arrival_of(outcome, caller.delay) < limit and outcome.fate != :remembered {
      outcome == free.outcomes[i]
    }
  }

  // If it isn't Out of time, the limit has cost it nothing.
  claim if limited.ending != :out_of_time {
    limited.turns == free.turns and limited.ending == free.ending
  }

  same_presses_so_far(menu, caller, limited, free, limit)

  // With the same presses, each call plays whatever the other does.
  same_playing(menu, limited, free, limit)
  same_playing(menu, free, limited, limit)
  if limited.ending != :out_of_time { same_to_the_end(menu, limited, free, limit) }
  prove every i, outcome in limited.outcomes {
    if arrival_of(outcome, caller.delay) < limit and outcome.fate != :remembered {
      outcome.fate == free.outcomes[i].fate
    }
  } by {
    if outcome.fate == :on_the_line {
      same_late_fate(limited, free, i)
    } else {
      same_fate_in_time(menu, limited, free, i, limit)
    }
  }
}

// Each turn that `a` begins before `time` is in `b` too, and is the same until then.
spec fn plays_like(a: Call, b: Call, time: Int) -> Bool {
  every i, turn in a.turns {
    if turn.start < time { i < b.turns.size and is_same_until(turn, b.turns[i], time) }
  }
}

// Each press that `a` makes before `time` is made in `b` too.
spec fn presses_like(a: Call, b: Call, time: Int) -> Bool {
  every i, outcome in a.outcomes {
    if outcome.press.heard < time { i < b.outcomes.size and outcome.press == b.outcomes[i].press }
  }
}

// Both are this caller's calls through the menu, and neither has a limit before `time`.
spec fn are_replays(menu: Menu, caller: Caller, a: Call, b: Call, time: Int) -> Bool {
  follows(a, menu)
    and follows(b, menu)
    and are_on_cue(a.outcomes, caller.presses, a.hearings.all)
    and are_on_cue(b.outcomes, caller.presses, b.hearings.all)
    and a.delay == b.delay
    and time <= (a.limit else time)
    and time <= (b.limit else time)
}

proof fn same_presses_so_far(menu: Menu, caller: Caller, a: Call, b: Call, time: Int) {
  require time >= 0 and are_replays(menu, caller, a, b, time)
  claim presses_like(a, b, time) and presses_like(b, a, time)

  if time == 0 { return }
  earlier = time - 1
  same_presses_so_far(menu, caller, a, b, earlier)

  // So both play the same until a tenth ago, and give the same cues for this tenth's presses.
  same_playing(menu, a, b, earlier)
  same_playing(menu, b, a, earlier)
  same_onsets(a, b, earlier)
  makes_same_presses(caller.presses, a, b, earlier)
  makes_same_presses(caller.presses, b, a, earlier)
  same_order(a.outcomes, b.outcomes, time, max(a.outcomes.size, b.outcomes.size))
}

proof fn same_playing(menu: Menu, a: Call, b: Call, time: Int) {
  require are_alike_until(a, b, time) and follows(a, menu) and follows(b, menu)
  claim plays_like(a, b, time)

  prove every i, turn in a.turns {
    if turn.start < time { i < b.turns.size and is_same_until(turn, b.turns[i], time) }
  } by {
    begin_alike(menu, a, b, i, time)
    same_turn(a, b, i, time)
  }
}

proof fn begin_alike(menu: Menu, a: Call, b: Call, number: Int, time: Int) {
  require are_alike_until(a, b, time) and follows(a, menu) and follows(b, menu)
  require 0 <= number < a.turns.size and a.turns[number].start < time
  claim start_alike(a, b, number, time) and a.turns[..number] == b.turns[..number]

  agree_so_far(menu, a, b, number, time)
}

proof fn same_fate_in_time(menu: Menu, a: Call, b: Call, i: Int, limit: CallLimit) {
  require are_alike_until(a, b, limit) and follows(a, menu) and follows(b, menu)
  require a.limit == limit and 0 <= i < a.outcomes.size
  require arrival_of(a.outcomes[i], a.delay) < limit
  claim if is_settled_by(a.outcomes[i].fate, a.turns.size) {
    a.outcomes[i].fate == b.outcomes[i].fate
  }

  :used(number) | :ignored(number, _) = a.outcomes[i].fate else return
  begin_alike(menu, a, b, number, limit)
  same_turn(a, b, number, limit)
  if a.turns[number] == b.turns[number] {
    same_fate(a, b, number, i, limit)
  } else {
    same_fate_in_cut_turn(a, b, number, i, limit)
  }
}

// Only the limit ended this turn in `a`, so what it ignored before then, `b` did too.
proof fn same_fate_in_cut_turn(a: Call, b: Call, number: Int, i: Int, limit: CallLimit) {
  require start_alike(a, b, number, limit) and a.limit == limit
  require is_same_until(a.turns[number], b.turns[number], limit) and a.turns[number].answer is none
  require 0 <= i < a.outcomes.size and arrival_of(a.outcomes[i], a.delay) < limit
  require a.outcomes[i].fate is :ignored(settled_in, _) and settled_in == number
  claim a.outcomes[i].fate == b.outcomes[i].fate

  (cut, whole) = (a.turns[number], b.turns[number])
  (first, second) = (a.outcomes[i], b.outcomes[i])
  arrival = arrival_of(first, a.delay)
  prove arrival == arrival_of(second, b.delay)
  prove every k, clip in cut.clips {
    clip.block == whole.clips[k].block
      and min(clip.start, limit) == min(whole.clips[k].start, limit)
  }

  prove is_settled_in(first, a.delay, cut)
  prove not is_settled_by(second.fate, number - 1)
  prove not outlasts_turn(arrival, whole)
  prove is_settled_by(second.fate, number)
  prove is_settled_in(second, b.delay, whole)
}

// A press that arrives after two calls that played alike is too late for both.
proof fn same_late_fate(a: Call, b: Call, i: Int) {
  require a.turns == b.turns and a.delay == b.delay
  require 0 <= i < min(a.outcomes.size, b.outcomes.size)
  require a.outcomes[i].press == b.outcomes[i].press and a.outcomes[i].fate == :on_the_line
  claim b.outcomes[i].fate == :on_the_line
}

proof fn same_to_the_end(menu: Menu, a: Call, b: Call, limit: CallLimit) {
  require are_alike_until(a, b, limit) and follows(a, menu) and follows(b, menu)
  require a.limit == limit and b.limit is none and a.ending != :out_of_time
  claim a.turns == b.turns and a.ending == b.ending

  if a.turns.last() is some(last) {
    number = a.turns.size - 1
    begin_alike(menu, a, b, number, limit)
    same_turn(a, b, number, limit)
    if last.end >= limit and last.answer is none {
      answered_in_a_clip(b, number)
      plays_whole(last, b.turns[number], limit)
    }
  }
}

// A turn that ends by itself on the limit has no more to play without one.
proof fn plays_whole(first: Turn, second: Turn, limit: CallLimit) {
  require is_played_properly(first) and is_played_properly(second) and is_cut_properly(second, none)
  require is_same_until(first, second, limit) and first.end == limit and first.answer is none
  require every clip in first.clips { not is_short(clip) }
  require if second.answer is not none {
    any clip in second.clips { is_short(clip) }
  }

  claim first == second
}
