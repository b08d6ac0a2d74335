// Until its limit, a call is what it would be with none. Cues make that circular: what's played
// decides the presses, which decide what's played. But a cued press waits at least a tenth, so the
// proof can go forward a tenth at a time.
part of call

pub proof fn nothing_changes_until_the_limit(menu: Menu, caller: Caller, limit: CallLimit) {
  spec limited = replay(menu, caller)
  spec free = replay(Menu { ..menu, limit: none }, caller)

  require menu.limit == limit

  // The same questions begin, and they play the same clips and take the same answers.
  claim plays_like(limited, free, limit) and plays_like(free, limited, limit)

  // The same presses are made, at the same moments.
  claim presses_like(limited, free, limit) and presses_like(free, limited, limit)

  // Each that arrives in time has the same outcome, unless it's still remembered at the end.
  claim every i, outcome in limited.outcomes {
    if arrival_of(outcome, caller.delay) < limit and outcome.fate != :remembered {
      outcome == free.outcomes[i]
    }
  }

  // If it isn't Out of time, the limit has cost it nothing.
  claim if limited.ending != :out_of_time {
    limited.turns == free.turns and limited.ending == free.ending
  }

  same_presses(menu, caller, limited, free, limit)

  // With the same presses, each call plays whatever the other does.
  same_playing(menu, limited, free, limit)
  same_playing(menu, free, limited, limit)
  if limited.ending != :out_of_time { same_to_the_end(menu, limited, free, limit) }
  prove every i, outcome in limited.outcomes {
    if arrival_of(outcome, caller.delay) < limit and outcome.fate != :remembered {
      outcome.fate == free.outcomes[i].fate
    }
  } by {
    if outcome.fate == :on_the_line {
      same_late_fate(limited, free, i)
    } else {
      same_fate_in_time(menu, limited, free, i, limit)
    }
  }
}

// Each turn that `a` begins before `time` is in `b` too, and is the same until then.
spec fn plays_like(a: Call, b: Call, time: Int) -> Bool {
  every i, turn in a.turns {
    if turn.start < time { i < b.turns.size and is_same_until(turn, b.turns[i], time) }
  }
}

// Each press that `a` makes before `time` is made in `b` too.
spec fn presses_like(a: Call, b: Call, time: Int) -> Bool {
  every i, outcome in a.outcomes {
    if outcome.press.heard < time { i < b.outcomes.size and outcome.press == b.outcomes[i].press }
  }
}

// Both are this caller's calls through the menu, and neither has a limit before `time`.
spec fn are_replays(menu: Menu, caller: Caller, a: Call, b: Call, time: Int) -> Bool {
  follows(a, menu)
    and follows(b, menu)
    and are_on_cue(a.outcomes, caller.presses, a.hearings.all)
    and are_on_cue(b.outcomes, caller.presses, b.hearings.all)
    and a.delay == b.delay
    and time <= (a.limit else time)
    and time <= (b.limit else time)
}

proof fn same_presses(menu: Menu, caller: Caller, a: Call, b: Call, time: Int) {
  require time >= 0 and are_replays(menu, caller, a, b, time)
  claim presses_like(a, b, time) and presses_like(b, a, time)

  if time == 0 { return }
  earlier = time - 1
  same_presses(menu, caller, a, b, earlier)
  prove are_alike_until(a, b, earlier)

  // So both play the same until a tenth ago, and give the same cues for this tenth's presses.
  same_playing(menu, a, b, earlier)
  same_playing(menu, b, a, earlier)
  same_onsets(a, b, earlier)
  makes_same_presses(caller.presses, a, b, earlier)
  makes_same_presses(caller.presses, b, a, earlier)
  same_order(a.outcomes, b.outcomes, time, max(a.outcomes.size, b.outcomes.size))
}

proof fn same_playing(menu: Menu, a: Call, b: Call, time: Int) {
  require are_alike_until(a, b, time) and follows(a, menu) and follows(b, menu)
  claim plays_like(a, b, time)

  prove every i, turn in a.turns {
    if turn.start < time { i < b.turns.size and is_same_until(turn, b.turns[i], time) }
  } by {
    begin_alike(menu, a, b, i, time)
    same_turn(a, b, i, time)
  }
}

proof fn begin_alike(menu: Menu, a: Call, b: Call, number: Int, time: Int) {
  require are_alike_until(a, b, time) and follows(a, menu) and follows(b, menu)
  require 0 <= number < a.turns.size and a.turns[number].start < time
  claim start_alike(a, b, number, time) and a.turns[..number] == b.turns[..number]

  agree_so_far(menu, a, b, number, time)
}

// The clips that begin before `time`.
spec fn early(onsets: [Onset], time: Int) -> [Onset] { onsets.filter(onset => onset.start < time) }

proof fn same_onsets(a: Call, b: Call, time: Int) {
  require plays_like(a, b, time) and plays_like(b, a, time)
  claim early(a.hearings.onsets(), time) == early(b.hearings.onsets(), time)

  same_onsets_so_far(a, b, max(a.turns.size, b.turns.size), time)
}

spec fn onsets_so_far(call: Call, count: Int) -> [Onset] {
  call.turns[..min(count, call.turns.size)].flat_map(onsets_in)
}

proof fn same_onsets_so_far(a: Call, b: Call, count: Int, time: Int) {
  require plays_like(a, b, time) and plays_like(b, a, time) and count >= 0
  claim early(onsets_so_far(a, count), time) == early(onsets_so_far(b, count), time)

  if count == 0 { return }
  number = count - 1
  same_onsets_so_far(a, b, number, time)
  one_more_turn_of_onsets(a, number, time)
  one_more_turn_of_onsets(b, number, time)
  if number < a.turns.size and a.turns[number].start < time {
    same_onsets_in(a.turns[number], b.turns[number], a.turns[number].clips.size, time)
  }
}

proof fn one_more_turn_of_onsets(call: Call, number: Int, time: Int) {
  require number >= 0

  spec before = early(onsets_so_far(call, number), time)
  claim early(onsets_so_far(call, number + 1), time)
    == if number < call.turns.size and call.turns[number].start < time {
      before + early(onsets_in(call.turns[number]), time)
    } else {
      before
    }

  turn = call.turns.get(number) else return
  onsets_are_within(turn, turn.clips.size)
  prove if turn.start >= time { early(onsets_in(turn), time).size == 0 }
}

proof fn one_more_onset(turn: Turn, k: Int) {
  require 0 <= k < turn.clips.size

  spec clip = turn.clips[k]
  claim first_onsets(turn, k + 1)
    == if clip.start < clip.end {
      first_onsets(turn, k) + [onset_of(clip, turn)]
    } else {
      first_onsets(turn, k)
    }
}

proof fn same_onsets_in(first: Turn, second: Turn, count: Int, time: Int) {
  require is_played_properly(first) and is_played_properly(second)
  require is_same_until(first, second, time) and 0 <= count <= first.clips.size
  claim early(first_onsets(first, count), time) == early(first_onsets(second, count), time)

  if count == 0 { return }
  same_onsets_in(first, second, count - 1, time)
  one_more_onset(first, count - 1)
  one_more_onset(second, count - 1)
}

// Each clip begins after the one before it, from `from` until `to`.
spec fn rise_within(onsets: [Onset], from: Int, to: Int) -> Bool {
  every later, onset in onsets {
    from <= onset.start < to and every earlier in 0..later { onsets[earlier].start < onset.start }
  }
}

proof fn onsets_are_within(turn: Turn, count: Int) {
  require is_played_properly(turn) and 0 <= count <= turn.clips.size
  claim rise_within(
    first_onsets(turn, count),
    turn.start,
    if count == 0 { turn.start } else { turn.clips[count - 1].end },
  )

  if count == 0 { return }
  onsets_are_within(turn, count - 1)
  one_more_onset(turn, count - 1)
}

proof fn onsets_rise(call: Call, count: Int) {
  require 0 <= count <= call.turns.size
  claim rise_within(
    onsets_so_far(call, count),
    0,
    if count == 0 { 0 } else { call.turns[count - 1].end },
  )

  if count == 0 { return }
  turn = call.turns[count - 1]
  onsets_rise(call, count - 1)
  onsets_are_within(turn, turn.clips.size)
  prove call.turns[..count] == call.turns[..count - 1] + [turn]
  prove onsets_so_far(call, count) == onsets_so_far(call, count - 1) + onsets_in(turn)
}

proof fn early_ones_come_first(onsets: [Onset], length: Int, time: Int) {
  require rise_within(onsets, 0, length)

  spec count = early(onsets, time).size
  claim early(onsets, time) == onsets[..count]
  claim every i, onset in onsets { (onset.start < time) == (i < count) }

  last = onsets.last() else return
  early_ones_come_first(onsets[..onsets.size - 1], length, time)
  prove onsets == onsets[..onsets.size - 1] + [last]
}

// Which time a clip is heard depends only on the clips before it.
proof fn same_hearings(a: Hearings, b: Hearings, count: Int) {
  require 0 <= count <= min(a.all.size, b.all.size)
  require every i in 0..count { a.onsets()[i] == b.onsets()[i] }
  claim a.all[..count] == b.all[..count]

  if count == 0 { return }
  same_hearings(a, b, count - 1)
}

// A cue that `a` hears before `time` is heard at the same moment in `b`.
proof fn same_cue(a: Call, b: Call, cue: Cue, time: Int) {
  require early(a.hearings.onsets(), time) == early(b.hearings.onsets(), time)
  require start_in(a.hearings.all, cue) is some(start) and start < time
  claim start_in(b.hearings.all, cue) == start_in(a.hearings.all, cue)

  onsets_rise(a, a.turns.size)
  onsets_rise(b, b.turns.size)
  early_ones_come_first(a.hearings.onsets(), a.length, time)
  early_ones_come_first(b.hearings.onsets(), b.length, time)
  count = early(a.hearings.onsets(), time).size
  same_hearings(a.hearings, b.hearings, count)
}

// Each press that's in `these` before `time` is somewhere in `others`.
spec fn are_among(these: [Outcome], others: [Outcome], time: Int) -> Bool {
  every outcome in these {
    outcome.press.heard >= time or any other in others { other.press == outcome.press }
  }
}

proof fn makes_same_presses(presses: [Press], a: Call, b: Call, time: Int) {
  require are_on_cue(a.outcomes, presses, a.hearings.all)
  require are_on_cue(b.outcomes, presses, b.hearings.all)
  require early(a.hearings.onsets(), time) == early(b.hearings.onsets(), time)
  claim are_among(a.outcomes, b.outcomes, time + 1)

  prove every outcome in a.outcomes {
    if outcome.press.heard <= time {
      any other in b.outcomes { other.press == outcome.press }
    }
  } by {
    press = presses[outcome.press.place]
    if press.cue != :start { same_cue(a, b, press.cue, time) }
  }
}

// Both lists are in order, so the presses that they share are at the same positions.
proof fn same_order(first: [Outcome], second: [Outcome], time: Int, count: Int) {
  require are_in_order(first) and are_in_order(second) and count >= 0
  require are_among(first, second, time) and are_among(second, first, time)
  claim every i in 0..count {
    if (first.get(i)?.press.heard else time) < time
        or (second.get(i)?.press.heard else time) < time {
      first.get(i)?.press == second.get(i)?.press
    }
  }

  if count == 0 { return }
  i = count - 1
  same_order(first, second, time, i)
}

proof fn same_fate_in_time(menu: Menu, a: Call, b: Call, i: Int, limit: CallLimit) {
  require are_alike_until(a, b, limit) and follows(a, menu) and follows(b, menu)
  require a.limit == limit and 0 <= i < a.outcomes.size
  require arrival_of(a.outcomes[i], a.delay) < limit
  claim if is_settled_by(a.outcomes[i].fate, a.turns.size) {
    a.outcomes[i].fate == b.outcomes[i].fate
  }

  :used(number) | :ignored(number, _) = a.outcomes[i].fate else return
  begin_alike(menu, a, b, number, limit)
  same_turn(a, b, number, limit)
  if a.turns[number] == b.turns[number] {
    same_fate(a, b, number, i, limit)
  } else {
    same_fate_in_cut_turn(a, b, number, i, limit)
  }
}

// Only the limit ended this turn in `a`, so what it ignored before then, `b` did too.
proof fn same_fate_in_cut_turn(a: Call, b: Call, number: Int, i: Int, limit: CallLimit) {
  require start_alike(a, b, number, limit) and a.limit == limit
  require is_same_until(a.turns[number], b.turns[number], limit) and a.turns[number].answer is none
  require 0 <= i < a.outcomes.size and arrival_of(a.outcomes[i], a.delay) < limit
  require a.outcomes[i].fate is :ignored(settled_in, _) and settled_in == number
  claim a.outcomes[i].fate == b.outcomes[i].fate

  (cut, whole) = (a.turns[number], b.turns[number])
  (first, second) = (a.outcomes[i], b.outcomes[i])
  arrival = arrival_of(first, a.delay)
  prove arrival == arrival_of(second, b.delay)
  prove every k, clip in cut.clips {
    clip.block == whole.clips[k].block
      and min(clip.start, limit) == min(whole.clips[k].start, limit)
  }

  prove is_settled_in(first, a.delay, cut)
  prove not is_settled_by(second.fate, number - 1)
  prove not outlasts_turn(arrival, whole)
  prove is_settled_by(second.fate, number)
  prove is_settled_in(second, b.delay, whole)
}

// A press that arrives after two calls that played alike is too late for both.
proof fn same_late_fate(a: Call, b: Call, i: Int) {
  require a.turns == b.turns and a.delay == b.delay
  require 0 <= i < min(a.outcomes.size, b.outcomes.size)
  require a.outcomes[i].press == b.outcomes[i].press and a.outcomes[i].fate == :on_the_line
  claim b.outcomes[i].fate == :on_the_line
}

proof fn same_to_the_end(menu: Menu, a: Call, b: Call, limit: CallLimit) {
  require are_alike_until(a, b, limit) and follows(a, menu) and follows(b, menu)
  require a.limit == limit and b.limit is none and a.ending != :out_of_time
  claim a.turns == b.turns and a.ending == b.ending

  if a.turns.last() is some(last) {
    number = a.turns.size - 1
    begin_alike(menu, a, b, number, limit)
    same_turn(a, b, number, limit)
    if last.end >= limit and last.answer is none {
      answered_in_a_clip(b, number)
      plays_whole(last, b.turns[number], limit)
    }
  }
}

// A turn that ends by itself on the limit has no more to play without one.
proof fn plays_whole(first: Turn, second: Turn, limit: CallLimit) {
  require is_played_properly(first) and is_played_properly(second) and is_cut_properly(second, none)
  require is_same_until(first, second, limit) and first.end == limit and first.answer is none
  require every clip in first.clips { not is_short(clip) }
  require if second.answer is not none {
    any clip in second.clips { is_short(clip) }
  }

  claim first == second
}
