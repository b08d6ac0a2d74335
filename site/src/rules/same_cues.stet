// Two calls that play alike until some time give the caller the same cues until then.
// `same_onsets` shows that the same clips begin, and `same_cue` that each cue is heard at one
// moment in both. The rest are their steps.
part of call

// The clips that begin before `time`.
spec fn early(onsets: [Onset], time: Int) -> [Onset] { onsets.filter(onset => onset.start < time) }

proof fn same_onsets(a: Call, b: Call, time: Int) {
  require plays_like(a, b, time) and plays_like(b, a, time)
  claim early(a.hearings.onsets(), time) == early(b.hearings.onsets(), time)

  same_onsets_so_far(a, b, max(a.turns.size, b.turns.size), time)
}

spec fn onsets_so_far(call: Call, count: Int) -> [Onset] {
  call.turns[..min(count, call.turns.size)].flat_map(onsets_in)
}

proof fn same_onsets_so_far(a: Call, b: Call, count: Int, time: Int) {
  require plays_like(a, b, time) and plays_like(b, a, time) and count >= 0
  claim early(onsets_so_far(a, count), time) == early(onsets_so_far(b, count), time)

  if count == 0 { return }
  number = count - 1
  same_onsets_so_far(a, b, number, time)
  one_more_turn_of_onsets(a, number, time)
  one_more_turn_of_onsets(b, number, time)
  if number < a.turns.size and a.turns[number].start < time {
    same_onsets_in(a.turns[number], b.turns[number], a.turns[number].clips.size, time)
  }
}

proof fn one_more_turn_of_onsets(call: Call, number: Int, time: Int) {
  require number >= 0

  spec before = early(onsets_so_far(call, number), time)
  claim early(onsets_so_far(call, number + 1), time)
    == if number < call.turns.size and call.turns[number].start < time {
      before + early(onsets_in(call.turns[number]), time)
    } else {
      before
    }

  turn = call.turns.get(number) else return
  onsets_are_within(turn, turn.clips.size)
  prove if turn.start >= time { early(onsets_in(turn), time).size == 0 }
}

// The onsets among the first `count` clips.
spec fn first_onsets(turn: Turn, count: Int) -> [Onset] {
  onsets_in(Turn { ..turn, clips: turn.clips[..count] })
}

proof fn one_more_onset(turn: Turn, k: Int) {
  require 0 <= k < turn.clips.size

  spec clip = turn.clips[k]
  claim first_onsets(turn, k + 1)
    == if clip.start < clip.end {
      first_onsets(turn, k) + [onset_of(clip, turn)]
    } else {
      first_onsets(turn, k)
    }
}

proof fn same_onsets_in(first: Turn, second: Turn, count: Int, time: Int) {
  require is_played_properly(first) and is_played_properly(second)
  require is_same_until(first, second, time) and 0 <= count <= first.clips.size
  claim early(first_onsets(first, count), time) == early(first_onsets(second, count), time)

  if count == 0 { return }
  same_onsets_in(first, second, count - 1, time)
  one_more_onset(first, count - 1)
  one_more_onset(second, count - 1)
}

// Each clip begins after the one before it, from `from` until `to`.
spec fn rise_within(onsets: [Onset], from: Int, to: Int) -> Bool {
  every later, onset in onsets {
    from <= onset.start < to and every earlier in 0..later { onsets[earlier].start < onset.start }
  }
}

proof fn onsets_are_within(turn: Turn, count: Int) {
  require is_played_properly(turn) and 0 <= count <= turn.clips.size
  claim rise_within(
    first_onsets(turn, count),
    turn.start,
    if count == 0 { turn.start } else { turn.clips[count - 1].end },
  )

  if count == 0 { return }
  onsets_are_within(turn, count - 1)
}

proof fn onsets_rise(call: Call, count: Int) {
  require 0 <= count <= call.turns.size
  claim rise_within(
    onsets_so_far(call, count),
    0,
    if count == 0 { 0 } else { call.turns[count - 1].end },
  )

  if count == 0 { return }
  turn = call.turns[count - 1]
  onsets_rise(call, count - 1)
  onsets_are_within(turn, turn.clips.size)
  prove onsets_so_far(call, count) == onsets_so_far(call, count - 1) + onsets_in(turn)
}

proof fn early_ones_come_first(onsets: [Onset], length: Int, time: Int) {
  require rise_within(onsets, 0, length)

  spec count = early(onsets, time).size
  claim early(onsets, time) == onsets[..count]
  claim every i, onset in onsets { (onset.start < time) == (i < count) }

  last = onsets.last() else return
  early_ones_come_first(onsets[..onsets.size - 1], length, time)
  prove onsets == onsets[..onsets.size - 1] + [last]
}

// Which time a clip is heard depends only on the clips before it.
proof fn same_hearings(a: Hearings, b: Hearings, count: Int) {
  require 0 <= count <= min(a.all.size, b.all.size)
  require every i in 0..count { a.onsets()[i] == b.onsets()[i] }
  claim a.all[..count] == b.all[..count]

  if count == 0 { return }
  same_hearings(a, b, count - 1)
}

// A cue that `a` hears before `time` is heard at the same moment in `b`.
proof fn same_cue(a: Call, b: Call, cue: Cue, time: Int) {
  require early(a.hearings.onsets(), time) == early(b.hearings.onsets(), time)
  require start_in(a.hearings.all, cue) is some(start) and start < time
  claim start_in(b.hearings.all, cue) == start_in(a.hearings.all, cue)

  onsets_rise(a, a.turns.size)
  onsets_rise(b, b.turns.size)
  early_ones_come_first(a.hearings.onsets(), a.length, time)
  early_ones_come_first(b.hearings.onsets(), b.length, time)
  count = early(a.hearings.onsets(), time).size
  same_hearings(a.hearings, b.hearings, count)
}
