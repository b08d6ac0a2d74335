// Given the same cues until some time, a caller makes the same presses until a tenth after that,
// and in the same order.
part of call

// Each press that's in `these` before `time` is somewhere in `others`.
spec fn are_among(these: [Outcome], others: [Outcome], time: Int) -> Bool {
  every outcome in these {
    outcome.press.heard >= time or any other in others { other.press == outcome.press }
  }
}

proof fn makes_same_presses(presses: [Press], a: Call, b: Call, time: Int) {
  require are_on_cue(a.outcomes, presses, a.hearings.all)
  require are_on_cue(b.outcomes, presses, b.hearings.all)
  require early(a.hearings.onsets(), time) == early(b.hearings.onsets(), time)
  claim are_among(a.outcomes, b.outcomes, time + 1)

  prove every outcome in a.outcomes {
    if outcome.press.heard <= time {
      any other in b.outcomes { other.press == outcome.press }
    }
  } by {
    press = presses[outcome.press.place]
    if press.cue != :start { same_cue(a, b, press.cue, time) }
  }
}

// Both lists are in order, so the presses that they share are at the same positions.
proof fn same_order(first: [Outcome], second: [Outcome], time: Int, count: Int) {
  require are_in_order(first) and are_in_order(second) and count >= 0
  require are_among(first, second, time) and are_among(second, first, time)
  claim every i in 0..count {
    if (first.get(i)?.press.heard else time) < time
        or (second.get(i)?.press.heard else time) < time {
      first.get(i)?.press == second.get(i)?.press
    }
  }

  if count == 0 { return }
  i = count - 1
  same_order(first, second, time, i)
}
