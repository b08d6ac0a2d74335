// Cues only decide when presses are made. The rules leave no other choice, so two calls through one
// menu with the same keys at the same moments are the same call.
part of call

// `timed` has the presses that `caller` makes, at the same moments, but timed from the start.
pub proof fn cues_only_set_the_moments(menu: Menu, caller: Caller, timed: Caller) {
  spec cued = replay(menu, caller)
  spec plain = replay(menu, timed)

  require timed.delay == caller.delay and timed.presses.size == cued.outcomes.size
  require every i, outcome in cued.outcomes {
    made = outcome.press
    timed.presses[i]
      == Press { id: made.id, phone_key: made.phone_key, cue: :start, wait: made.heard }
  }

  claim plain.turns == cued.turns and plain.length == cued.length and plain.ending == cued.ending
  claim plain.outcomes.size == cued.outcomes.size
  claim every i, outcome in cued.outcomes {
    plain.outcomes[i] == Outcome { ..outcome, press: MadePress { ..outcome.press, place: i } }
  }

  // `timed` lists its presses in the order that they're taken, so each keeps its position.
  prove plain.outcomes.size == cued.outcomes.size
  prove every i in 0..plain.outcomes.size { plain.outcomes[i].press.place == i } by {
    places_rise(plain.outcomes, 0, i)
    places_rise(plain.outcomes, i, plain.outcomes.size - 1)
  }

  // This is after both calls, and after every press.
  time = cued.length + plain.length + 18_001
  prove are_alike_until(cued, plain, time)
  prove follows(cued, menu) and follows(plain, menu)
  agree_so_far(menu, cued, plain, cued.turns.size, time)
  agree_so_far(menu, plain, cued, plain.turns.size, time)
  prove plain.turns == cued.turns
}

proof fn places_rise(outcomes: [Outcome], from: Int, to: Int) {
  require 0 <= from <= to < outcomes.size
  require every i in 1..outcomes.size { outcomes[i - 1].press.place < outcomes[i].press.place }
  claim outcomes[to].press.place - outcomes[from].press.place >= to - from

  if from < to { places_rise(outcomes, from, to - 1) }
}
