// Puts each press on the line once its moment is known: as the call starts, or as its cue is heard.
import ./caller { MadePress, Press, latest_press }
import ./cue { Cue, Hearing, Hearings, Onset, start_in }
import ./receiver { Outcome, are_in_order, used_presses }

// A press is made its wait after its cue, if that's heard and it falls in the first 30 minutes.
pub spec fn moment_of(press: Press, heard: [Hearing]) -> Int? {
  moment = (try start_in(heard, press.cue)) + press.wait
  if moment <= 18_000 { moment } else { none }
}

// The outcomes are those of the presses that have a moment, and each is made at that moment.
pub spec fn are_on_cue(outcomes: [Outcome], presses: [Press], heard: [Hearing]) -> Bool {
  outcomes.size == presses.count(press => moment_of(press, heard) is not none)
    and (every outcome in outcomes {
      is_made_from(outcome.press, presses)
        and moment_of(presses[outcome.press.place], heard) == outcome.press.heard
    })
    and every place, press in presses {
      moment_of(press, heard) is none or any outcome in outcomes { outcome.press.place == place }
    }
}

pub spec fn is_made_from(made: MadePress, presses: [Press]) -> Bool {
  0 <= made.place < presses.size
    and made.id == presses[made.place].id
    and made.phone_key == presses[made.place].phone_key
}

// `outcomes` is `before`, apart from more presses that are made after `now`.
pub spec fn adds_later_presses(outcomes: [Outcome], before: [Outcome], now: Int) -> Bool {
  outcomes.size >= before.size and every i, outcome in outcomes {
    if i < before.size and before[i].press.heard <= now {
      outcome == before[i]
    } else {
      outcome.fate == :on_the_line and outcome.press.heard > now
    }
  }
}

pub fn start_call(presses: [Press]) -> List<Outcome> {
  claim are_in_order(result) and are_on_cue(result, presses, [])
  claim every outcome in result { outcome.fate == :on_the_line }

  var outcomes = List<Outcome>()
  make_presses(edit outcomes, presses, :start, 0)
  outcomes
}

// The caller hears a clip begin.
pub fn hear_clip(
  edit outcomes: List<Outcome>,
  edit hearings: Hearings,
  presses: [Press],
  onset: Onset,
) {
  proved require onset.start >= 0
    and are_in_order(outcomes)
    and are_on_cue(outcomes, presses, hearings.all)
  proved require every outcome in outcomes {
    outcome.press.heard <= onset.start or outcome.fate == :on_the_line
  }

  claim are_in_order(outcomes) and are_on_cue(outcomes, presses, hearings.all)
  claim adds_later_presses(outcomes, old outcomes, onset.start)
  claim used_presses(outcomes) == used_presses(old outcomes)
  claim hearings.onsets() == old hearings.onsets() + [onset]

  spec before = hearings.all
  cue = hearings.add(onset)

  // No cue is heard twice, so none of its presses has been made yet.
  prove start_in(before, :clip(cue)) is none
  prove every press in presses {
    start_in(hearings.all, press.cue)
      == if press.cue == :clip(cue) { some(onset.start) } else { start_in(before, press.cue) }
  }

  make_presses(edit outcomes, presses, :clip(cue), onset.start)
}

// Makes the presses that wait for `cue`, which the caller hears at `start`.
fn make_presses(edit outcomes: List<Outcome>, presses: [Press], cue: Cue, start: Int) {
  proved require start >= 0 and are_in_order(outcomes)
  proved require every outcome in outcomes {
    is_made_from(outcome.press, presses)
      and presses[outcome.press.place].cue != cue
      and (outcome.press.heard <= start or outcome.fate == :on_the_line)
  }

  claim are_in_order(outcomes) and used_presses(outcomes) == used_presses(old outcomes)
  claim cue == :start or adds_later_presses(outcomes, old outcomes, start)
  claim have_been_made(outcomes, old outcomes, presses, presses.size, cue, start)

  for place, press in presses {
    invariant have_been_made(outcomes, old outcomes, presses, place, cue, start)

    if press.cue != cue or start > latest_press - press.wait { continue }

    made = MadePress { id: press.id, phone_key: press.phone_key, heard: start + press.wait, place }
    later = outcomes.find_where(other => made.comes_before(other.press)) else outcomes.size
    outcomes.insert(later, Outcome { press: made })
  }
}

// `outcomes` is `before`, and those of the first `done` presses that are made after this cue.
spec fn have_been_made(
  outcomes: [Outcome],
  before: [Outcome],
  presses: [Press],
  done: Int,
  cue: Cue,
  start: Int,
) -> Bool {
  outcomes.size
      == before.size
        + presses[..done].count(press => press.cue == cue and start + press.wait <= 18_000)
    and (every outcome in before { outcomes.has(outcome) })
    and (every outcome in outcomes {
      made = outcome.press
      before.has(outcome)
        or (outcome.fate == :on_the_line
          and is_made_from(made, presses)
          and made.place < done
          and presses[made.place].cue == cue
          and made.heard == start + presses[made.place].wait)
    })
    and every place in 0..done {
      if presses[place].cue == cue and start + presses[place].wait <= 18_000 {
        any outcome in outcomes { outcome.press.place == place }
      }
    }
}
