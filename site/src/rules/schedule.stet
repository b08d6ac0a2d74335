// Puts each press on the line once its moment is known: as the call starts, or as its cue is heard.
import ./caller { MadePress, Press, latest_press }
import ./cue { Cue }
import ./receiver { Outcome }

// Makes the presses that wait for `cue`, which the caller hears at `start`.
pub fn make_presses(edit outcomes: List<Outcome>, presses: [Press], cue: Cue, start: Int) {
  for place, press in presses {
    if press.cue != cue or start > latest_press - press.wait { continue }

    made = MadePress { id: press.id, phone_key: press.phone_key, heard: start + press.wait, place }
    later = outcomes.find_where(other => made.comes_before(other.press)) else outcomes.size
    outcomes.insert(later, Outcome { press: made })
  }
}
