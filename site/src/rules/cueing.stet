// How a press gets its cue, and keeps it, as the designer places and moves it.
import ./call { Call, replay }
import ./caller { Caller, HeardTime, Press }
import ./findings { reaction_time }
import ./menu { Menu, PhoneKey }

// Has a press that's made at `heard` wait for the last clip that the caller could be reacting to.
fn with_usual_cue(call: Call, press: Press, heard: HeardTime) -> Press {
  hearing = call.hearings.all.last_where(
    it => it.start < heard and it.question_start <= heard - reaction_time
  ) else return press.timed_from_start(heard)

  Press { ..press, cue: :clip(hearing.cue), wait: heard - hearing.start }
}

pub fn add_press(edit caller: Caller, menu: Menu, id: Int, phone_key: PhoneKey, heard: HeardTime) {
  // A press changes nothing that's heard before it, so the call without it will do.
  call = replay(menu, caller)
  caller.presses.push(with_usual_cue(call, Press { id, phone_key, wait: heard }, heard))
}

pub fn move_press(edit caller: Caller, menu: Menu, id: Int, heard: HeardTime) {
  press = copy caller.presses.first_where(other => other.id == id) else return
  caller.change_press(id, it => it = it.timed_from_start(heard))
  if press.cue == :start { return }

  call = replay(menu, caller)
  moved = if call.hearings.start_of(press.cue) is some(start) and start < heard {
    Press { ..press, wait: heard - start }
  } else {
    with_usual_cue(call, press, heard)
  }

  caller.change_press(id, it => it = moved)
}
