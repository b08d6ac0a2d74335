// How a press gets its cue, and keeps it, as the designer places and moves it.
import ./call { Call, replay }
import ./caller { Caller, HeardTime, Press }
import ./cue { Cue, Hearing }
import ./flags { reaction_time }
import ./menu { Menu, PhoneKey }
import ./schedule { moment_of }

// Has a press that's made at `heard` wait for the last clip that the caller could be reacting to.
fn with_usual_cue(call: Call, press: Press, heard: HeardTime) -> Press {
  claim result.id == press.id and result.phone_key == press.phone_key
  claim moment_of(result, call.hearings.all) == heard
  claim (result.cue == :start)
    == every hearing in call.hearings.all { not could_prompt(hearing, heard) }
  claim result.cue == :start or any i, hearing in call.hearings.all {
    result.cue == :clip(hearing.cue())
      and could_prompt(hearing, heard)
      and every later in i + 1..call.hearings.all.size {
        not could_prompt(call.hearings.all[later], heard)
      }
  }

  hearing = call.hearings.all.last_where(
    it => it.onset.start < heard and it.onset.question_start <= heard - reaction_time
  ) else return press.timed_from_start(heard)

  Press { ..press, cue: :clip(hearing.cue()), wait: heard - hearing.onset.start }
}

spec fn could_prompt(hearing: Hearing, heard: Int) -> Bool {
  hearing.onset.start < heard and heard - hearing.onset.question_start >= 10
}

pub fn add_press(edit caller: Caller, menu: Menu, id: Int, phone_key: PhoneKey, heard: HeardTime) {
  // A press changes nothing that's heard before it, so the call without it will do.
  call = replay(menu, caller)
  caller.presses.push(with_usual_cue(call, Press { id, phone_key, wait: heard }, heard))
}

pub fn move_press(edit caller: Caller, menu: Menu, id: Int, heard: HeardTime) {
  press = copy caller.presses.first_where(other => other.id == id) else return
  caller.change_press(id, it => it = it.timed_from_start(heard))
  if press.cue == :start { return }

  call = replay(menu, caller)
  moved = if call.hearings.start_of(press.cue) is some(start) and start < heard {
    Press { ..press, wait: heard - start }
  } else {
    with_usual_cue(call, press, heard)
  }

  caller.change_press(id, it => it = moved)
}

pub fn cue_all(edit caller: Caller, menu: Menu) {
  call = replay(menu, caller)
  for edit press in caller.presses {
    if press.cue == :start { press = with_usual_cue(call, press, press.wait) }
  }
}

// The cues that she can choose for a press, each with when it's heard.
pub fn offered(call: Call, press: Press) -> List<(Cue, Int)> {
  made = call.made(press.id)
  var cues: List<(Cue, Int)> = [(:start, 0)]
  for hearing in call.hearings.all {
    if made is some(moment) and hearing.onset.start >= moment.heard { break }
    cues.push((:clip(hearing.cue()), hearing.onset.start))
  }

  cues
}

// A press that's made stays where it is, and one that isn't keeps its wait.
pub fn choose_cue(edit caller: Caller, menu: Menu, id: Int, cue: Cue) {
  call = replay(menu, caller)
  caller.change_press(id, press => {
    (_, start) = offered(call, press).first_where(other => other.0 == cue) else return
    wait = if call.made(id) is some(made) { made.heard - start } else { press.wait }
    press = Press { ..press, cue, wait }
  })
}
