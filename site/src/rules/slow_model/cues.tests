import ../call { Call, replay }
import ../caller { Caller }
import ../cue { Cue }
import ../cueing
import ../receiver { Fate }
import ./comparison { expect_match }
import ./model { run_model }
import ./trials { Early, cued_trial, limited_trial }

fn fates_in(call: Call) -> List<(Int, Fate)> {
  call.outcomes.map(outcome => (outcome.press.id, outcome.fate))
}

fn cue_cases_in(call: Call, caller: Caller) -> List<Text> {
  var cases = List<Text>()
  for press in caller.presses {
    :clip(cue) = press.cue else continue
    if call.made(press.id) is some(made) {
      cases.push("made after hearing {cue.nth}")
      if call.outcomes.count(other => other.press.heard == made.heard) > 1 { cases.push("tied") }
    } else {
      is_skipped = call.turns.any(
        turn => turn.question.id == cue.question_id
          and turn.clips.any(clip => clip.block.id == cue.block_id and clip.played() == 0)
      )
      cases.push(if is_skipped { "skipped" } else { "never reached" })
    }
  }

  cases
}

test "cued calls match the slow model, and are the same with their presses timed from the start" {
  set_time_limit(120s)
  var met = Map<Text, Int>()
  for seed in 0..8000 {
    (menu, caller) = cued_trial(u32(seed))
    call = replay(menu, caller)
    expect_match(call, run_model(menu, caller))

    presses =
      caller.presses.filter_map(press => press.timed_from_start((try call.made(press.id)).heard))
    timed = replay(menu, Caller { ..caller, presses })
    expect timed.turns == call.turns and timed.ending == call.ending
    expect fates_in(timed) == fates_in(call)
    for name in cue_cases_in(call, caller) { met.get_or_insert(name, 0) += 1 }
  }

  expect met.size == 5 and met.all((_, times) => times >= 50)
}

test "a new press is made when it's placed, with the slow model's cue" (seed: u32, heard: Early) {
  var (menu, caller) = if each(false, true) { limited_trial(seed) } else { cued_trial(seed) }
  id = caller.presses.size
  cueing.add_press(edit caller, menu, id, :one, heard)
  model = run_model(menu, caller)
  expect model.moments[id] == heard
  expect (caller.presses[id].cue, Int(caller.presses[id].wait)) == model.usual_cue(heard)
}

test "a moved press is made where it's put, and keeps its cue if that leaves it a wait" {
  set_time_limit(120s)
  var kept = 0, lost = 0
  for seed in 0..3000 {
    var (menu, caller) = cued_trial(u32(seed))
    (id, heard) = (seed % caller.presses.size, seed % 41)
    before = caller.presses[id]
    cue_start = (run_model(menu, caller).moments[id] else continue) - before.wait
    cueing.move_press(edit caller, menu, id, heard)

    (model, after) = (run_model(menu, caller), caller.presses[id])
    expect model.moments[id] == heard
    if before.cue == :start or heard > cue_start {
      expect after.cue == before.cue
      kept += 1
    } else {
      expect (after.cue, Int(after.wait)) == model.usual_cue(heard)
      lost += 1
    }
  }

  expect kept >= 50 and lost >= 50
}

test "choosing a cue never moves a press that's made, and one that isn't keeps its wait" (
  seed: u32,
) {
  (menu, caller) = cued_trial(seed)
  (call, model) = (replay(menu, caller), run_model(menu, caller))
  for press in caller.presses {
    moment = model.moments[press.id]
    before = model.tape[..min(moment else model.tape.size, model.tape.size)]
    offered = cueing.offered(call, press)
    expect offered.map(it => it.0)[1..] == before.filter_map(tenth => Cue.clip(try tenth.begins))
    for (cue, start) in offered {
      var changed = copy caller
      cueing.choose_cue(edit changed, menu, press.id, cue)
      moments = run_model(menu, changed).moments
      expect changed.presses[press.id].cue == cue
      expect if moment is none {
        moments[press.id] == start + press.wait
      } else {
        moments == model.moments
      }
    }
  }
}

test "cueing all the presses changes nothing in the call, and no cue that was there" (seed: u32) {
  (menu, caller) = cued_trial(seed)
  var changed = copy caller
  cueing.cue_all(edit changed, menu)
  model = run_model(menu, caller)
  expect_match(replay(menu, changed), model)
  for i, press in caller.presses {
    expect (changed.presses[i].cue, Int(changed.presses[i].wait))
      == if press.cue == :start {
        model.usual_cue(press.wait)
      } else {
        (press.cue, Int(press.wait))
      }
  }
}
