import ../block { Kind }
import ../call { replay }
import ./model { run_model }
import ./trials { even_trial, limited_trial }

test "the timeline's lanes and the parts of the call time match the slow model" (seed: u32) {
  (menu, caller) = if each(false, true) { limited_trial(seed) } else { even_trial(seed) }
  (call, tape) = (replay(menu, caller), run_model(menu, caller).tape)
  for time in 0..=tape.size {
    block = tape.get(time)?.block
    expect call.clip_at(time)?.block == block
    expect call.stretches().first_where(stretch => stretch.start <= time < stretch.end)?.rule
      == block?.rule
  }

  for kind in Kind.all {
    expect call.time_in(kind) == tape.count(tenth => tenth.block.kind == kind)
  }
}
