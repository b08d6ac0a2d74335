import ../call { Call, replay }
import ../menu { Menu }
import ./comparison { expect_match }
import ./model { run_model }
import ./trials { limited_trial }

fn limit_case(call: Call, limit: Int) -> Text {
  if call.length < limit { return "{call.ending.name} before it" }
  if call.length > limit { return "{call.ending.name} past it" }

  cut = call.turns.last()?.clips.first_where(clip => clip.end == limit and not clip.is_whole())
  "{call.ending.name} on it, cutting {cut?.block.rule.name else "nothing"}"
}

test "limited calls match the slow model, and until the limit are as they are without it" {
  set_time_limit(120s)
  var met = Map<Text, Int>()
  for seed in 0..6000 {
    (menu, caller) = limited_trial(u32(seed))
    limit = menu.limit else panic("it has one")
    (call, model) = (replay(menu, caller), run_model(menu, caller))
    expect_match(call, model)

    free = run_model(Menu { ..menu, limit: none }, caller)
    shared = min(limit, free.now)
    expect model.tape[..shared] == free.tape[..shared]
    expect model.tape[shared..].all(tenth => tenth.block.kind == :warning)
    expect call.turns.all(turn => turn.start < limit and (turn.answer?.at else 0) < limit)
    if call.ending != :out_of_time { expect_match(call, free) }
    met.get_or_insert(limit_case(call, limit), 0) += 1
  }

  for name in [
    "hung_up before it", "gave_up before it", "hung_up on it, cutting nothing",
    "gave_up on it, cutting nothing", "out_of_time on it, cutting nothing",
    "out_of_time on it, cutting counted", "out_of_time on it, cutting remembered",
    "out_of_time on it, cutting ignored", "out_of_time past it",
  ] {
    expect (met.get(name) else 0) >= 20
  }
}
