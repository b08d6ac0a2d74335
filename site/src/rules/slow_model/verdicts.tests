import ../call { replay }
import ../flags { flag_of }
import ../turn { Turn }
import ./comparison { expect_match }
import ./model { run_model }
import ./trials { Early, Few, Sketch, caller_from, long_trial, menu_from }

test "verdicts match the slow model, with advice that's cut on either side of a second" {
  set_time_limit(120s)
  var met = Map<Int, Int>()
  for seed in 0..15_000 {
    (menu, caller) = long_trial(u32(seed))
    call = replay(menu, caller)
    expect_match(call, run_model(menu, caller))
    first = call.turns.first_where(
      turn => turn.question.id == caller.goal or turn.question.is_advice
    ) else continue
    phrases = first.clips.filter(clip => clip.block.kind == :phrase)
    if phrases.any(clip => not clip.is_whole()) {
      met.get_or_insert(phrases.sum(clip => clip.played()), 0) += 1
    }
  }

  for tenths in [0, 9, 10] { expect (met.get(tenths) else 0) >= 5 }
}

test "marking advice changes nothing that's played, no press, no flag and no call time" (
  sketches: [Sketch; 3],
  keys: List<(Few, Early)>,
  delay: Few,
) {
  var menu = menu_from(sketches)
  marked = replay(menu, caller_from(keys, delay))
  for edit question in menu.questions { question.is_advice = false }
  plain = replay(menu, caller_from(keys, delay))

  expect plain.turns
    == marked.turns.map(turn => Turn { ..turn, question: menu.questions[turn.question.id] })
  expect plain.outcomes == marked.outcomes
  expect plain.outcomes.all(outcome => flag_of(plain, outcome) == flag_of(marked, outcome))
  expect plain.length == marked.length and plain.ending == marked.ending
}
