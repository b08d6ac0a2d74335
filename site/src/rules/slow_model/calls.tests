import ../call { Call, replay }
import ../marks { mark_of }
import ../receiver { Reason }
import ./comparison { expect_match }
import ./model { run_model }
import ./trials { Early, Few, Sketch, caller_from, even_trial, menu_from }

test "a replay matches the slow model" (
  sketches: [Sketch; 3],
  keys: List<(Few, Early)>,
  delay: Few,
  goal: Few,
) {
  (menu, caller) = (menu_from(sketches), caller_from(keys, delay, goal: goal))
  expect_match(replay(menu, caller), run_model(menu, caller))
}

// The cases in a call that a comparison could pass without ever meeting.
fn cases_in(call: Call) -> List<Text> {
  call.outcomes.map(outcome => match outcome.fate {
    :on_the_line => "too late"
    :remembered => "left waiting"
    :used(_) => Text(mark_of(call, outcome).name)
    :ignored(number, reason) => "{reason.name} in a {if call.turns[number].question.is_message() { "message" } else { "question" }}"
  })
}

test "replays match the slow model on every flag, and every reason in a question and a message" {
  var met = Map<Text, Int>()
  for seed in 0..5000 {
    (menu, caller) = even_trial(u32(seed))
    call = replay(menu, caller)
    expect_match(call, run_model(menu, caller))
    for name in cases_in(call) { met.get_or_insert(name, 0) += 1 }
  }

  // A press can outlast the call in two ways, and a used one can have three marks.
  expect met.size == 2 + 3 + 2 * Reason.all.size
  expect met.all((_, times) => times >= 50)
}
