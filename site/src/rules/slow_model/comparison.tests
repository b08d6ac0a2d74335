import ../call { Call, Lapse }
import ../flags { count_flags, flag_of }
import ../story
import ../verdicts { passed_over, verdict_of }
import ./model { Model }

// The call has the model's route, ending and verdict, and the same becomes of every press.
pub fn expect_match(call: Call, model: Model) {
  expect call.outcomes.size == model.moments.count(moment => moment is not none)
  expect call.turns.map(turn => (turn.question, turn.end)) == model.route
  expect call.length == model.now and call.ending == model.ending
  expect count_flags(call) == model.flags.count(flag => flag is not none)
  expect verdict_of(call, model.caller.goal) == model.verdict
  expect passed_over(call, model.caller.goal) == model.passed_over
  for i, moment in model.moments {
    expect call.made(i)?.heard == moment
    lapse = call.lapse_of(model.caller.presses[i])
    expect lapse == if moment is none { some(Lapse.never_heard) } else { none }
    outcome = call.outcomes.first_where(other => other.press.id == i) else continue
    expect outcome.fate == model.fates[i] and flag_of(call, outcome) == model.flags[i]
    expect story.explain(call, outcome) == model.sentence_for(i)
  }
}
