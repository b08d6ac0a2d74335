// A mark is how a press is shown, in a word or two.
import ./call { Call }
import ./flags { flag_of }
import ./receiver { Outcome }

pub table Mark | label: Str {
  used         | "Used"
  ignored      | "Ignored"
  crossed      | "Crossed questions"
  too_soon     | "Suspiciously soon"
  not_made     | "Not made"
}

pub fn mark_of(call: Call, outcome: Outcome) -> Mark {
  require if outcome.fate is :used(number) { 0 <= number < call.turns.size }
  claim never panics
  claim result != :not_made
  claim (result == :ignored) == (outcome.fate is not :used(_))
  claim (result == :crossed) == (flag_of(call, outcome) is some(:crossed))
  claim (result == :too_soon) == (flag_of(call, outcome) is some(:too_soon))

  match flag_of(call, outcome) {
    some(:crossed) => :crossed
    some(:too_soon) => :too_soon
    none => if outcome.fate is :used(_) { :used } else { :ignored }
  }
}
