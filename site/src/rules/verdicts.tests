import ../sample
import ./call { replay }
import ./caller { Caller }
import ./menu { Question }

const line = sample.advice_line()

test "the sample's callers get what their names suggest" {
  calls = line.callers.map(caller => (replay(line.menu, caller), caller.goal))
  expect calls.map(((call, goal)) => verdict_of(call, goal)) == [:wrong, :wrong, :nothing, :right]
  expect verdict_of(calls[0].0, none) == :unjudged
}

test "a greeting isn't advice" {
  var menu = line.menu
  menu.questions.insert(0, Question { id: 99, name: "Greeting", otherwise: 3 })
  expect verdict_of(replay(menu, Caller { id: 1, name: "" }), 6) == :nothing
}
