import ../sample

const line = sample.advice_line()

fn zones_of(caller: Int, press: Int) -> List<Zone> { zones_for(line.callers[caller], press) }

fn zones_for(caller: Caller, press: Int) -> List<Zone> {
  made = replay(line.menu, caller).made(caller.presses[press].id) else panic("it's made")
  zones(line.menu, caller, made)
}

// Her presses arrive 0.8 s after she hears. The first has to arrive before the topic ends at 7.0 s,
// and after 5.2 s, or the crop's 7.6 s will have run out when the second arrives at 12.8 s.
test "the hesitant caller's first press has one stretch in which it works, if her second is timed" {
  var caller = line.callers[0]
  caller.presses[1] = caller.presses[1].timed_from_start(120)
  found = zones_for(caller, 0)
  expect found.has(Zone { first: 45, last: 61, verdict: :right })
  expect found[0].first == 0 and found.last()?.last == 216
  expect describe(found, 66) == "Made 0.5 s sooner, this press would get the right advice."
  expect describe(found, 60) == "Made 0.2 s later, this press would lose the right advice."
}

// Her second press now comes 5.0 s into the crop, however soon that starts.
test "a cued press follows the one that's moved" {
  expect zones_of(0, 0) == [
    Zone { first: 0, last: 61, verdict: :right },
    Zone { first: 62, last: 120, verdict: :wrong },
    Zone { first: 121, last: 216, verdict: :right },
  ]
}

test "the strip stops at the latest time that a press can have" {
  var caller = line.callers[3]
  caller.presses[1] = caller.presses[1].timed_from_start(17_990)
  expect zones_for(caller, 1) == [Zone { first: 17_840, last: 18_000, verdict: :nothing }]
}

test "the sentence passes over a change from one failure to another, and a tie goes to sooner" {
  found = [
    Zone { first: 0, last: 9, verdict: :right },
    Zone { first: 10, last: 20, verdict: :wrong },
    Zone { first: 21, last: 30, verdict: :nothing },
    Zone { first: 31, last: 31, verdict: :right },
  ]

  expect describe(found, 20) == "Made 1.1 s sooner, this press would get the right advice."
  expect describe(found, 21) == "Made 1.0 s later, this press would get the right advice."
  expect describe(found, 31) == "Made 0.1 s sooner, this press would lose the right advice."
}

// The strip follows its press, so on the page this happens only to a caller with no goal.
test "there's no sentence for a moment that has no strip" {
  expect describe([], 32) == ""
  expect describe([Zone { first: 31, last: 31, verdict: :right }], 32) == ""
}

test "a press that makes no difference is described as such" {
  expect describe([Zone { first: 0, last: 9, verdict: :right }], 4)
    .starts_with("The advice is right")
  expect describe(zones_of(2, 1), 22).starts_with("Nowhere")
}
