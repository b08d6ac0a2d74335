// How a call turned out: whether the caller got the advice that they called for.
import ./call { Call }
import ./turn { Turn, is_played_properly }

pub table Verdict | label: Str {
  right           | "Right advice"
  wrong           | "Wrong advice"
  nothing         | "No advice"
  unjudged        | "No goal set"
}

// How much of a question's phrases has to be played for it to count as given.
const least_heard = 10

fn is_cut_too_short(turn: Turn) -> Bool {
  proved require is_played_properly(turn) and turn.start >= 0
  claim result == not is_heard_enough(turn)

  phrases = turn.clips.filter(clip => clip.block.kind == :phrase)
  phrases.sum(clip => clip.played()) < least_heard and phrases.any(clip => not clip.is_whole())
}

fn could_decide(turn: Turn, goal: Int?) -> Bool {
  turn.question.id == goal or turn.question.is_advice
}

fn decides(turn: Turn, goal: Int?) -> Bool {
  proved require is_played_properly(turn) and turn.start >= 0
  claim result == (gives_goal(turn, goal) or gives_advice(turn))

  could_decide(turn, goal) and not is_cut_too_short(turn)
}

// The place of the turn that decides the verdict.
fn deciding_turn(call: Call, goal: Int?) -> Int? {
  claim if result is some(place) {
    0 <= place < call.turns.size
      and (gives_goal(call.turns[place], goal) or gives_advice(call.turns[place]))
  }

  claim every earlier in 0..(result else call.turns.size) {
    not gives_goal(call.turns[earlier], goal) and not gives_advice(call.turns[earlier])
  }

  call.turns.find_where(turn => decides(turn, goal))
}

// A playing counts if a second of its phrases was played, or if none of them lost anything.
spec fn is_heard_enough(turn: Turn) -> Bool {
  opaque

  turn.clips.sum(clip => if clip.block.kind == :phrase { clip.end - clip.start } else { 0 }) >= 10
    or every clip in turn.clips {
      clip.block.kind != :phrase or clip.end == clip.start + clip.block.length
    }
}

spec fn gives_goal(turn: Turn, goal: Int?) -> Bool {
  turn.question.id == goal and is_heard_enough(turn)
}

spec fn gives_advice(turn: Turn) -> Bool { turn.question.is_advice and is_heard_enough(turn) }

// Whichever the call gives first decides: the caller's goal, or another question that's advice.
pub fn verdict_of(call: Call, goal: Int?) -> Verdict {
  claim terminates
  claim never panics
  claim (result == :unjudged) == (goal is none)

  // It's right if the call gives the goal, and no advice before that.
  claim (result == :right) == any i, turn in call.turns {
    gives_goal(turn, goal) and every earlier in 0..i { not gives_advice(call.turns[earlier]) }
  }

  // It's wrong if the call gives other advice without having given the goal.
  claim (result == :wrong)
    == (goal is not none and any i, turn in call.turns {
      gives_advice(turn) and every so_far in 0..=i { not gives_goal(call.turns[so_far], goal) }
    })

  if goal is none { return :unjudged }

  deciding = deciding_turn(call, goal) else return :nothing
  if call.turns[deciding].question.id == goal { :right } else { :wrong }
}

// The places of the turns that would have decided the verdict, but were cut too short to count.
pub fn passed_over(call: Call, goal: Int?) -> List<Int> {
  claim every i, turn in call.turns {
    result.has(i)
      == (goal is not none
        and (turn.question.id == goal or turn.question.is_advice)
        and every so_far in 0..=i {
          not gives_goal(call.turns[so_far], goal) and not gives_advice(call.turns[so_far])
        })
  }

  if goal is none { return [] }

  var places = List<Int>()
  for place in 0..(deciding_turn(call, goal) else call.turns.size) {
    if could_decide(call.turns[place], goal) { places.push(place) }
  }

  places
}

// The harms: someone who was played advice is said to have had none, or someone who was played none
// is said to have had the wrong advice.
pub proof fn advice_is_neither_hidden_nor_invented(call: Call, goal: Int?) {
  spec had_advice = any turn in call.turns { gives_advice(turn) }
  claim verdict_of(call, goal) != (if had_advice { :nothing } else { :wrong })
}

// Another harm: someone is said to have had advice, though every phrase that they reached was
// skipped.
pub proof fn skipped_advice_is_no_advice(call: Call, goal: Int?) {
  claim if verdict_of(call, goal) is :right | :wrong {
    any turn in call.turns {
      (turn.question.id == goal or turn.question.is_advice)
        and ((every block in turn.question.blocks { block.kind != :phrase })
          or any clip in turn.clips { clip.block.kind == :phrase and clip.start < clip.end })
    }
  }
}
