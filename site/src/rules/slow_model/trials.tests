// Generated menus and callers, on which to compare the rules with the slow model.
import random
import ../block { Block, Kind, PressRule, allows }
import ../caller { Caller, Press }
import ../cue { ClipCue }
import ../menu { Choice, Menu, PhoneKey, Question }
import ./model { run_model }

pub type Few = Int where 0 <= it <= 3
pub type Brief = Int where 1 <= it <= 6
pub type Early = Int where 0 <= it <= 40

pub table Offer | choices: Int {
  two_keys      | 2
  one_key       | 1
  message       | 0
}

// Everything is small, so that presses often meet the edges of blocks and each other.
pub data Sketch {
  blocks: [(Kind, PressRule, Brief); 3],
  offer: Offer,
  exits: [Few; 3],
  starts_fresh: Bool,
  is_advice: Bool,
}

fn question_from(id: Int, sketch: Sketch) -> Question {
  var question = Question {
    id,
    name: "Q{id}",
    otherwise: sketch.exits[2],
    starts_fresh: sketch.starts_fresh,
    is_advice: sketch.is_advice,
  }

  for i, (kind, rule, length) in sketch.blocks {
    if allows(kind, rule) { question.blocks.push(Block { id: i, kind, rule, length }) }
  }

  for i in 0..sketch.offer.choices {
    question.choices.push(Choice {
      phone_key: PhoneKey.all[i],
      meaning: "crop {id}{i}",
      next: sketch.exits[i],
    })
  }

  question
}

pub fn menu_from(sketches: [Sketch; 3]) -> Menu {
  Menu { questions: List.filled_by(3, id => question_from(id, sketches[id])) }
}

pub fn caller_from(keys: [(Few, Early)], delay: Few, goal: Int? = none) -> Caller {
  presses = List.filled_by(keys.size, id => Press {
    id,
    phone_key: PhoneKey.all[keys[id].0],
    wait: keys[id].1,
  })

  Caller { id: 1, name: "", delay, presses, goal }
}

// A test's parameters lean toward small numbers and the ends of ranges. These are spread evenly.
pub fn even_trial(seed: u32) -> (Menu, Caller) {
  var rng = random.new(seed)
  sketches = [even_sketch(edit rng), even_sketch(edit rng), even_sketch(edit rng)]
  var keys = List<(Few, Early)>()
  for _ in 0..=rng.below(6) { keys.push((rng.below(3), rng.below(41))) }
  (menu_from(sketches), caller_from(keys, rng.below(4), goal: rng.below(4)))
}

fn even_sketch(edit rng: random.Rng) -> Sketch {
  Sketch {
    blocks: [even_block(edit rng), even_block(edit rng), even_block(edit rng)],
    offer: Offer.all[rng.below(3)],
    exits: [rng.below(4), rng.below(4), rng.below(4)],
    starts_fresh: rng.below(3) == 0,
    is_advice: rng.below(3) == 0,
  }
}

fn even_block(edit rng: random.Rng) -> (Kind, PressRule, Brief) {
  (Kind.all[rng.below(4)], PressRule.all[rng.below(3)], 1 + rng.below(6))
}

// Most of these presses have a cue, and a wait that's short enough to meet other presses.
pub fn cued_trial(seed: u32) -> (Menu, Caller) {
  var (menu, caller) = even_trial(seed)
  var rng = random.new(seed +% 1)
  for id in 0..caller.presses.size {
    if rng.below(4) == 0 { continue }
    cue = ClipCue { question_id: rng.below(3), block_id: rng.below(3), nth: 1 + rng.below(2) }
    caller.presses[id] = Press { ..caller.presses[id], cue: :clip(cue), wait: 1 + rng.below(8) }
  }

  (menu, caller)
}

// The other trials' phrases seldom last a second. These are four times as long.
pub fn long_trial(seed: u32) -> (Menu, Caller) {
  var (menu, caller) = even_trial(seed)
  for edit question in menu.questions {
    for edit block in question.blocks { block.length *= 4 }
  }

  (menu, caller)
}

// The limit falls anywhere in the call that there would be without it, or just after that.
pub fn limited_trial(seed: u32) -> (Menu, Caller) {
  var (menu, caller) = if seed % 3 == 0 { long_trial(seed) } else { cued_trial(seed) }
  var rng = random.new(seed +% 2)
  menu.limit = 10 + rng.below(max(1, run_model(menu, caller).now - 8))
  (menu, caller)
}
