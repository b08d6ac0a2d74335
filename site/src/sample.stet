// The advice line that the page opens with. It has faults on purpose, for its callers to fall into.
import ./rules/block { Block, Length, PressRule }
import ./rules/caller { Caller, Delay, Press, Wait }
import ./rules/cue { ClipCue, Cue }
import ./rules/menu { Choice, Menu, PhoneKey, Question }
import ./rules/project { Project }

const topic = 1
const pest_crop = 2
const planting_crop = 3
const maize_pests = 4
const bean_pests = 5
const planting_maize = 6
const planting_beans = 7

// These are the ids of the blocks in each question that has choices.
const opening = 1
const options = 2
const window = 3

// Amina and Joseph press for beans on being asked for their crop. The warning is the last clip that
// they hear before that, but mending the menu puts it after their answer.
pub fn advice_line() -> Project {
  Project {
    menu: Menu { questions: questions() },
    callers: [
      trial(1, "Hesitant Amina", 4, bean_pests, [
        (:one, after(topic, window), 16),
        (:two, after(pest_crop, opening), 50),
      ]),
      trial(2, "Hasty Joseph", 3, bean_pests, [
        (:one, after(topic, options), 14),
        (:one, after(topic, options), 18),
        (:two, after(pest_crop, opening), 40),
      ]),
      trial(3, "Regular Wanjiru", 1, planting_beans, [(:two, :start, 6), (:two, :start, 22)]),
      trial(4, "Steady Grace", 2, planting_maize, [
        (:two, after(topic, window), 5),
        (:one, after(planting_crop, window), 3),
      ]),
    ],
  }
}

pub fn blank() -> Project {
  Project {
    menu: Menu { questions: [Question { id: 1, name: "First question" }] },
    callers: [Caller { id: 1, name: "First caller" }],
  }
}

fn questions() -> List<Question> {
  var pests = crop_question(pest_crop, "Crop with pests", maize_pests, bean_pests)
  pests.blocks.push(Block {
    id: 4,
    kind: :warning,
    rule: :ignored,
    length: 30,
    words: "Always wear gloves and a mask to spray.",
  })

  [
    topic_question(),
    pests,
    crop_question(planting_crop, "Crop to plant", planting_maize, planting_beans),
    advice(
      maize_pests,
      "Maize pests",
      "Look for armyworm in the youngest maize leaves, twice a week.",
    ),
    advice(
      bean_pests,
      "Bean pests",
      "Heap soil around the bean stems to help them survive bean fly.",
    ),
    advice(
      planting_maize,
      "Planting maize",
      "Sow maize once the rain has soaked a hand's depth of soil.",
    ),
    advice(
      planting_beans,
      "Planting beans",
      "Sow beans in moist soil, where no beans grew last season.",
    ),
  ]
}

fn topic_question() -> Question {
  Question {
    id: topic,
    name: "Topic",
    blocks: [
      phrase(opening, :ignored, 16, "Farm advice line."),
      phrase(options, :counted, 34, "For pests, press 1. For planting, press 2."),
      Block { id: window, kind: :window, rule: :counted, length: 20 },
    ],
    choices: [
      Choice { phone_key: :one, meaning: "Pests", next: pest_crop },
      Choice { phone_key: :two, meaning: "Planting", next: planting_crop },
    ],
    otherwise: pest_crop,
  }
}

fn crop_question(id: Int, name: Str, maize: Int, beans: Int) -> Question {
  Question {
    id,
    name,
    blocks: [
      phrase(opening, :remembered, 14, "Which crop is it?"),
      phrase(options, :counted, 32, "For maize, press 1. For beans, press 2."),
      Block { id: window, kind: :window, rule: :counted, length: 30 },
    ],
    choices: [
      Choice { phone_key: :one, meaning: "Maize", next: maize },
      Choice { phone_key: :two, meaning: "Beans", next: beans },
    ],
    otherwise: id,
  }
}

fn advice(id: Int, name: Str, words: Str) -> Question {
  pause = Block { id: 1, kind: :silence, rule: :ignored, length: 5 }
  Question { id, name, blocks: [pause, phrase(2, :ignored, 45, words)], is_advice: true }
}

fn phrase(id: Int, rule: PressRule, length: Length, words: Str) -> Block {
  Block { id, kind: :phrase, rule, length, words }
}

fn after(question_id: Int, block_id: Int) -> Cue {
  :clip(ClipCue { question_id, block_id, nth: 1 })
}

fn trial(id: Int, name: Str, delay: Delay, goal: Int, keys: [(PhoneKey, Cue, Wait)]) -> Caller {
  var caller = Caller { id, name, delay, goal }
  for i, (phone_key, cue, wait) in keys {
    caller.presses.push(Press { id: i + 1, phone_key, cue, wait })
  }

  caller
}
