// A telephone menu is a list of questions, and each question is a row of blocks.
import json { Json }
import ./block { Block, Kind }
import ./ids { unused_id }
import ./limit { CallLimit }

// These are in the order of a keypad's rows.
pub table PhoneKey | symbol: Str {
  one              | "1"
  two              | "2"
  three            | "3"
  four             | "4"
  five             | "5"
  six              | "6"
  seven            | "7"
  eight            | "8"
  nine             | "9"
  star             | "*"
  zero             | "0"
  hash             | "#"
}

PhoneKey is Json

pub fn PhoneKey.with_symbol(symbol: Str) -> PhoneKey? {
  PhoneKey.all.first_where(phone_key => phone_key.symbol == symbol)
}

// `next` is a question's id, or none to hang up.
pub data Choice { phone_key: PhoneKey, meaning: Text, next: Int? = none }
Choice is Json

pub fn Choice.title(self) -> Text {
  if @meaning.is_blank() { "choice {@phone_key.symbol}" } else { @meaning }
}

pub data Question {
  key id: Int,
  name: Text,
  blocks: List<Block> = [],
  choices: List<Choice> = [],
  // Where the call goes if nothing is chosen, or none to hang up.
  otherwise: Int? = none,
  // Whether presses that are still remembered are dropped as this question starts.
  starts_fresh: Bool = false,
  // Whether the designer has marked this as advice. It has no part in how a call plays.
  is_advice: Bool = false,
}

Question is Json

pub fn Question.choice_for(self, phone_key: PhoneKey) -> Choice? {
  @choices.first_where(choice => choice.phone_key == phone_key)
}

// A question with nothing to choose is a message. That doesn't say whether it's advice.
pub fn Question.is_message(self) -> Bool { @choices.is_empty() }

pub fn Question.title(self) -> Text {
  if @name.is_blank() { "Untitled" } else { @name }
}

pub fn Question.block(self, id: Int) -> read Block? { @blocks.first_where(block => block.id == id) }

pub fn Question.next_block_id(self) -> Int { unused_id(@blocks.map(block => block.id)) }

// The block goes after the one whose id is `after`, or else at the end.
pub fn Question.add_block(edit self, kind: Kind, after: Int?) {
  block = Block(@next_block_id(), kind)
  place = @blocks.find_where(other => other.id == after).map(found => found + 1)
  @blocks.insert(place else @blocks.size, block)
}

pub fn Question.change_block(edit self, id: Int, make_change: fn(edit Block)) {
  if edit @blocks.first_where(other => other.id == id) is some(block) { make_change(edit block) }
}

pub fn Question.free_key(self) -> PhoneKey? {
  PhoneKey.all.first_where(phone_key => @choice_for(phone_key) is none)
}

pub fn Question.add_choice(edit self) {
  @choices.push(Choice { phone_key: @free_key() else return, meaning: "" })
}

// Everywhere that a call can go from here.
pub fn Question.exits(self) -> List<Int?> { @choices.map(choice => choice.next) + [@otherwise] }

pub spec fn Question.leads_to(self, id: Int) -> Bool {
  @otherwise == id or any choice in @choices { choice.next == id }
}

// This is `before`, except that each link to `id` hangs up.
pub spec fn Question.is_unlinked(self, before: Question, id: Int) -> Bool {
  identical(self, Question { ..before, choices: @choices, otherwise: @otherwise })
    and @otherwise == (if before.otherwise == id { none } else { before.otherwise })
    and @choices.size == before.choices.size
    and every i, choice in before.choices {
      @choices[i] == if choice.next == id { Choice { ..choice, next: none } } else { choice }
    }
}

pub fn Question.unlink(edit self, id: Int) {
  claim @id == old @id and not @leads_to(id)
  claim @is_unlinked(old self, id)

  if @otherwise == id { @otherwise = none }
  for edit choice in @choices {
    if choice.next == id { choice.next = none }
  }
}

// A call starts at the first question.
pub data Menu { questions: List<Question>, limit: CallLimit? = none }

pub Menu is Json {
  version = 2
  fn upgrade(take old: MenuV1) -> Menu { Menu { questions: with_advice_marked(old.questions) } }
}

// A menu as it was kept and downloaded before questions had `is_advice`.
data MenuV1 { questions: List<Question> }
pub MenuV1 is Json

// In older work, each question with no choices starts as advice, except the one where calls start.
fn with_advice_marked(take questions: List<Question>) -> List<Question> {
  for i in 0..questions.size { questions[i].is_advice = i > 0 and questions[i].is_message() }
  questions
}

pub fn Menu.question(self, id: Int?) -> read Question? {
  @questions.first_where(question => question.id == id)
}

pub fn Menu.change_question(edit self, id: Int, make_change: fn(edit Question)) {
  if edit @questions.first_where(other => other.id == id) is some(question) {
    make_change(edit question)
  }
}

pub fn Menu.start_at(edit self, id: Int) {
  question = @questions.remove(@questions.find_where(other => other.id == id) else return)
  @questions.insert(0, question)
}

test "a new block follows the chosen one, and has an id of its own" {
  var question = Question { id: 1, name: "" }
  question.add_block(:phrase, none)
  question.add_block(:window, none)
  question.add_block(:warning, 1)
  expect question.blocks.map(block => (block.id, block.kind))
    == [(1, :phrase), (3, :warning), (2, :window)]
}
