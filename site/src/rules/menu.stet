// A telephone menu is a list of questions, and each question is a row of blocks.

// These are in the order of a keypad's rows.
pub table PhoneKey | symbol: Str {
  one              | "1"
  two              | "2"
  three            | "3"
  four             | "4"
  five             | "5"
  six              | "6"
  seven            | "7"
  eight            | "8"
  nine             | "9"
  star             | "*"
  zero             | "0"
  hash             | "#"
}

pub table Kind | label: Str         | is_spoken: Bool {
  phrase       | "Phrase"           | true
  warning      | "Safety warning"   | true
  silence      | "Silence"          | false
  window       | "Listening window" | false
}

// What happens to a press that reaches the system during a block.
pub table PressRule | label: Str {
  counted           | "Counts"
  remembered        | "Remembered"
  ignored           | "Ignored"
}

pub const longest_block = 3000
pub type Length = Int where 1 <= it <= longest_block

// A press that counts ends its block, so a safety warning can't have that rule.
pub table allows(kind: Kind, rule: PressRule) -> Bool {
  :warning | :counted                => false
  :window  | :remembered or :ignored => false
  _        | _                       => true
}

pub data Block { key id: Int, kind: Kind, rule: PressRule, length: Length, words: Text = "" }
  where allows(kind, rule)

pub fn Block.title(self) -> Text {
  if @kind.is_spoken and not @words.is_blank() { @words } else { @kind.label }
}

// `next` is a question's id, or none to hang up.
pub data Choice { phone_key: PhoneKey, meaning: Text, next: Int? = none }

pub fn Choice.title(self) -> Text {
  if @meaning.is_blank() { "choice {@phone_key.symbol}" } else { @meaning }
}

pub data Question {
  key id: Int,
  name: Text,
  blocks: List<Block> = [],
  choices: List<Choice> = [],
  // Where the call goes if nothing is chosen, or none to hang up.
  otherwise: Int? = none,
  // Whether presses that are still remembered are dropped as this question starts.
  starts_fresh: Bool = false,
}

pub fn Question.choice_for(self, phone_key: PhoneKey) -> Choice? {
  @choices.first_where(choice => choice.phone_key == phone_key)
}

// A question with nothing to choose is a message, such as a piece of advice.
pub fn Question.is_message(self) -> Bool { @choices.is_empty() }

pub fn Question.title(self) -> Text {
  if @name.is_blank() { "Untitled" } else { @name }
}

// A call starts at the first question.
pub data Menu { questions: List<Question> }

pub fn Menu.question(self, id: Int?) -> read Question? {
  @questions.first_where(question => question.id == id)
}
