// A block is one piece of a question: a phrase clip, a silence or a listening window.
import json { Json }
import unicode

pub table Kind | label: Str         | is_spoken: Bool {
  phrase       | "Phrase"           | true
  warning      | "Safety warning"   | true
  silence      | "Silence"          | false
  window       | "Listening window" | false
}

Kind is Json

// What happens to a press that reaches the system during a block.
pub table PressRule | label: Str {
  counted           | "Counts"
  remembered        | "Remembered"
  ignored           | "Ignored"
}

PressRule is Json

pub const longest_block = 3000
pub type Length = Int where 1 <= it <= longest_block

// A press that counts ends its block, so a safety warning can't have that rule.
pub table allows(kind: Kind, rule: PressRule) -> Bool {
  :warning | :counted                => false
  :window  | :remembered or :ignored => false
  _        | _                       => true
}

pub data Block { key id: Int, kind: Kind, rule: PressRule, length: Length, words: Text = "" }
  where allows(kind, rule)

Block is Json

pub fn Block.title(self) -> Text {
  if @kind.is_spoken and not @words.is_blank() { @words } else { @kind.label }
}

// When the block ends, if it plays whole.
pub fn Block.end_from(self, start: Int) -> Int { start + @length }

table usual_rule(kind: Kind) -> PressRule {
  :phrase or :window   => :counted
  :warning or :silence => :ignored
}

table usual_length(kind: Kind) -> Length {
  :silence            => 5
  :phrase             => 20
  :warning or :window => 30
}

pub fn Block.new(id: Int, kind: Kind) -> Block {
  Block { id, kind, rule: usual_rule(kind), length: usual_length(kind) }
}

pub fn Block.lengthen(edit self, tenths: Int) {
  @length = (@length + tenths).clamp(1, longest_block)
}

// A phrase that could be interrupted stops being so when it's marked as a warning.
pub fn Block.as_warning(self, is_warning: Bool) -> Block {
  if not is_warning { return Block { ..self, kind: :phrase } }
  Block { ..self, kind: :warning, rule: if @rule == :counted { :ignored } else { @rule } }
}

// A clear telephone voice says about 150 words a minute.
const word_time = 4

// This is rough. It goes by characters where a script is written without spaces, and else by words.
pub fn speaking_time(words: Str) -> Length {
  unicode.words(words).sum(time_between_spaces).clamp(1, longest_block)
}

fn time_between_spaces(run: Str) -> Int {
  others = unicode.split_where(run, character => character_time(character) > 0)
  if others.size == 1 { return word_time }

  // Among the characters there may be a word or a number, or just punctuation, which isn't spoken.
  words =
    others.count(other => other.chars.any(it => unicode.is_letter(it) or unicode.is_digit(it)))
  run.chars.list().sum(character_time) + words * word_time
}

// This is 0 in a script that's timed by its words.
fn character_time(character: Char) -> Int {
  // These are Japanese, though Unicode gives them no script.
  if character is 'ー' | 'ｰ' | 'ﾞ' | 'ﾟ' | '〆' { return 2 }

  match unicode.script(character) {
    :han | :bopomofo | :hiragana | :katakana => 2
    :thai | :lao | :khmer | :myanmar => 1
    else => 0
  }
}
