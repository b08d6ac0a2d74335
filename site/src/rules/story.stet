// A call in words: what the caller heard, and what the system made of each press.
import unicode
import ./call { Call, Lapse, most_tries }
import ./cue { Cue }
import ./flags { turn_heard }
import ./marks { Mark, mark_of }
import ./menu { Menu }
import ./receiver { Outcome, Reason }
import ./tenths { seconds }
import ./turn { Clip, Turn }

// Splits a clip's words into those that were played and those that weren't. There's no recording to
// go by, so this supposes that letters are spoken at an even pace.
pub fn split_words(clip: Clip) -> (Text, Text) {
  title = clip.block.title()
  words = unicode.words(title).map(word => Text(word))
  letters = words.sum(word => word.char_count())
  var spoken = 0, count = 0
  for word in words {
    spoken += word.char_count()
    if spoken * clip.block.length <= letters * clip.played() { count += 1 }
  }

  (words[..count].join(" "), words[count..].join(" "))
}

fn quoted(turn: Turn) -> Text { "“{turn.question.title()}”" }

pub fn explain(call: Call, outcome: Outcome) -> Text {
  match outcome.fate {
    :on_the_line => "The call was over before it arrived."
    :remembered => "It was remembered, but the call ended before anything listened for it."
    :ignored(number, reason) => explain_ignored(call.turns[number], reason)
    :used(number) => explain_used(call, outcome, number)
  }
}

pub table explain_lapse(lapse: Lapse) -> Str {
  :never_heard      => "Its cue was never heard."
  :clip_deleted     => "Its clip was deleted."
  :question_deleted => "Its question was deleted."
  :too_late         => "It would fall after the first 30 minutes."
}

fn explain_ignored(turn: Turn, reason: Reason) -> Text {
  question = quoted(turn)
  match reason {
    :during_phrase => "It arrived during a phrase in {question} that can’t be interrupted."
    :during_warning => "It arrived during a safety warning in {question}."
    :during_silence => "It arrived during a silence in {question}, when nothing was listening."
    :not_a_choice => "This key isn’t a choice in {question}."
    :forgotten => "It was remembered, but {question} forgets earlier presses."
  }
}

fn explain_used(call: Call, outcome: Outcome, number: Int) -> Text {
  turn = call.turns[number]
  answer = turn.answer else panic("a used press has its answer")
  made_in = call.turns[turn_heard(call, outcome.press, number)]
  wait = answer.at - outcome.press.arrives_at(call.delay)
  remembered = if wait > 0 { "remembered for {seconds(wait)} and " } else { "" }
  taken = "{remembered}taken as {answer.choice.title()} in {quoted(turn)}"
  heard_for = seconds(outcome.press.heard - made_in.start)

  match mark_of(call, outcome) {
    :crossed => "It was made during {quoted(made_in)}, but {taken}."
    :too_soon => "It was {taken}, when the caller had heard just {heard_for} of that."
    :used | :ignored | :not_made => "It was {taken}."
  }
}

pub fn cue_title(menu: Menu, cue: Cue) -> Text {
  match cue {
    :start => "The start of the call"
    :deleted_clip => "A deleted clip"
    :deleted_question => "A clip in a deleted question"
    :clip(clip) => {
      question = menu.question(clip.question_id) else panic("a deleted cue is marked")
      block = question.block(clip.block_id) else panic("a deleted cue is marked")
      "{question.title()}: {first_words(block.title())}, {ordinal(clip.nth)} time"
    }
  }
}

// A clip may be minutes of words, and a list of cues has a line for each.
fn first_words(title: Str) -> Text {
  if title.size <= 40 { title } else { "{title.first_bytes(36).trim()}…" }
}

fn ordinal(number: Int) -> Text {
  suffix = match (number % 100, number % 10) {
    (11..=13, _) => "th"
    (_, 1) => "st"
    (_, 2) => "nd"
    (_, 3) => "rd"
    else => "th"
  }

  "{number}{suffix}"
}

// What the system made of a question, or none for a message.
pub fn understood(turn: Turn) -> Text? {
  if turn.question.is_message() { return none }
  turn.answer?.choice.title() else "no answer"
}

pub fn ending(call: Call) -> Text {
  match call.ending {
    :hung_up => "The system hangs up."
    :gave_up => "The system gives up after {most_tries} tries with no answer."
    :out_of_time => "The system hangs up at the call limit."
  }
}
