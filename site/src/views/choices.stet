// The keys that a question offers, and where each one leads.
import icons { Icon }
import ../rules/menu { Choice, PhoneKey, Question }
import ../state/editor
import ./question_select { QuestionSelect }

pub view Choices(question: Question) {
  <div class="choices">
    for i, choice in question.choices key i {
      <ChoiceRow question={question} position={i} choice={choice}/>
    }
    <div class="otherwise">
      label = if question.is_message() { "Afterward" } else { "With no answer" }
      <span>{label}</span>
      <Icon name={icons.arrow_right}/>
      <QuestionSelect
        label={label}
        chosen={question.otherwise}
        nothing="Hang up"
        on.choose={editor.change_question(it => it.otherwise = value)}
      />
    </div>
    <button
      class="small ghost"
      disabled={question.free_key() is none}
      on.click={editor.change_question(it => it.add_choice())}
    >
      <Icon name={icons.plus}/>"Add a choice"
    </button>
  </div>
}

view ChoiceRow(question: Question, position: Int, choice: Choice) {
  live symbol = choice.phone_key.symbol

  <div class="choice">
    <select
      aria-label="Key for {choice.title()}"
      value={choice.phone_key}
      on.change={editor.change_question(it => it.choices[position].phone_key = value)}
    >
      for other in PhoneKey.all {
        if other == choice.phone_key or question.choice_for(other) is none {
          <option value={other.name}>{other.symbol}</option>
        }
      }
    </select>
    <input
      aria-label="Meaning of {@symbol}"
      placeholder="Meaning"
      value={choice.meaning}
      on.input={editor.change_question(
        it => it.choices[position].meaning = value,
        field: "meaning",
      )}
    />
    <Icon name={icons.arrow_right}/>
    <QuestionSelect
      label="After {@symbol}"
      chosen={choice.next}
      nothing="Hang up"
      on.choose={editor.change_question(it => it.choices[position].next = value)}
    />
    <button
      class="small ghost icon"
      aria-label="Remove choice {@symbol}"
      on.click={editor.change_question(it => _ = it.choices.remove(position))}
    >
      <Icon name={icons.x}/>
    </button>
  </div>
}
