// The menu's editor: a list of its questions, with one of them open.
import icons { Icon }
import ../rules/menu { Question }
import ../rules/tenths { seconds }
import ../state/editor
import ../state/work
import ./blocks { Blocks }

pub view Questions() {
  <h2>"The menu"</h2>
  for question in work.project.menu.questions { <QuestionCard question={question}/> }
}

view QuestionCard(question: Question) {
  live is_open = editor.question?.id == question.id

  <section class="question" class.open={@is_open} tabindex="-1">
    <button
      class="plain heading"
      aria-label="Edit {question.title()}"
      aria-expanded={@is_open}
      on.click={editor.open(if @is_open { none } else { question.id })}
    >
      <Icon name={if @is_open { icons.chevron_down } else { icons.chevron_right }}/>
      <strong>{question.title()}</strong>
      <small class="full-length">{seconds(question.blocks.sum(block => Int(block.length)))}</small>
      <span class="outline">
        for block in question.blocks {
          <span class="kind-{block.kind.name}" style.flex-grow="{block.length}"></span>
        }
      </span>
    </button>
    if @is_open {
      <div class="body">
        <Blocks blocks={question.blocks}/>
      </div>
    }
  </section>
}
