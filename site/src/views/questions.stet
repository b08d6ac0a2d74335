// The menu's editor: a list of its questions, with one of them open.
import icons { Icon }
import ../rules/checks { problems }
import ../rules/menu { Question }
import ../rules/tenths { seconds }
import ../state/editor
import ../state/work
import ./blocks { Blocks }
import ./call_limit { CallLimitField }
import ./choices { Choices }

pub view Questions() {
  <div class="row">
    <h2>"The menu"</h2>
    <button class="small end" on.click={add_question()}>
      <Icon name={icons.plus}/>"Add a question"
    </button>
  </div>
  <CallLimitField limit={work.project.menu.limit}/>
  for question in work.project.menu.questions { <QuestionCard question={question}/> }
}

fn add_question() {
  editor.add_question()
  Window.focus("question-name")
}

view QuestionCard(question: Question) {
  live is_open = editor.question?.id == question.id

  <section class="question" class.open={@is_open} tabindex="-1">
    <button
      class="plain heading"
      aria-label="Edit {question.title()}"
      aria-describedby={if question.is_advice { "advice-{question.id}" } else { none }}
      aria-expanded={@is_open}
      on.click={editor.open(if @is_open { none } else { question.id })}
    >
      <Icon name={if @is_open { icons.chevron_down } else { icons.chevron_right }}/>
      <span class="question-title">
        <strong>{question.title()}</strong>
        if question.is_advice {
          <span class="tag advice" id="advice-{question.id}">"Advice"</span>
        }
      </span>
      <small class="full-length">{seconds(question.blocks.sum(block => Int(block.length)))}</small>
      <span class="outline">
        for block in question.blocks {
          <span class="kind-{block.kind.name}" style.flex-grow="{block.length}"></span>
        }
      </span>
    </button>
    for problem in problems(work.project.menu, question) {
      <p class="problem">{problem.message}</p>
    }
    if @is_open { <QuestionForm question={question}/> }
  </section>
}

view QuestionForm(question: Question) {
  live is_first = work.project.menu.questions.first()?.id == question.id

  <div class="body">
    <label class="name">
      "Name"
      <input
        aria-label="Question name"
        placeholder="Such as Region"
        id="question-name"
        value={question.name}
        on.input={editor.change_question(it => it.name = value, field: "question name")}
      />
    </label>
    <label>
      <input
        type="checkbox"
        role="switch"
        checked={question.is_advice}
        on.change={editor.change_question(it => it.is_advice = checked)}
      />
      "This is advice"
    </label>
    <h3>"What it plays"</h3>
    <Blocks blocks={question.blocks}/>
    <h3>"Where it leads"</h3>
    <Choices question={question}/>
    <label>
      <input
        type="checkbox"
        role="switch"
        checked={question.starts_fresh}
        on.change={editor.change_question(it => it.starts_fresh = checked)}
      />
      "Forget presses remembered from before"
    </label>
    <div class="row">
      if @is_first {
        <small class="muted">"Every call starts here."</small>
      } else {
        <button class="small" on.click={work.change(project => project.menu.start_at(question.id))}>
          "Start calls here"
        </button>
      }
      <button
        class="small ghost end"
        disabled={work.project.menu.questions.size == 1}
        on.click={work.change(project => project.remove_question(question.id))}
      >
        <Icon name={icons.trash_2}/>"Delete question"
      </button>
    </div>
  </div>
}
