import ../state/work

// Picks a question's id, or none, which is offered under the name `nothing`.
pub view QuestionSelect(label: Str, chosen: Int?, nothing: Str, on.choose: Int?) {
  <select
    aria-label={label}
    value={chosen.map(id => "{id}") else "none"}
    on.change={on.choose(value.to_int())}
  >
    for question in work.project.menu.questions {
      <option value="{question.id}">{question.title()}</option>
    }
    <option value="none">{nothing}</option>
  </select>
}
