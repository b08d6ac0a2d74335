// The project that's being edited, and its history.
import extra/undo
import ../rules/project { Project }
import ../sample

pub var kept = sample.advice_line()

// What a drag would make of the project, if it ended now.
var draft: Project? = none

var history = undo.History<Project>.new(max_steps: 200)

// The field that the latest step changed, while more typing or sliding there still joins that step.
var open_step: Text? = none

pub live project = @draft else @kept
pub live can_undo = @history.can_undo()
pub live can_redo = @history.can_redo()

pub fn change(make_change: fn(edit Project), field: Str? = none) {
  drop_draft()
  var changed = @kept
  make_change(edit changed)
  if changed == @kept { return }

  if field is none or field != @open_step { @history.record(@kept) }
  @open_step = field.map(name => Text(name))
  @kept = changed
}

pub fn try_change(make_change: fn(edit Project)) {
  var changed = @kept
  make_change(edit changed)
  @draft = changed
}

pub fn keep_draft() {
  changed = @draft.take() else return
  change(it => it = changed)
}

pub fn drop_draft() { @draft = none }

pub fn end_step() { @open_step = none }

pub fn step_back() {
  end_step()
  drop_draft()
  @history.undo(edit @kept)
}

pub fn step_forward() {
  end_step()
  drop_draft()
  @history.redo(edit @kept)
}
