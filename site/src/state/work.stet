// The project that's being edited, and its history.
import extra/undo
import ../rules/project { Project }
import ../sample

pub var project = sample.advice_line()
var history = undo.History<Project>.new(max_steps: 200)

// The field that the latest step changed, while more typing or sliding there still joins that step.
var open_step: Text? = none

pub live can_undo = @history.can_undo()
pub live can_redo = @history.can_redo()

pub fn change(make_change: fn(edit Project), field: Str? = none) {
  var changed = @project
  make_change(edit changed)
  if changed == @project { return }

  if field is none or field != @open_step { @history.record(@project) }
  @open_step = field.map(name => Text(name))
  @project = changed
}

pub fn end_step() { @open_step = none }

pub fn step_back() {
  end_step()
  @history.undo(edit @project)
}

pub fn step_forward() {
  end_step()
  @history.redo(edit @project)
}
