// The project that's being edited, and its history.
import storage
import extra/undo
import ../rules/project { Project }
import ../rules/project_file
import ../sample

live saved = storage.slot(
  "project",
  sample.advice_line(),
  from_text: project_file.parse,
  on.outside_change: forget_history(),
)

live kept = @saved.value
pub live is_unreadable = @saved.is_unreadable

// What a drag would make of the project, if it ended now.
var draft: Project? = none

var history = undo.History<Project>.new(max_steps: 200)

// The field that the latest step changed, while more typing or sliding there still joins that step.
var open_step: Text? = none

pub live project = @draft else @kept
pub live can_undo = @history.can_undo()
pub live can_redo = @history.can_redo()

pub fn change(make_change: fn(edit Project), field: Str? = none) {
  drop_draft()
  var changed = copy @kept
  make_change(edit changed)
  if changed == @kept { return }

  if field is none or field != @open_step { @history.record(@kept) }
  @open_step = field.map(name => Text(name))
  @saved.set(changed)
}

pub fn try_change(make_change: fn(edit Project)) {
  var changed = copy @kept
  make_change(edit changed)
  @draft = changed
}

pub fn keep_draft() {
  changed = @draft.take() else return
  change(it => it = changed)
}

pub fn drop_draft() { @draft = none }

pub fn end_step() { @open_step = none }

pub fn step_back() { travel(it => @history.undo(edit it)) }

pub fn step_forward() { travel(it => @history.redo(edit it)) }

fn travel(take_step: fn(edit Project) -> Bool) {
  end_step()
  drop_draft()
  var changed = copy @kept
  if take_step(edit changed) { @saved.set(changed) }
}

// Otherwise, Undo would erase what another tab has done.
fn forget_history() {
  end_step()
  drop_draft()
  @history.clear()
}
