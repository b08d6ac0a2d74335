// The project that's being edited, and its history.
import storage
import extra/undo
import ../rules/project { Project }
import ../rules/project_file
import ../sample

live saved = storage.slot(
  "project",
  sample.advice_line(),
  from_text: project_file.parse,
  on.outside_change: forget_history(),
)

live kept = @saved.value
pub live is_unreadable = @saved.is_unreadable

// What a drag would make of the project, if it ended now.
var draft: Project? = none

var history = undo.History<Project>.new(max_steps: 200)

// More typing or sliding in `field` joins this step. It enters the history only as it ends, so one
// that comes to nothing leaves Undo and Redo as they were.
data Step { field: Text?, before: Project, is_held: Bool = false }

var open_step: Step? = none
live has_open_change = @open_step is some(step) and step.before != @kept

pub live project = @draft else @kept
pub live can_undo = @has_open_change or @history.can_undo()
pub live can_redo = not @has_open_change and @history.can_redo()

pub fn change(make_change: fn(edit Project), field: Str? = none) {
  drop_draft()
  var changed = copy @kept
  make_change(edit changed)
  if changed == @kept { return }

  if field is none or field != @open_step?.field {
    end_step()
    @open_step = Step { field: field.map(name => Text(name)), before: @kept }
  }

  @saved.set(changed)
}

// Makes the change in place of all that this step in `field` has done so far.
pub fn revise(make_change: fn(edit Project), field: Str) {
  var changed = if @open_step is some(step) and step.field == field {
    copy step.before
  } else {
    copy @kept
  }

  make_change(edit changed)
  change(it => it = copy changed, field: field)
}

pub fn try_change(make_change: fn(edit Project)) {
  var changed = copy @kept
  make_change(edit changed)
  @draft = changed
}

pub fn keep_draft() {
  changed = @draft.take() else return
  change(it => it = changed)
}

pub fn drop_draft() { @draft = none }

pub fn end_step() {
  step = @open_step.take() else return
  if step.before != @kept { @history.record(step.before) }
}

// A typed time may yet be refused, so its step has to outlast a click in its field, or a scroll.
pub fn hold_step() {
  if edit @open_step is some(step) { step.is_held = true }
}

pub fn end_step_unless_held() {
  if @open_step?.is_held != true { end_step() }
}

pub fn step_back() { travel(it => @history.undo(edit it)) }

pub fn step_forward() { travel(it => @history.redo(edit it)) }

fn travel(take_step: fn(edit Project) -> Bool) {
  end_step()
  drop_draft()
  var changed = copy @kept
  if take_step(edit changed) { @saved.set(changed) }
}

// Otherwise, Undo would erase what another tab has done.
fn forget_history() {
  end_step()
  drop_draft()
  @history.clear()
}
