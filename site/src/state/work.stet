// The project that's being edited, and its history. rules/history.stet says when a step of Undo
// begins and ends, and what a change's `field` is for.
import storage
import ../rules/history { Gesture, History }
import ../rules/project { Project }
import ../rules/project_file
import ../sample

live saved = storage.slot(
  "project",
  sample.advice_line(),
  from_text: project_file.parse,
  on.outside_change: forget_history(),
)

live kept = @saved.value
pub live is_unreadable = @saved.is_unreadable

// What a drag would make of the project, if it ended now.
var draft: Project? = none

var history = History()

pub live project = @draft else @kept
pub live can_undo = @history.can_undo(@kept)
pub live can_redo = @history.can_redo(@kept)

pub fn change(make_change: fn(edit Project), field: Str? = none) {
  drop_draft()
  var changed = copy @kept
  make_change(edit changed)
  if changed == @kept { return }

  @history.note_change(@kept, field)
  @saved.set(changed)
}

// Makes the change in place of all that this step in `field` has done so far.
pub fn revise(make_change: fn(edit Project), field: Str) {
  var changed = @history.before_step(@kept, field)
  make_change(edit changed)
  change(it => it = copy changed, field: field)
}

pub fn note_gesture(gesture: Gesture) { @history.note_gesture(@kept, gesture) }

pub fn try_change(make_change: fn(edit Project)) {
  var changed = copy @kept
  make_change(edit changed)
  @draft = changed
}

pub fn keep_draft() {
  changed = @draft.take() else return
  change(it => it = changed)
}

pub fn drop_draft() { @draft = none }

pub fn step_back() { travel(it => @history.step_back(edit it)) }

pub fn step_forward() { travel(it => @history.step_forward(edit it)) }

fn travel(take_step: fn(edit Project) -> Bool) {
  drop_draft()
  var changed = copy @kept
  if take_step(edit changed) { @saved.set(changed) }
}

// Otherwise, Undo would erase what another tab has done.
fn forget_history() {
  drop_draft()
  @history = History()
}
