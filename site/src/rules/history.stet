// The steps of Undo, and when each begins and ends.
//
// A step begins with a change to the project. If that names a `field`, more changes to the same
// field join it, so a burst of typing or sliding is one step. It ends at the first of these:
// - any other change, which begins the next step
// - a gesture for which `ends_step` is true
// - Undo or Redo
//
// Only then is it recorded, so a step that comes to nothing leaves Undo and Redo as they were.
import extra/undo
import ./project { Project }

const most_steps = 200

// What the designer does around her changes.
pub type Gesture = moved_focus | put_pointer_down | pulled_slider | typed_time

// A typed time may yet be refused, which puts back the time from before the typing. So its step has
// to outlast a click in its field, or a finger that only scrolls the page.
table ends_step(gesture: Gesture, is_typed_time: Bool) -> Bool {
  :moved_focus or :pulled_slider | _     => true
  :put_pointer_down              | false => true
  :put_pointer_down              | true  => false
  :typed_time                    | _     => false
}

// A step that hasn't ended. `before` is the project as it began.
data Step { field: Text?, before: Project, is_typed_time: Bool = false }

// This doesn't hold the project itself, so its methods are given that as `now`.
pub type History { ended: undo.History<Project>, open: Step? = none }

pub fn History.new() -> History { History { ended: undo.History.new(max_steps: most_steps) } }

// `now` is about to be changed.
pub fn History.note_change(edit self, now: Project, field: Str?) {
  if field is not none and field == @open?.field { return }

  @end_step(now)
  @open = Step { field: field.map(name => Text(name)), before: now }
}

pub fn History.note_gesture(edit self, now: Project, gesture: Gesture) {
  edit step = @open else return
  if gesture == :typed_time { step.is_typed_time = true }
  if ends_step(gesture, step.is_typed_time) { @end_step(now) }
}

fn History.end_step(edit self, now: Project) {
  step = @open.take() else return
  if step.before != now { @ended.record(step.before) }
}

// The project as it was before the step that a change to `field` would be part of.
pub fn History.before_step(self, now: Project, field: Str) -> Project {
  if @open is some(step) and step.field == field { step.before } else { now }
}

fn History.has_open_change(self, now: Project) -> Bool {
  @open is some(step) and step.before != now
}

pub fn History.can_undo(self, now: Project) -> Bool { @ended.can_undo() or @has_open_change(now) }

pub fn History.can_redo(self, now: Project) -> Bool {
  @ended.can_redo() and not @has_open_change(now)
}

// This and `step_forward` return whether there was a step to take.
pub fn History.step_back(edit self, edit now: Project) -> Bool {
  @end_step(now)
  @ended.undo(edit now)
}

pub fn History.step_forward(edit self, edit now: Project) -> Bool {
  @end_step(now)
  @ended.redo(edit now)
}
