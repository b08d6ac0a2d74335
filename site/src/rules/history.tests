import ../sample

// These tests change only the first caller's name.
data Desk { project: Project, history: History }

fn Desk.new() -> Desk { Desk { project: sample.blank(), history: History() } }

fn Desk.rename(edit self, name: Str, field: Str? = none) {
  @history.note_change(@project, field)
  @project.callers[0].name = name
}

fn Desk.note(edit self, gesture: Gesture) { @history.note_gesture(@project, gesture) }

// Undoes everything, and returns the name after each step.
fn Desk.undo_all(edit self) -> List<Text> {
  var names = List<Text>()
  while @history.step_back(edit @project) { names.push(@project.callers[0].name) }
  names
}

test "changes join one step only if they name the same field" {
  var desk = Desk()
  desk.rename("A", field: "name")
  desk.rename("B", field: "name")
  desk.rename("C", field: "other")
  desk.rename("D")
  desk.rename("E")
  expect desk.undo_all() == ["D", "C", "B", "First caller"]
}

test "moving the focus or pulling a slider ends any step, and the pointer any but a typed time's" {
  (gesture, is_typed_time, steps) = each(
    (Gesture.moved_focus, false, 2),
    (Gesture.moved_focus, true, 2),
    (Gesture.pulled_slider, false, 2),
    (Gesture.pulled_slider, true, 2),
    (Gesture.put_pointer_down, false, 2),
    (Gesture.put_pointer_down, true, 1),
  )
  var desk = Desk()
  desk.rename("A", field: "name")
  if is_typed_time { desk.note(:typed_time) }
  desk.note(gesture)
  desk.rename("B", field: "name")
  expect desk.undo_all().size == steps
}

test "a step that comes to nothing leaves Undo and Redo as they were" {
  var desk = Desk()
  desk.rename("A")
  expect desk.undo_all() == ["First caller"]

  desk.rename("B", field: "name")
  expect desk.history.can_undo(desk.project) and not desk.history.can_redo(desk.project)
  desk.rename("First caller", field: "name")
  desk.note(:moved_focus)
  expect not desk.history.can_undo(desk.project) and desk.history.can_redo(desk.project)
}
