// Dragging a press, or the end of a clip, along the timeline. Until the drop it's only a draft.
// Whatever can be dragged is drawn as a DragHandle or a DragButton, and nothing else starts a drag.
import extra/sortable/dragging
import ../rules/call { replay }
import ../rules/cueing
import ../rules/project { Project }
import ./viewport { along_lanes }
import ./work

pub type Grip = press(caller_id: Int, press_id: Int) | clip_end(question_id: Int, block_id: Int)

// `x` is where the pointer went down. It's measured along the lanes, which keeps a drag right if
// they're scrolled partway through. `scale` is in pixels for each tenth of a second.
data Grab { grip: Grip, x: F64, scale: Int }

var held: Grab? = none

// Whether the latest grab has shifted anything. If it hasn't, it's a tap, however unsteady.
var has_shifted = false

live gesture = dragging.drag<Grab>(
  on.lift: lift(value),
  on.follow: follow(),
  on.drop: work.keep_draft(),
  on.cancel: work.drop_draft(),
)

pub live is_pressed = @gesture.is_pressed

pub view DragHandle(grip: Grip, scale: Int, ...div) {
  <div ... on.pointerdown={begin(grip, scale, event)} on.touchstart={claim_touch(event)}></div>
}

// A finger's tap brings no click or focus, since its touch is claimed. `on.tap` comes instead.
pub view DragButton(grip: Grip, scale: Int, children: view(), on.tap, ...button) {
  <button
    ...
    on.pointerdown={begin(grip, scale, event)}
    on.touchstart={claim_touch(event)}
    on.touchend={if not @has_shifted { on.tap() }}
  >
    children()
  </button>
}

fn begin(grip: Grip, scale: Int, event: PointerEvent) {
  @has_shifted = false

  // A finger needn't rest first, and a mouse has to move a little, so that a click moves nothing.
  @gesture.begin(
    Grab { grip, x: along_lanes(event.client_x), scale },
    event.handle,
    on_handle: event.touch,
  )
}

// A browser would otherwise take a short drag for a tap as well, and click whatever had by then
// come to be where the finger went down. The touch's end is too late, since a clip's edge may have
// left the page by then.
fn claim_touch(event: BasicEvent) { event.prevent_default() }

task abandon_on_escape {
  run while @gesture.is_lifted

  await Window.wait_for_key("Escape")
  work.drop_draft()
  @gesture.stop()
}

fn lift(grab: Grab) {
  @held = grab
  follow()
}

fn follow() {
  grab = @held else return
  tenths =
    ((along_lanes(@gesture.pointer.x) - grab.x) / F64(grab.scale)).round().to_int() else return
  if tenths != 0 { @has_shifted = true }
  work.try_change(project => shift(edit project, grab.grip, tenths))
}

fn shift(edit project: Project, grip: Grip, tenths: Int) {
  match grip {
    :press(caller_id, press_id) => project.change_call(caller_id, (caller, menu) => {
      made = replay(menu, caller).made(press_id) else return
      cueing.move_press(edit caller, menu, press_id, made.moved_by(tenths))
    })
    :clip_end(question_id, block_id) => project.menu.change_question(
      question_id,
      question => question.change_block(block_id, block => block.lengthen(tenths)),
    )
  }
}
