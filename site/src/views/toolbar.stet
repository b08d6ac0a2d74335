import icons { Icon }
import ../state/work

pub view Toolbar() {
  <div class="row end" style.--gap="0.15rem">
    <button
      class="ghost icon"
      aria-label="Undo"
      data-tip="Undo"
      disabled={not work.can_undo}
      on.click={work.step_back()}
    >
      <Icon name={icons.undo_2}/>
    </button>
    <button
      class="ghost icon"
      aria-label="Redo"
      data-tip="Redo"
      disabled={not work.can_redo}
      on.click={work.step_forward()}
    >
      <Icon name={icons.redo_2}/>
    </button>
  </div>
}
