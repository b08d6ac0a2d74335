import icons { Icon }
import uploads
import widgets/menus
import ../sample
import ../state/files
import ../state/work
import ./help { Help }

pub view Toolbar() {
  var shows_help = false

  <div class="row end" style.--gap="0.15rem">
    <button
      class="ghost icon"
      aria-label="Undo"
      data-tip="Undo"
      disabled={not work.can_undo}
      on.click={work.step_back()}
    >
      <Icon name={icons.undo_2}/>
    </button>
    <button
      class="ghost icon"
      aria-label="Redo"
      data-tip="Redo"
      disabled={not work.can_redo}
      on.click={work.step_forward()}
    >
      <Icon name={icons.redo_2}/>
    </button>
    <FileButtons/>
    <button class="primary" on.click={@shows_help = true}>"How it works"</button>
  </div>
  if @shows_help { <Help on.close={@shows_help = false}/> }
}

view FileButtons() {
  <menus.Menu class="ghost" aria-label="New">
    view label() {
      <Icon name={icons.file_plus}/> <span class="wide-only">"New"</span>
    }
    <menus.MenuItem on.click={files.replace_project(sample.blank(), "a blank menu")}>
      "Start a blank menu"
    </menus.MenuItem>
    <menus.MenuItem on.click={files.replace_project(sample.advice_line(), "the sample")}>
      "Start from the sample"
    </menus.MenuItem>
  </menus.Menu>
  <uploads.FileButton
    class="ghost"
    aria-label="Open"
    accept=".json"
    multiple={false}
    on.files={for file in value { files.open(file) }}
  >
    <Icon name={icons.folder_open}/><span class="wide-only">"Open"</span>
  </uploads.FileButton>
  <button class="ghost" aria-label="Download" on.click={files.download()}>
    <Icon name={icons.download}/><span class="wide-only">"Download"</span>
  </button>
}
