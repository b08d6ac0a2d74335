// Swapping the whole project for another, and taking it in and out as a file.
import browser
import json
import widgets/dialog
import widgets/toasts
import ../rules/project { Project }
import ../rules/project_file
import ../sample
import ./editor
import ./trial
import ./work

pub action replace_project(project: Project, name: Text) {
  queue if running

  if work.project == project {
    toasts.show("Opened {name}.")
    return
  }

  if not await may_replace(name) { return }
  work.change(it => it = project)
  editor.open(project.menu.questions[0].id)
  trial.choose(project.callers[0].id)
  toasts.show("Opened {name}. Undo brings back what you had.")
}

// The browser keeps just one project, and Undo doesn't outlast the page.
fn may_replace(name: Str) -> Bool {
  if work.project == sample.advice_line() or work.project == sample.blank() { return true }

  await dialog.confirm(
    "Replace your work with {name}?",
    detail: "Undo can’t bring it back once this page is closed or reloaded. To keep it, download it first.",
    accept: "Replace it",
    decline: "Keep my work",
    is_destructive: true,
  )
}

pub action open(file: File) {
  queue if running

  text = await Files.read_text(file)
  if project_file.parse(text else "") is some(project) {
    replace_project(project, file.name)
  } else {
    toasts.show("That file isn’t a menu that this page can read.", kind: :error)
  }
}

pub fn download() {
  Files.download(File([json.encode(work.project)], "voice-menu.json"))
}
