// Swapping the whole project for another, and taking it in and out as a file.
import browser
import json
import widgets/toasts
import ../rules/project { Project }
import ../rules/project_file
import ./editor
import ./trial
import ./work

pub fn replace_project(project: Project, name: Str) {
  work.change(it => it = project)
  editor.open(project.menu.questions[0].id)
  trial.choose(project.callers[0].id)
  toasts.show("Opened {name}. Undo brings back what you had.")
}

pub action open(file: File) {
  queue if running

  text = await Files.read_text(file)
  if project_file.parse(text else "") is some(project) {
    replace_project(project, file.name)
  } else {
    toasts.show("That file isn’t a menu that this page can read.", kind: :error)
  }
}

pub fn download() {
  Files.download(File([json.encode(work.project)], "voice-menu.json"))
}
