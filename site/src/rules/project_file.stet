// Reads a project from a file or from the browser's storage, where anything may have been written.
import json
import ./cue { Cue }
import ./menu { Menu, Question }
import ./project { Project }

pub fn parse(text: Str) -> Project? {
  project = try json.try_decode<Project>(text)
  if is_sound(project) { project } else { none }
}

// The editor keeps all of this true, and relies on it.
fn is_sound(project: Project) -> Bool {
  (questions, callers) = (project.menu.questions, project.callers)
  links = questions.flat_map(question => question.exits()) + callers.map(caller => caller.goal)

  not questions.is_empty()
    and not callers.is_empty()
    and are_distinct(questions.map(question => question.id))
    and are_distinct(callers.map(caller => caller.id))
    and questions.all(has_distinct_parts)
    and callers.all(caller => are_distinct(caller.presses.map(press => press.id)))
    and callers.all(caller => caller.presses.all(press => is_in_menu(press.cue, project.menu)))
    and links.all(link => link is none or project.menu.question(link) is not none)
}

fn is_in_menu(cue: Cue, menu: Menu) -> Bool {
  :clip(clip) = cue else return true
  menu.question(clip.question_id)?.block(clip.block_id) is not none
}

fn has_distinct_parts(question: Question) -> Bool {
  are_distinct(question.blocks.map(block => block.id))
    and are_distinct(question.choices.map(choice => Int(choice.phone_key)))
}

fn are_distinct(ids: [Int]) -> Bool { Set.of(ids).size == ids.size }
