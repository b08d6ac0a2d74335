// Mistakes in a menu that can be seen without replaying anyone.
import ./menu { Menu, Question }

pub table Problem   | message: Str {
  unreachable       | "No caller can get here."
  empty             | "There’s nothing to play yet."
  never_listens     | "It has choices, but no moment when a press counts."
  nothing_to_choose | "It listens, but has no choices."
}

pub fn problems(menu: Menu, question: Question) -> List<Problem> {
  blocks = question.blocks
  Problem.all.filter(problem => match problem {
    :unreachable => not reachable(menu).has(question.id)
    :empty => blocks.is_empty()
    :never_listens => not question.is_message() and blocks.all(block => block.rule != :counted)
    :nothing_to_choose => question.is_message() and blocks.any(block => block.kind == :window)
  })
}

fn reachable(menu: Menu) -> Set<Int> {
  var reached = Set<Int>()
  var to_visit: List<Int?> = [menu.questions.first()?.id]
  while to_visit.pop() is some(next) {
    question = menu.question(next) else continue
    if reached.has(question.id) { continue }
    reached.add(question.id)
    to_visit.append(question.exits())
  }

  reached
}
