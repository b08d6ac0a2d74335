import json { Json }
import ./caller { Caller }
import ./menu { Menu }

// All that the designer makes: a menu, and the callers that she tries it on.
pub data Project { menu: Menu, callers: List<Caller> }
Project is Json { is_saved = true }

pub fn Project.change_caller(edit self, id: Int, make_change: fn(edit Caller)) {
  if edit @callers.first_where(other => other.id == id) is some(caller) { make_change(edit caller) }
}

// Whatever led to the question now hangs up, and whoever wanted it has no goal. Otherwise they
// would all attach themselves to the next question that's given its id.
pub fn Project.remove_question(edit self, id: Int) {
  claim every question in @menu.questions { question.id != id and not question.leads_to(id) }
  claim every caller in @callers { caller.goal != id }

  // Nothing else is lost.
  spec kept = (old @menu.questions).filter(question => question.id != id)
  claim @menu.questions.size == kept.size and @callers.size == old @callers.size
  claim every i, question in kept { @menu.questions[i].is_unlinked(question, id) }
  claim every i, caller in old @callers {
    @callers[i] == if caller.goal == id { Caller { ..caller, goal: none } } else { caller }
  }

  @menu.questions.retain(question => question.id != id)
  for edit question in @menu.questions { question.unlink(id) }
  for edit caller in @callers {
    if caller.goal == id { caller.goal = none }
  }
}
