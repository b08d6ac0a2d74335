import json { Json }
import ./caller { Caller, Press }
import ./cue { Cue }
import ./menu { Menu }

// All that the designer makes: a menu, and the callers that she tries it on.
pub data Project { menu: Menu, callers: List<Caller> }
Project is Json { is_saved = true }

pub fn Project.change_caller(edit self, id: Int, make_change: fn(edit Caller)) {
  if edit @callers.first_where(other => other.id == id) is some(caller) { make_change(edit caller) }
}

// This is for a change that depends on what the caller hears.
pub fn Project.change_call(edit self, caller_id: Int, make_change: fn(edit Caller, Menu)) {
  if edit @callers.first_where(other => other.id == caller_id) is some(caller) {
    make_change(edit caller, @menu)
  }
}

// Whatever led to the question now hangs up, whoever wanted it has no goal, and presses lose their
// cues in it. Otherwise they would all attach themselves to the next question that's given its id.
pub fn Project.remove_question(edit self, id: Int) {
  claim every question in @menu.questions { question.id != id and not question.leads_to(id) }
  claim every caller in @callers {
    caller.goal != id and every press in caller.presses {
      if press.cue is :clip(cue) { cue.question_id != id }
    }
  }

  // Nothing else is lost.
  spec kept = (old @menu.questions).filter(question => question.id != id)
  claim @menu.questions.size == kept.size and @callers.size == old @callers.size
  claim @menu.limit == old @menu.limit
  claim every i, question in kept { @menu.questions[i].is_unlinked(question, id) }
  claim every i, caller in old @callers {
    (goal, presses) = (if caller.goal == id { none } else { caller.goal }, @callers[i].presses)
    @callers[i] == Caller { ..caller, goal, presses }
      and have_lost_cues(presses, caller.presses, id, none, :deleted_question)
  }

  @menu.questions.retain(question => question.id != id)
  for edit question in @menu.questions { question.unlink(id) }
  for edit caller in @callers {
    if caller.goal == id { caller.goal = none }
    lose_cues(edit caller.presses, id, none, :deleted_question)
  }
}

pub fn Project.remove_block(edit self, question_id: Int, block_id: Int) {
  claim @callers.size == old @callers.size
  claim every i, caller in old @callers {
    presses = @callers[i].presses
    @callers[i] == Caller { ..caller, presses }
      and have_lost_cues(presses, caller.presses, question_id, block_id, :deleted_clip)
  }

  @menu.change_question(question_id, it => it.blocks.retain(block => block.id != block_id))
  for edit caller in @callers {
    lose_cues(edit caller.presses, question_id, block_id, :deleted_clip)
  }
}

fn lose_cues(edit presses: List<Press>, question_id: Int, block_id: Int?, lost: Cue) {
  claim have_lost_cues(presses, old presses, question_id, block_id, lost)

  for edit press in presses {
    :clip(cue) = press.cue else continue
    if cue.question_id == question_id and cue.block_id == (block_id else cue.block_id) {
      press.cue = lost
    }
  }
}

// `presses` is `before`, except that each cue in the question, or in that block of it, is `lost`.
spec fn have_lost_cues(
  presses: [Press],
  before: [Press],
  question_id: Int,
  block_id: Int?,
  lost: Cue,
) -> Bool {
  presses.size == before.size and every i, press in before {
    is_lost = press.cue is :clip(cue)
      and cue.question_id == question_id
      and (block_id is none or cue.block_id == block_id)
    (presses[i].id, presses[i].phone_key, presses[i].wait)
        == (press.id, press.phone_key, press.wait)
      and presses[i].cue == if is_lost { lost } else { press.cue }
  }
}
