// The question and the block that are open in the menu's editor.
import ../rules/block { Block, Kind }
import ../rules/ids { unused_id }
import ../rules/menu { Question }
import ./work

var question_id: Int? = work.project.menu.questions.first()?.id
pub var block_id: Int? = none

pub live question: Question? = work.project.menu.question(@question_id)

pub fn open(question_id: Int?, block_id: Int? = none) {
  @question_id = question_id
  @block_id = block_id
}

pub fn toggle_block(id: Int) {
  @block_id = if @block_id == id { none } else { id }
}

pub fn change_question(make_change: fn(edit Question), field: Str? = none) {
  id = @question_id else return
  work.change(project => project.menu.change_question(id, make_change), field: field)
}

pub fn change_block(make_change: fn(edit Block), field: Str? = none) {
  id = @block_id else return
  change_question(it => it.change_block(id, make_change), field: field)
}

pub fn add_block(kind: Kind) {
  (id, after) = (@question?.next_block_id(), @block_id)
  change_question(it => it.add_block(kind, after))
  @block_id = id
}

pub fn remove_block(id: Int) {
  open_id = @question_id else return
  work.change(project => project.remove_block(open_id, id))
}

pub fn add_question() {
  id = unused_id(work.project.menu.questions.map(other => other.id))
  work.change(project => project.menu.questions.push(Question { id, name: "" }))
  open(id)
}
