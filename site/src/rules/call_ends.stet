// Why a replay ends: each turn uses up either a press, or one of its question's tries.
part of call

spec fn tries_left(menu: Menu, unanswered: [Int]) -> Int {
  opaque

  claim 0 <= result <= most_tries * menu.questions.size

  menu.questions.sum(question => max(0, most_tries - unanswered.count(id => id == question.id)))
}

proof fn a_miss_costs_a_try(menu: Menu, unanswered: [Int], question: Question) {
  require menu.questions.has(question) and unanswered.count(id => id == question.id) < most_tries
  claim tries_left(menu, unanswered + [question.id]) < tries_left(menu, unanswered)
}
