// A call is one caller's way through a menu. Everything that the preview shows is read from it.
import ./block { Block, Kind, PressRule }
import ./caller { Caller, Delay, MadePress, Press, latest_press }
import ./cue { Cue, Hearing, Hearings, Onset, start_in }
import ./limit { CallLimit, is_before_limit }
import ./menu { Menu, Question }
import ./reasons {
  after_a_turn, arrival_of, has_true_fate, is_answered_in, is_settled_in, is_short,
  is_taken_in_turn, outlasts_turn,
}
import ./receiver {
  Answer, Outcome, are_in_order, are_taken_in_order, is_given_by, is_settled_by, used_presses,
}
import ./schedule { are_on_cue, moment_of }
import ./turn {
  Clip, Turn, fate_at, have_arrived, is_cut_properly, is_played_properly, onset_of, onsets_in,
  play_turn,
}

part agreement
part call_ends
part same_call
part same_cues
part same_presses
part until_limit

// A menu may loop, so the system hangs up rather than play a question that has gone unanswered this
// many times in a row. It only does so between turns, which is why it can't cut a warning short.
pub const most_tries = 3

pub type Ending = hung_up | gave_up | out_of_time

pub type Call {
  pub readonly delay: Delay,
  pub readonly limit: CallLimit?,
  pub readonly turns: List<Turn>,
  pub readonly outcomes: List<Outcome>,
  pub readonly hearings: Hearings,
  pub readonly length: Int,
  pub readonly ending: Ending,
}
  claim every turn in @turns { is_played_properly(turn) and is_cut_properly(turn, @limit) }
  // No question begins at or after the limit.
  claim every turn in @turns { @limit is none or turn.start < (@limit else 0) }
  claim follow_one_another(@turns, @length)
  claim @hearings.onsets() == @turns.flat_map(onsets_in)
  claim are_paired(@turns, @outcomes, @delay)
  claim are_in_order(@outcomes) and are_taken_in_order(@outcomes)
  claim every outcome in @outcomes { has_true_fate(outcome, @delay, @turns, @length) }
  claim are_ties_settled(@turns, @outcomes, @delay)

spec fn follow_one_another(turns: [Turn], length: Int) -> Bool {
  length == (turns.last()?.end else 0)
    and length == turns.sum(turn => turn.clips.sum(clip => clip.end - clip.start))
    and every i, turn in turns {
      turn.start == (if i == 0 { 0 } else { turns[i - 1].end })
        and turn.end <= length
        and every earlier in 0..i { turns[earlier].end <= turn.start }
    }
}

// Each answer has a press that's shown as used for it, and each press that's shown as used gave the
// answer in its turn.
spec fn are_paired(turns: [Turn], outcomes: [Outcome], delay: Delay) -> Bool {
  answers_have_presses = every number, turn in turns {
    if turn.answer is some(answer) { is_given_by(answer, outcomes, delay, number) }
  }

  answers_have_presses and every i, outcome in outcomes {
    if outcome.fate is :used(number) { turns.get(number)?.answer?.outcome == i }
  }
}

spec fn are_ties_settled(turns: [Turn], outcomes: [Outcome], delay: Delay) -> Bool {
  every i, outcome in outcomes {
    if outcome.fate is :used(number) | :ignored(number, _) {
      is_taken_in_turn(i, outcome, delay, turns[number])
    }
  }
}

pub fn replay(menu: Menu, caller: Caller) -> Call {
  claim are_on_cue(result.outcomes, caller.presses, result.hearings.all)
  claim result.delay == caller.delay and result.limit == menu.limit
  claim every turn in result.turns { menu.questions.has(turn.question) }

  // It starts at the first question, and follows the links until it hangs up, gives up or is out
  // of time.
  claim every i, turn in result.turns { due_after(menu, result.turns[..i]) == turn.question }
  claim result.ending == ending_after(menu, result.turns, menu.limit)

  // It never plays a question a fourth time since the last answer.
  claim every i, turn in result.turns { misses(result.turns[..i], turn.question.id) < 3 }

  // However the menu loops, the call ends: it can go round three times, and three more per press.
  claim terminates
  claim result.turns.size <= 3 * menu.questions.size * (caller.presses.size + 1)

  // The exception is the clock's overflow, which would take a call of millions of years.
  claim never panics except [Block.end_from]

  presses = caller.presses
  var outcomes = schedule.start_call(presses), hearings = Hearings()
  var turns = List<Turn>(), length = 0
  var next = menu.questions.first()?.id
  var unanswered = List<Int>(), ending = Ending.hung_up
  while ending == :hung_up and menu.question(next) is some(question) {
    invariant every outcome in outcomes { has_true_fate(outcome, caller.delay, turns, length) }
    invariant are_ties_settled(turns, outcomes, caller.delay)
    invariant have_arrived(outcomes, caller.delay, length)
    invariant hearings.onsets() == turns.flat_map(onsets_in)
    invariant menu.question(next) == due_after(menu, turns)
    invariant ending
      == if turns.last() is some(last) and outruns_limit(last, menu.limit) {
        Ending.out_of_time
      } else {
        Ending.hung_up
      }

    invariant every id: Int {
      unanswered.count(other => other == id) == misses(turns, id) <= 3
    }

    decreases (presses.size - used_presses(outcomes), tries_left(menu, unanswered))
    invariant turns.size + tries_left(menu, unanswered)
      <= most_tries * menu.questions.size * (used_presses(outcomes) + 1)

    if unanswered.count(id => id == question.id) >= most_tries {
      ending = :gave_up
      break
    }

    if not is_before_limit(length, menu.limit) {
      ending = :out_of_time
      break
    }

    spec before = outcomes
    proof a_miss_costs_a_try(menu, unanswered, question)
    turn = play_turn(
      edit outcomes,
      edit hearings,
      presses,
      caller.delay,
      turns.size,
      question,
      length,
      menu.limit,
    )
    if turn.answer is none { unanswered.push(question.id) } else { unanswered.clear() }
    prove every i, outcome in outcomes {
      has_true_fate(outcome, caller.delay, turns + [turn], turn.end)
    } by {
      after_a_turn(
        Outcome { ..outcome, fate: fate_at(before, i) },
        outcome,
        caller.delay,
        turns,
        turn,
      )
    }

    if turn.overruns(menu.limit) { ending = :out_of_time }
    length = turn.end
    next = turn.next()
    turns.push(turn)
  }

  Call { delay: caller.delay, limit: menu.limit, turns, outcomes, hearings, length, ending }
}

// Why a call is over after these turns, or none if it isn't.
spec fn ending_after(menu: Menu, turns: [Turn], limit: CallLimit?) -> Ending? {
  if turns.last() is some(turn) and outruns_limit(turn, limit) { return :out_of_time }

  due = due_after(menu, turns) else return :hung_up
  if misses(turns, due.id) == 3 { return :gave_up }
  if limit is some(last) and turns.last()?.end == last { :out_of_time } else { none }
}

// The turn goes past the limit, or reaches it with some of a clip still to come.
spec fn outruns_limit(turn: Turn, limit: CallLimit?) -> Bool {
  last = limit else return false
  turn.end > last
    or (turn.end == last and turn.answer is none and any clip in turn.clips { is_short(clip) })
}

// The question that the menu says comes after these turns, or none to hang up.
spec fn due_after(menu: Menu, turns: [Turn]) -> Question? {
  last = turns.last() else return menu.questions.first()
  id = if last.answer is some(answer) { answer.choice.next } else { last.question.otherwise }
  menu.questions.first_where(question => question.id == id)
}

// How many times a question has been played since the last answer.
spec fn misses(turns: [Turn], id: Int) -> Int {
  last = turns.last() else return 0
  if last.answer is not none { return 0 }
  misses(turns[..turns.size - 1], id) + if last.question.id == id { 1 } else { 0 }
}

// The clips that weren't skipped.
pub fn Call.clips(self) -> List<Clip> {
  @turns.flat_map(turn => turn.clips.filter(clip => clip.played() > 0))
}

pub fn Call.clip_at(self, time: Int) -> Clip? {
  @clips().first_where(clip => clip.start <= time < clip.end)
}

// A run of clips that all treat a press in the same way.
pub data Stretch { rule: PressRule, start: Int, end: Int }

pub fn Call.stretches(self) -> List<Stretch> {
  var stretches = List<Stretch>()
  for clip in @clips() {
    if stretches.last()?.rule == clip.block.rule {
      stretches[stretches.size - 1].end = clip.end
    } else {
      stretches.push(Stretch { rule: clip.block.rule, start: clip.start, end: clip.end })
    }
  }

  stretches
}

pub fn Call.time_in(self, kind: Kind) -> Int {
  @clips().filter(clip => clip.block.kind == kind).sum(clip => clip.played())
}

// This is none if the press isn't made.
pub fn Call.made(self, press_id: Int?) -> MadePress? {
  @outcomes.first_where(outcome => outcome.press.id == press_id)?.press
}

// Why a press isn't made.
pub type Lapse = never_heard | clip_deleted | question_deleted | too_late

pub data Unmade { press: Press, lapse: Lapse }

pub fn Call.unmade(self, caller: Caller) -> List<Unmade> {
  claim result.size == caller.presses.count(press => moment_of(press, @hearings.all) is none)
  claim every unmade in result {
    caller.presses.has(unmade.press) and @lapse_of(unmade.press) == unmade.lapse
  }

  caller.presses.filter_map(press => Unmade { press, lapse: try @lapse_of(press) })
}

// This is none if the press is made.
pub fn Call.lapse_of(self, press: Press) -> Lapse? {
  claim (result is none) == (moment_of(press, @hearings.all) is not none)
  claim match result {
    some(:never_heard) => press.cue is :clip(cue)
      and every hearing in @hearings.all { hearing.cue() != cue }
    some(:clip_deleted) => press.cue == :deleted_clip
    some(:question_deleted) => press.cue == :deleted_question
    some(:too_late) =>
      start_in(@hearings.all, press.cue) is some(start) and start + press.wait > 18_000
    none => true
  }

  if press.cue == :deleted_clip { return :clip_deleted }
  if press.cue == :deleted_question { return :question_deleted }

  start = @hearings.start_of(press.cue) else return :never_heard
  if start > latest_press - press.wait { :too_late } else { none }
}

pub fn Call.answer_from(self, outcome: Outcome) -> Answer? {
  if outcome.fate is :used(number) { @turns[number].answer } else { none }
}

// Nothing that a caller presses can cost them any of a warning in a question that they reach.
pub proof fn warnings_play_in_full(call: Call) {
  claim every turn in call.turns {
    every i, block in turn.question.blocks {
      if block.kind == :warning { turn.clips[i].end - turn.clips[i].start == block.length }
    }
  }
}

// The harms: airtime past the limit goes on anything but a warning, or a press is taken too late.
pub proof fn only_warnings_pass_the_limit(call: Call, limit: CallLimit) {
  require call.limit == limit
  claim every turn in call.turns {
    turn.start < limit and (turn.answer?.at else 0) < limit and every clip in turn.clips {
      clip.block.kind == :warning or clip.end <= limit or clip.end == clip.start
    }
  }
}

// The other harms: a call is said to be Out of time though it had some left, or isn't though it ran
// over.
pub proof fn out_of_time_is_true(menu: Menu, caller: Caller) {
  spec call = replay(menu, caller)
  claim if call.ending == :out_of_time { menu.limit is some(limit) and call.length >= limit }
  claim if menu.limit is some(limit) and call.length > limit { call.ending == :out_of_time }
}

pub proof fn no_press_answers_twice(call: Call) {
  claim every i, first in call.turns {
    every j, second in call.turns {
      i == j or first.answer is none or first.answer?.outcome != second.answer?.outcome
    }
  }
}

// The harm: a press vanishes, or is shown both as made and as not made.
pub proof fn each_press_is_made_once_or_listed(menu: Menu, caller: Caller) {
  spec call = replay(menu, caller)
  claim call.outcomes.size + call.unmade(caller).size == caller.presses.size
  claim every place, press in caller.presses {
    (call.lapse_of(press) is none) == any outcome in call.outcomes { outcome.press.place == place }
  }

  claim every i, first in call.outcomes {
    every j, second in call.outcomes { i == j or first.press.place != second.press.place }
  }
}

// The other harm: a caller reacts to a clip that was skipped, or before they could have heard it.
pub proof fn cued_presses_follow_a_clip_that_was_played(menu: Menu, caller: Caller) {
  spec call = replay(menu, caller)
  claim every outcome in call.outcomes {
    press = caller.presses[outcome.press.place]
    if press.cue is :clip(cue) {
      any turn in call.turns {
        turn.question.id == cue.question_id and any clip in turn.clips {
          clip.block.id == cue.block_id
            and clip.start < clip.end
            and clip.start < outcome.press.heard
            and outcome.press.heard == clip.start + press.wait
        }
      }
    }
  } by {
    if caller.presses[outcome.press.place].cue is :clip(cue) {
      place = call.hearings.all.find_where(hearing => hearing.cue() == cue) else never
      onset = call.hearings.onsets()[place]
      prove call.turns.flat_map(onsets_in).has(onset)
      turn = call.turns.first_where(other => onsets_in(other).has(onset)) else never
      played = turn.clips.filter(clip => clip.start < clip.end)
      position = onsets_in(turn).find(onset) else never
      prove turn.clips.has(played[position])
    }
  }
}
