// Callers react to what they hear, so a press can wait for a cue.
import json { Json }

// One clip in one question, the `nth` time that the caller hears it begin.
pub data ClipCue { question_id: Int, block_id: Int, nth: Int } where nth >= 1
ClipCue is Json

// What a press is timed from. A deleted cue keeps no ids, since a new clip may be given them.
pub type Cue = start | clip(ClipCue) | deleted_clip | deleted_question
Cue is Json

// A clip's beginning, and its question's. The times count from the first sound that reaches the
// caller.
pub data Onset { question_id: Int, block_id: Int, start: Int, question_start: Int }

// The caller hears a clip begin, for the `nth` time.
pub data Hearing { onset: Onset, nth: Int } where nth >= 1

pub fn Hearing.cue(self) -> ClipCue {
  claim result.question_id == @onset.question_id and result.block_id == @onset.block_id
  claim result.nth == @nth

  ClipCue { question_id: @onset.question_id, block_id: @onset.block_id, nth: @nth }
}

// All the clips that a caller has heard begin, in order.
pub type Hearings {
  pub readonly all: List<Hearing>,
  // This is by a question's id and a block's.
  counts: Map<(Int, Int), Int>,
}
  claim every i, hearing in @all {
    hearing.nth == 1 + times_heard(@all[..i], hearing.onset.question_id, hearing.onset.block_id)
  }
  claim every hearing in @all {
    hearing.nth <= times_heard(@all, hearing.onset.question_id, hearing.onset.block_id)
  }
  claim every later, hearing in @all {
    every earlier in 0..later { @all[earlier].cue() != hearing.cue() }
  }
  claim every ids: (Int, Int) { (@counts.get(ids) else 0) == times_heard(@all, ids.0, ids.1) }

spec fn times_heard(all: [Hearing], question_id: Int, block_id: Int) -> Int {
  all.count(it => it.onset.question_id == question_id and it.onset.block_id == block_id)
}

pub fn Hearings.new() -> Hearings { Hearings { all: [], counts: Map() } }

pub fn Hearings.add(edit self, onset: Onset) -> ClipCue {
  claim result.question_id == onset.question_id and result.block_id == onset.block_id
  claim @all == old @all + [Hearing { onset, nth: result.nth }]
  claim every earlier in old @all { earlier.cue() != result }

  ids = (onset.question_id, onset.block_id)
  hearing = Hearing { onset, nth: (@counts.get(ids) else 0) + 1 }
  @counts[ids] = hearing.nth
  @all.push(hearing)
  hearing.cue()
}

pub spec fn Hearings.onsets(self) -> [Onset] { @all.map(hearing => hearing.onset) }

// When the caller hears this cue, if they ever do.
pub spec fn start_in(heard: [Hearing], cue: Cue) -> Int? {
  match cue {
    :start => 0
    :clip(clip) => heard.first_where(hearing => hearing.cue() == clip)?.onset.start
    :deleted_clip | :deleted_question => none
  }
}

pub fn Hearings.start_of(self, cue: Cue) -> Int? {
  claim result == start_in(@all, cue)

  if cue == :start { return 0 }
  :clip(clip) = cue else return none
  @all.first_where(hearing => hearing.cue() == clip)?.onset.start
}
