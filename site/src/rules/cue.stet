// Callers react to what they hear, so a press can wait for a cue.
import json { Json }

// One clip in one question, the `nth` time that the caller hears it begin.
pub data ClipCue { question_id: Int, block_id: Int, nth: Int } where nth >= 1
ClipCue is Json

// What a press is timed from. A deleted cue keeps no ids, since a new clip may be given them.
pub type Cue = start | clip(ClipCue) | deleted_clip | deleted_question
Cue is Json

// The caller hears a clip begin. The times count from the first sound that reaches them.
pub data Hearing { cue: ClipCue, start: Int, question_start: Int }

// All the clips that a caller has heard begin, in order.
pub type Hearings {
  pub readonly all: List<Hearing>,
  // This is by a question's id and a block's.
  counts: Map<(Int, Int), Int>,
}
  claim every i, hearing in @all {
    hearing.cue.nth == 1 + times_heard(@all[..i], hearing.cue.question_id, hearing.cue.block_id)
  }
  claim every hearing in @all {
    hearing.cue.nth <= times_heard(@all, hearing.cue.question_id, hearing.cue.block_id)
  }
  claim every later, hearing in @all {
    every earlier in 0..later { @all[earlier].cue != hearing.cue }
  }
  claim every ids: (Int, Int) { (@counts.get(ids) else 0) == times_heard(@all, ids.0, ids.1) }

spec fn times_heard(all: [Hearing], question_id: Int, block_id: Int) -> Int {
  all.count(hearing => hearing.cue.question_id == question_id and hearing.cue.block_id == block_id)
}

pub fn Hearings.new() -> Hearings { Hearings { all: [], counts: Map() } }

pub fn Hearings.add(
  edit self,
  question_id: Int,
  block_id: Int,
  start: Int,
  question_start: Int,
) -> ClipCue {
  claim result.question_id == question_id and result.block_id == block_id
  claim @all == old @all + [Hearing { cue: result, start, question_start }]
  claim every earlier in old @all { earlier.cue != result }

  nth = (@counts.get((question_id, block_id)) else 0) + 1
  @counts[(question_id, block_id)] = nth
  cue = ClipCue { question_id, block_id, nth }
  @all.push(Hearing { cue, start, question_start })
  cue
}

// The ids of each one's question and block, when it began, and when its question did.
pub spec fn Hearings.onsets(self) -> [(Int, Int, Int, Int)] {
  @all.map(it => (it.cue.question_id, it.cue.block_id, it.start, it.question_start))
}

// When the caller hears this cue, if they ever do.
pub spec fn start_in(heard: [Hearing], cue: Cue) -> Int? {
  match cue {
    :start => 0
    :clip(clip) => heard.first_where(hearing => hearing.cue == clip)?.start
    :deleted_clip | :deleted_question => none
  }
}

pub fn Hearings.start_of(self, cue: Cue) -> Int? {
  claim result == start_in(@all, cue)

  if cue == :start { return 0 }
  @all.first_where(hearing => cue == :clip(hearing.cue))?.start
}
