// The caller who's being previewed, and their call.
import ../rules/call { replay }
import ./work

var chosen_id: Int? = none

pub live caller =
  work.project.callers.first_where(other => other.id == @chosen_id) else work.project.callers[0]

pub live current = replay(work.project.menu, @caller)

pub fn choose(id: Int) { @chosen_id = id }
