// The caller who's being previewed, and their call.
import ../rules/call { Unmade, replay }
import ../rules/caller { Caller, HeardTime, MadePress, Press, latest_press }
import ../rules/cue { Cue }
import ../rules/cueing
import ../rules/ids { unused_id }
import ../rules/leeway { Zone }
import ../rules/menu { Menu, PhoneKey }
import ./player
import ./work

var chosen_id: Int? = none
var press_id: Int? = work.project.callers[0].presses.first()?.id

pub live caller =
  work.project.callers.first_where(other => other.id == @chosen_id) else work.project.callers[0]

pub live current = replay(work.project.menu, @caller)
pub live unmade: List<Unmade> = @current.unmade(@caller)
pub live press: Press? = @caller.presses.first_where(other => other.id == @press_id)
pub live made: MadePress? = @current.made(@press_id)

pub live zones: List<Zone> = if @made is some(press) and @caller.goal is not none {
  leeway.zones(work.project.menu, @caller, press)
} else {
  []
}

pub fn choose(id: Int) {
  @chosen_id = id
  @press_id = none
  player.seek(0)
}

pub fn change(make_change: fn(edit Caller), field: Str? = none) {
  id = @caller.id
  work.change(project => project.change_caller(id, make_change), field: field)
}

// The new caller is like `model`, but has an id of their own.
pub fn add_caller(model: Caller) {
  id = unused_id(work.project.callers.map(other => other.id))
  work.change(project => project.callers.push(Caller { ..model, id }))
  choose(id)
}

pub fn remove_caller() {
  id = @caller.id
  work.change(project => project.callers.retain(other => other.id != id))
  choose(@caller.id)
}

pub fn select_press(id: Int?) { @press_id = id }

fn change_call(make_change: fn(edit Caller, Menu), field: Str? = none) {
  id = @caller.id
  work.change(project => project.change_call(id, make_change), field: field)
}

pub fn add_press(phone_key: PhoneKey, heard: Int) -> Int {
  id = unused_id(@caller.presses.map(other => other.id))
  moment = heard.clamp(0, latest_press)
  change_call((it, menu) => cueing.add_press(edit it, menu, id, phone_key, moment))
  id
}

// Only the finished move decides the cue, so the 1 that's typed on the way to 11 mustn't cost it.
pub fn move_press(heard: HeardTime) {
  (caller_id, id) = (@caller.id, @press_id else return)
  work.revise(
    project => project.change_call(
      caller_id,
      (it, menu) => cueing.move_press(edit it, menu, id, heard),
    ),
    "time of {caller_id}'s press {id}",
  )
}

// Each nudge is a finished move, though a run of them is one step of Undo.
pub fn nudge_press(tenths: Int) {
  (id, heard) = (@press_id else return, @made?.moved_by(tenths) else return)
  change_call((it, menu) => cueing.move_press(edit it, menu, id, heard), field: "nudge")
}

pub fn choose_cue(cue: Cue) {
  id = @press_id else return
  change_call((it, menu) => cueing.choose_cue(edit it, menu, id, cue))
}

pub fn cue_all() { change_call((it, menu) => cueing.cue_all(edit it, menu)) }

pub fn change_press(make_change: fn(edit Press), field: Str? = none) {
  id = @press_id else return
  change(it => it.change_press(id, make_change), field: field)
}

pub fn remove_press() {
  id = @press_id.take() else return
  change(it => it.presses.retain(other => other.id != id))
}
