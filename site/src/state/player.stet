// Plays the previewed call in real time.
import ../rules/caller { Caller }
import ../rules/menu { PhoneKey }
import ./sound
import ./trial

// Undo or another tab can take away the caller who's playing, and that stops the call.
var playing_id: Int? = none
pub live is_playing = @playing_id == trial.caller.id

// This is in tenths by the system's clock. It has a fraction so that the playhead moves smoothly.
var elapsed = 0.0

pub live end = trial.current.length + trial.current.delay
pub live position = min(@elapsed, F64(@end))
pub live now = @position.floor().to_int_clamped(0, @end)

// How long the caller has been hearing the call. It's negative until the first sound reaches them.
pub live heard = @now - trial.current.delay

// Otherwise the call would start again if that caller came back.
task forget_absent_caller {
  run while @playing_id is not none and not @is_playing

  @playing_id = none
}

task advance {
  run while @is_playing

  var last_frame = await Window.next_frame()
  while @now < @end {
    frame = await Window.next_frame()

    // A hidden tab gets no frames, and shouldn't leap ahead when it comes back.
    tenths = min(frame - last_frame, 100.0) / 100.0
    last_frame = frame
    if not sound.holds_playhead(tenths) { @elapsed += tenths }
  }

  @playing_id = none
}

pub fn toggle() {
  if @now == @end { @elapsed = 0.0 }
  @playing_id = if @is_playing { none } else { trial.caller.id }
}

pub fn seek(tenths: Int) {
  @playing_id = none
  @elapsed = F64(tenths.clamp(0, @end))
}

// Adds a press at the playhead. The call is replayed with it, and so takes its new course.
pub fn dial(phone_key: PhoneKey) {
  sound.beep(phone_key)
  _ = trial.add_press(phone_key, @heard)
}

pub fn start_own_call() {
  trial.add_caller(Caller { ..trial.caller, name: "You", presses: [] })
  @playing_id = trial.caller.id
}
