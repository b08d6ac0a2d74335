// Reads the playing call aloud, with the tones of its presses.
import ../rules/block { speaking_time }
import ../rules/menu { PhoneKey }
import ../rules/story
import ../rules/turn { Clip }
import ../speaker { Speaker }
import ./player
import ./trial

pub var is_on = true

live is_audible = @is_on and player.is_playing
live clip: Clip? = if @is_audible { trial.current.clip_at(player.heard) } else { none }

// A press or an edit can put other words at the same start, and the voice has to change to them. It
// can also just move the clip's end, and that mustn't start its words again.
live speech = @clip.map(it => (it.start, it.block.kind, it.block.title()))

// Whether this is the last tenth of a clip that nobody interrupts.
live is_ending = @clip is some(clip) and clip.is_whole() and player.heard == clip.end - 1

// The tenths for which the playhead has waited at the clip's end, since the voice last started.
var waited = 0.0

pub fn toggle() { @is_on = not @is_on }

pub fn beep(phone_key: PhoneKey) {
  if @is_on { Speaker.beep(phone_key) }
}

task read_aloud {
  restart on @speech

  Speaker.hush()
  @waited = 0.0
  playing = @clip else return
  block = playing.block
  if not block.kind.is_spoken { return }

  // The playhead may be far ahead of what the voice has said, so a warning always starts over.
  from = if block.kind == :warning { playing.start } else { player.heard }
  (_, to_come) = story.split_words(Clip { ..playing, end: from })
  rate = F64(speaking_time(block.title())) / F64(block.length)
  Speaker.speak(to_come, rate.clamp(0.8, 1.6))
}

task sound_presses {
  run while @is_audible
  restart on player.heard

  for outcome in trial.current.outcomes {
    if outcome.press.heard == player.heard { beep(outcome.press.phone_key) }
  }
}

// A browser's voice may be slower than the clip that it stands in for. The playhead then waits at
// the clip's end, so that a warning isn't cut off. It doesn't wait forever, in case the voice is
// stuck. Returns whether the playhead has to spend this frame's `tenths` waiting.
pub fn holds_playhead(tenths: F64) -> Bool {
  playing = @clip else return false
  @waited = if @is_ending { @waited + tenths } else { 0.0 }
  patience = 20 + 2 * speaking_time(playing.block.title())
  @is_ending and @waited <= F64(patience) and Speaker.is_speaking()
}
