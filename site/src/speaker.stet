// The page's sound. It's behind a port so that a test can listen to it.
import browser
import ./rules/menu { PhoneKey }

pub port Speaker {
  speak(words: Str, rate: F64)
  hush()
  is_speaking() -> Bool
  beep(phone_key: PhoneKey)
}

// A key's tone is the pitch of its row and the pitch of its column together, in hertz.
const row_pitches = [697.0, 770.0, 852.0, 941.0]
const column_pitches = [1209.0, 1336.0, 1477.0]

// A browser allows sound only after a click or a key press, so this is made for the first tone.
var audio: AudioContext? = none

pub data BrowserSpeaker {}

pub BrowserSpeaker is Speaker {
  fn speak(self, words: Str, rate: F64) {
    if not can_speak() { return }
    utterance = SpeechSynthesisUtterance(words)
    utterance.rate = rate
    window.speech_synthesis.speak(utterance)
  }

  fn hush(self) {
    if can_speak() { window.speech_synthesis.cancel() }
  }

  // Words that are yet to begin count too, or a warning that's resumed at its very end could be
  // lost.
  fn is_speaking(self) -> Bool {
    if not can_speak() { return false }
    voice = window.speech_synthesis
    voice.speaking or (voice.supports("pending") and voice.pending)
  }

  fn beep(self, phone_key: PhoneKey) {
    play_tone(row_pitches[Int(phone_key) / 3])
    play_tone(column_pitches[Int(phone_key) % 3])
  }
}

fn can_speak() -> Bool { window.supports("speechSynthesis") }

fn play_tone(pitch: F64) {
  if @audio is none and window.supports("AudioContext") { @audio = AudioContext() }
  context = @audio else return
  tone = OscillatorNode(context, frequency: pitch)
  volume = GainNode(context, gain: 0.08)
  tone.connect(volume)
  volume.connect(context.destination)
  tone.start(context.current_time)
  tone.stop(context.current_time + 0.14)
}
