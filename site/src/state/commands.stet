// The keyboard's shortcuts.
import widgets/shortcuts { Command }
import ../rules/menu { PhoneKey }
import ./player
import ./work

pub type Shortcut = play | step_back | step_forward

pub live all: List<Command<Shortcut>> = [
  Command { id: Shortcut.play, label: "Play or pause", keys: "p" },
  Command { id: Shortcut.step_back, label: "Undo", keys: "mod+z" },
  Command { id: Shortcut.step_forward, label: "Redo", keys: "mod+shift+z" },
]

var listener = shortcuts.Listener()

pub fn hear(event: KeyEvent) {
  match @listener.press(event, @all) {
    some(:play) => player.toggle()
    some(:step_back) => work.step_back()
    some(:step_forward) => work.step_forward()
    none => dial(event)
  }
}

// While a call plays, the keyboard is its keypad.
fn dial(event: KeyEvent) {
  if not player.is_playing or event.in_text_field or event.repeat { return }
  if event.ctrl or event.meta or event.alt { return }

  player.dial(PhoneKey.with_symbol(event.key) else return)
}
