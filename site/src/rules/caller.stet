import json { Json }
import ./menu { PhoneKey }

pub const longest_delay = 20
pub const latest_press = 18_000

// The time that the line takes each way.
pub type Delay = Int where 0 <= it <= longest_delay

// Callers react to what they hear, so a press is timed from the first sound that reaches them. It
// then stays beside the same word when the line's delay changes.
pub type HeardTime = Int where 0 <= it <= latest_press

pub data Press { key id: Int, phone_key: PhoneKey, heard: HeardTime }
Press is Json

// When the key goes down, by the system's clock.
pub fn Press.made_at(self, delay: Delay) -> Int { @heard + delay }

// The prompt traveled out and the tone travels back, so the delay counts twice.
pub fn Press.arrives_at(self, delay: Delay) -> Int { @heard + 2 * delay }

pub fn Press.move_by(edit self, tenths: Int) { @heard = (@heard + tenths).clamp(0, latest_press) }

pub data Caller {
  key id: Int,
  name: Text,
  delay: Delay = 0,
  presses: List<Press> = [],
  // The id of the question that they called for.
  goal: Int? = none,
}

Caller is Json

pub fn Caller.title(self) -> Text {
  if @name.is_blank() { "Unnamed caller" } else { @name }
}

pub fn Caller.change_press(edit self, id: Int, make_change: fn(edit Press)) {
  if edit @presses.first_where(other => other.id == id) is some(press) { make_change(edit press) }
}

test "the line delays a press on the way out and on the way back" {
  press = Press { id: 1, phone_key: :one, heard: 50 }
  expect press.made_at(4) == 54 and press.arrives_at(4) == 58
}
