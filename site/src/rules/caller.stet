import json { Json }
import ./cue { Cue }
import ./menu { PhoneKey }

pub const longest_delay = 20
pub const latest_press = 18_000

// The time that the line takes each way.
pub type Delay = Int where 0 <= it <= longest_delay

// A moment at which a press can be made, counted from the first sound that reaches the caller.
pub type HeardTime = Int where 0 <= it <= latest_press

// How long after its cue a press is made.
pub type Wait = Int where 0 <= it <= latest_press

// A press as the designer plans it. Because one that has a cue waits at least a tenth, it can't
// change whether that cue is heard.
pub data Press { key id: Int, phone_key: PhoneKey, cue: Cue = :start, wait: Wait }
  where cue == :start or wait >= 1

pub Press is Json {
  version = 2
  fn upgrade(take old: PressV1) -> Press {
    Press { id: old.id, phone_key: old.phone_key, cue: :start, wait: old.heard }
  }
}

// A press as it was kept and downloaded before there were cues.
data PressV1 { id: Int, phone_key: PhoneKey, heard: HeardTime }
pub PressV1 is Json

pub fn Press.timed_from_start(self, heard: HeardTime) -> Press {
  Press { ..self, cue: :start, wait: heard }
}

// A press as it's made in one call. `place` is its position among the caller's presses.
pub data MadePress { key id: Int, phone_key: PhoneKey, heard: HeardTime, place: Int }

// Presses in the same tenth are taken in the order that they were added.
pub fn MadePress.comes_before(self, other: MadePress) -> Bool {
  @heard < other.heard or (@heard == other.heard and @place < other.place)
}

// When the key goes down, by the system's clock.
pub fn MadePress.made_at(self, delay: Delay) -> Int { @heard + delay }

// The prompt traveled out and the tone travels back, so the delay counts twice.
pub fn MadePress.arrives_at(self, delay: Delay) -> Int { @heard + 2 * delay }

pub fn MadePress.moved_by(self, tenths: Int) -> HeardTime {
  (@heard + tenths).clamp(0, latest_press)
}

pub data Caller {
  key id: Int,
  name: Text,
  delay: Delay = 0,
  presses: List<Press> = [],
  // The id of the question that they called for.
  goal: Int? = none,
}

Caller is Json

pub fn Caller.title(self) -> Text {
  if @name.is_blank() { "Unnamed caller" } else { @name }
}

pub fn Caller.change_press(edit self, id: Int, make_change: fn(edit Press)) {
  if edit @presses.first_where(other => other.id == id) is some(press) { make_change(edit press) }
}

test "the line delays a press on the way out and on the way back" {
  press = MadePress { id: 1, phone_key: :one, heard: 50, place: 0 }
  expect press.made_at(4) == 54 and press.arrives_at(4) == 58
}
