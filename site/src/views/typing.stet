// Typing a time in seconds. Each keystroke takes effect. On the way to a refused 500 that would
// leave 50, so a refusal puts back the time from before the typing.
import ../rules/tenths { decimal, read_seconds }
import ../state/work

// What a field's text asks for.
type Entry = time(Int) | off | refused

// All the numbers are tenths. `tenths` is the time as it stands, and a time that's off is none.
pub helper time_typing(tenths: Int?, least: Int, most: Int, can_be_off: Bool, on.set: Int?) {
  var typed: Text? = none
  var before_typing: Int? = none

  fn entry_for(text: Str) -> Entry {
    if can_be_off and text.is_blank() { return :off }
    number = read_seconds(text) else return :refused
    if least <= number <= most { :time(number) } else { :refused }
  }

  fn time_for(text: Str) -> Int? {
    match entry_for(text) {
      :time(time) => time
      :off => none
      :refused => @before_typing
    }
  }

  // The typing is over once something else changes the time, even if the field keeps the focus.
  live typing: Text? = if @typed is some(text) and time_for(text) == tenths { @typed } else { none }

  pub live shown: Text = @typing else tenths.map(time => decimal(time)) else ""
  pub live is_refused = @typing is some(text) and entry_for(text) == :refused

  pub fn hear(text: Str) {
    if @typing is none { @before_typing = tenths }
    @typed = text
    on.set(time_for(text))
    work.note_gesture(:typed_time)
  }

  pub fn finish() { @typed = none }
}
