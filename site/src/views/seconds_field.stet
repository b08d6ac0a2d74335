import ../rules/tenths { decimal, read_seconds }
import ../state/work
import ./slider { Slider }

// A time to slide or to type. All the numbers are tenths. For a short time the slider only goes up
// to `usual_most`, so that it stays fine enough to use. A time that `can_be_off` is none while its
// field is empty.
pub view SecondsField(
  label: Str,
  tenths: Int?,
  least: Int,
  most: Int,
  usual_most: Int,
  can_be_off: Bool = false,
  on.set: Int,
  on.turn_off,
) {
  var typed: Text? = none
  var before_typing: Int? = none

  fn valid(text: Str) -> Int? {
    number = try read_seconds(text)
    if least <= number <= most { number } else { none }
  }

  fn means_off(text: Str) -> Bool { can_be_off and text.is_blank() }

  // Each keystroke takes effect. On the way to a refused 500 that would leave 50, so a refusal puts
  // back the time from before the typing.
  fn time_for(text: Str) -> Int? {
    if means_off(text) { none } else { valid(text) else @before_typing }
  }

  // The typing is over once something else changes the time, even if the field keeps the focus.
  live typing: Text? = if @typed is some(text) and time_for(text) == tenths { @typed } else { none }
  live is_refused = @typing is some(text) and valid(text) is none and not means_off(text)

  fn hear_typing(text: Str) {
    if @typing is none { @before_typing = tenths }
    @typed = text
    if time_for(text) is some(time) { on.set(time) } else { on.turn_off() }
    work.note_gesture(:typed_time)
  }

  live thumb = tenths else least

  <div class="seconds" class.off={tenths is none}>
    <span class="name">{label}</span>
    <Slider
      aria-label="{label} slider"
      aria-valuetext={if tenths is none { "Off" } else { "{decimal(@thumb)} seconds" }}
      least={least}
      most={most}
      usual_most={usual_most}
      thumb={@thumb}
      on.pull={work.note_gesture(:pulled_slider)}
      on.slide={
        @typed = none
        on.set(value)
      }
    />
    <input
      class="typed"
      inputmode="decimal"
      aria-label={label}
      aria-invalid={@is_refused}
      placeholder={if can_be_off { "Off" } else { none }}
      value={@typing else tenths.map(time => decimal(time)) else ""}
      on.input={hear_typing(value)}
      on.blur={@typed = none}
    />
    <span>"s"</span>
    if @is_refused {
      <small class="danger" role="alert">
        "Type from {decimal(least)} to {decimal(most)} seconds."
      </small>
    }
  </div>
}
