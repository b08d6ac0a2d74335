import ../rules/tenths { decimal }
import ../state/work
import ./slider { Slider }
import ./typing { time_typing }

// A time to slide or to type. All the numbers are tenths, and `usual_most` is for the Slider's
// scale. A time that `can_be_off` is none while its field is empty.
pub view SecondsField(
  label: Str,
  tenths: Int?,
  least: Int,
  most: Int,
  usual_most: Int,
  can_be_off: Bool = false,
  on.set: Int,
  on.turn_off,
) {
  live typing = time_typing(
    tenths,
    least,
    most,
    can_be_off,
    on.set: if value is some(time) { on.set(time) } else { on.turn_off() },
  )
  live thumb = tenths else least

  <div class="seconds" class.off={tenths is none}>
    <span class="name">{label}</span>
    <Slider
      aria-label="{label} slider"
      aria-valuetext={if tenths is none { "Off" } else { "{decimal(@thumb)} seconds" }}
      least={least}
      most={most}
      usual_most={usual_most}
      thumb={@thumb}
      on.pull={work.note_gesture(:pulled_slider)}
      on.slide={
        @typing.finish()
        on.set(value)
      }
    />
    <input
      class="typed"
      inputmode="decimal"
      aria-label={label}
      aria-invalid={@typing.is_refused}
      placeholder={if can_be_off { "Off" } else { none }}
      value={@typing.shown}
      on.input={@typing.hear(value)}
      on.blur={@typing.finish()}
    />
    <span>"s"</span>
    if @typing.is_refused {
      <small class="danger" role="alert">
        "Type from {decimal(least)} to {decimal(most)} seconds."
      </small>
    }
  </div>
}
