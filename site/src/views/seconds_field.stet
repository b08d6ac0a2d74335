import ../rules/tenths { decimal, read_seconds }

// A time to slide or to type. All the numbers are tenths. The slider only goes up to `usual_most`,
// so that it stays fine enough to use.
pub view SecondsField(
  label: Str,
  tenths: Int,
  least: Int,
  most: Int,
  usual_most: Int,
  on.set: Int,
) {
  var typed: Text? = none
  var before_typing = 0

  fn valid(text: Str) -> Int? {
    number = try read_seconds(text)
    if least <= number <= most { number } else { none }
  }

  // Each keystroke takes effect. On the way to a refused 500 that would leave 50, so a refusal puts
  // back the time from before the typing.
  fn hear_typing(text: Str) {
    if @typed is none { @before_typing = tenths }
    @typed = text
    on.set(valid(text) else @before_typing)
  }

  live is_refused = @typed is some(text) and valid(text) is none

  <div class="seconds">
    <span class="name">{label}</span>
    <input
      type="range"
      aria-label="{label} slider"
      aria-valuetext="{decimal(tenths)} seconds"
      min={least}
      max={usual_most}
      value={tenths}
      on.input={
        @typed = none
        on.set(value)
      }
    />
    <input
      class="typed"
      inputmode="decimal"
      aria-label={label}
      aria-invalid={@is_refused}
      value={@typed else decimal(tenths)}
      on.input={hear_typing(value)}
      on.blur={@typed = none}
    />
    <span>"s"</span>
    if @is_refused {
      <small class="danger" role="alert">
        "Type from {decimal(least)} to {decimal(most)} seconds."
      </small>
    }
  </div>
}
