// A slider that a finger can scroll the page from. A browser moves the thumb as a finger lands,
// before it knows what the finger means. So that's passed on only once it's a tap or a slide.

// Once a finger has gone this many pixels further along than across, the browser won't scroll.
const sure_distance = 16.0

// `x` and `y` are where the finger landed, and `thumb` is where the browser has since put the
// thumb.
data Landing { x: F64, y: F64, thumb: Int? = none }

// How far a pointer has got with the slider. `end` is the end of the scale that it came down on.
type Touch = idle | undecided(landing: Landing, end: Int?) | sliding(end: Int?) | scrolling

// With a `usual_most`, the scale only goes that far, so that it stays fine enough to use. It grows
// by as much again for a thumb that reaches its end, up to `most`.
// `on.pull` comes as a mouse goes down or a touch proves to be meant, before its first `on.slide`.
pub view Slider(
  thumb: Int,
  least: Int,
  most: Int,
  usual_most: Int? = none,
  on.pull,
  on.slide: Int,
  ...input,
) {
  var touch = Touch.idle

  // This is past the thumb, so that there's always room for one more step.
  live fitted_end: Int? = usual_most.map(usual => min((thumb / usual + 1) * usual, most))

  // If the scale changed while the slider was held, the thumb would run away from the pointer.
  live scale_end: Int? = if @touch is :undecided(_, end) | :sliding(end) {
    end
  } else {
    @fitted_end
  }

  fn press(event: PointerEvent) {
    @touch = :undecided(Landing { x: event.client_x, y: event.client_y }, @fitted_end)
    if not event.touch and not event.pen { accept() }
  }

  fn follow(event: PointerEvent) {
    :undecided(landing, _) = @touch else return
    (along, across) = ((event.client_x - landing.x).abs(), (event.client_y - landing.y).abs())
    if along - across >= sure_distance { accept() }
  }

  fn accept() {
    :undecided(landing, end) = copy @touch else return
    @touch = :sliding(end)
    on.pull()
    if landing.thumb is some(moved) { on.slide(moved) }
  }

  fn release() {
    accept()
    if @touch is :sliding(_) { @touch = :idle }
  }

  fn hear(moved: Int) {
    match @touch {
      :idle | :sliding(_) => on.slide(moved)
      :undecided(landing, end) => @touch = :undecided(Landing { ..landing, thumb: moved }, end)
      // In a diagonal swipe, the browser goes on moving the thumb as it scrolls.
      :scrolling => {}
    }
  }

  <input
    type="range"
    ...
    min={least}
    max={max(@scale_end else most, thumb)}
    value={thumb}
    on.pointerdown={press(event)}
    on.pointermove={follow(event)}
    on.pointerup={release()}
    on.pointercancel={@touch = :scrolling}
    on.touchend={@touch = :idle}
    on.touchcancel={@touch = :idle}
    on.keydown={@touch = :idle}
    on.input={hear(value)}
  />
}
