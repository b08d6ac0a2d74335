// A slider that a finger can scroll the page from. A browser moves the thumb as a finger lands,
// before it knows what the finger means. So that's passed on only once it's a tap or a slide.

// Once a finger has gone this many pixels further along than across, the browser won't scroll.
const sure_distance = 16.0

// `x` and `y` are where the finger landed, and `thumb` is where the browser has since put the
// thumb.
data Landing { x: F64, y: F64, thumb: Int? = none }

type Mode = direct | undecided(Landing) | scrolling

// `on.pull` comes as a mouse goes down or a touch proves to be meant, before its first `on.slide`.
pub view Slider(thumb: Int, on.pull, on.slide: Int, ...input) {
  var mode = Mode.direct

  fn press(event: PointerEvent) {
    @mode = :undecided(Landing { x: event.client_x, y: event.client_y })
    if not event.touch and not event.pen { accept() }
  }

  fn follow(event: PointerEvent) {
    :undecided(landing) = @mode else return
    (along, across) = ((event.client_x - landing.x).abs(), (event.client_y - landing.y).abs())
    if along - across >= sure_distance { accept() }
  }

  fn accept() {
    :undecided(landing) = copy @mode else return
    @mode = :direct
    on.pull()
    if landing.thumb is some(moved) { on.slide(moved) }
  }

  fn hear(moved: Int) {
    match @mode {
      :direct => on.slide(moved)
      :undecided(landing) => @mode = :undecided(Landing { ..landing, thumb: moved })
      // In a diagonal swipe, the browser goes on moving the thumb as it scrolls.
      :scrolling => {}
    }
  }

  <input
    type="range"
    ...
    value={thumb}
    on.pointerdown={press(event)}
    on.pointermove={follow(event)}
    on.pointerup={accept()}
    on.pointercancel={@mode = :scrolling}
    on.touchend={@mode = :direct}
    on.touchcancel={@mode = :direct}
    on.keydown={@mode = :direct}
    on.input={hear(value)}
  />
}
