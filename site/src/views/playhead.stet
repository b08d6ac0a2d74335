import page
import ../state/player

// The scroller's padding, on both sides together. See timeline.css.
const padding = 32

// `call_span` is how many tenths of the timeline the call needs. Only the strip goes on past it.
pub view Playhead(call_span: Int, scale: Int) {
  // When the playhead leaves the part of the timeline that shows, turn to the next screenful.
  task stay_in_view {
    restart on player.now

    await next_draw()
    (some(frame), some(lanes)) = (page.rect("#scroller"), page.rect("#lanes")) else return
    x = lanes.x + F64(player.now * scale)
    if frame.x <= x <= frame.x + frame.width { return }

    last_screenful = call_span * scale + padding - (frame.width.round().to_int() else return)
    Window.scroll("scroller", min(player.now * scale, last_screenful), 0)
  }

  <div class="playhead" style.translate="{player.position * F64(scale)}px"></div>
}
