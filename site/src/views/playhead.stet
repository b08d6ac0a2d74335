import ../state/player
import ../state/viewport

// `call_span` is how many tenths of the timeline the call needs. Only the strip goes on past it.
pub view Playhead(call_span: Int, scale: Int) {
  task stay_in_view {
    restart on player.now

    await next_draw()
    viewport.turn_to(player.now, call_span, scale)
  }

  <div class="playhead" style.translate="{player.position * F64(scale)}px"></div>
}
