import page
import ../state/player

pub view Playhead(scale: Int) {
  // When the playhead leaves the part of the timeline that shows, turn to the next screenful.
  task stay_in_view {
    restart on player.now

    await next_draw()
    (some(frame), some(lanes)) = (page.rect("#scroller"), page.rect("#lanes")) else return
    x = lanes.x + F64(player.now * scale)
    if x < frame.x or x > frame.x + frame.width { Window.scroll("scroller", player.now * scale, 0) }
  }

  <div class="playhead" style.translate="{player.position * F64(scale)}px"></div>
}
