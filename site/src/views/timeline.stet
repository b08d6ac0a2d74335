// The call against the system's clock. The system is at the top, the caller is at the bottom, and
// whatever crosses the line between them leans to the right by the delay.
import icons { Icon }
import ../rules/call { Call }
import ../rules/leeway { Zone }
import ../rules/story
import ../rules/tenths { seconds }
import ../rules/turn { Clip }
import ../state/drag { DragHandle }
import ../state/editor
import ../state/player
import ../state/viewport { Sight }
import ./leeway_strip { LeewayStrip }
import ./playhead { Playhead }
import ./presses { PressLane }
import ./wires { Wires }

// The pixels that the limit's label needs.
const label_width = 80

// `scale` is in pixels for each tenth of a second.
pub view Timeline(call: Call, zones: List<Zone>, scale: Int) {
  live length = viewport.length(call, zones, drag.is_pressed)
  live scrolling = viewport.scrolling(scale)
  live span = @length.span
  live sight = @scrolling.sight

  <div class="timeline">
    <div class="lanes names" aria-hidden="true">
      <span></span>
      <span>"Question"</span>
      <span>"System plays"</span>
      <span>"A press here"</span>
      <span>"The line" <small>"{seconds(call.delay)} each way"</small></span>
      <span>"Caller hears"</span>
      <span>"Caller presses"</span>
      <span>
        if not zones.is_empty() { "If it moved" }
      </span>
    </div>
    <div
      id="scroller"
      class="scroller"
      style.padding-inline="{viewport.padding}px"
      on.scroll={@scrolling.follow(event.left)}
    >
      <div id="lanes" class="lanes" style.width="{@span * scale}px" style.--second="{10 * scale}px">
        <Ruler span={@span} sight={@sight} scale={scale}/>
        <TurnLane call={call} sight={@sight} scale={scale}/>
        <PlayedLane call={call} sight={@sight} scale={scale}/>
        <RuleLane call={call} sight={@sight} scale={scale}/>
        <div class="lane"><Wires call={call} sight={@sight} scale={scale}/></div>
        <HeardLane call={call} sight={@sight} scale={scale}/>
        <PressLane call={call} scale={scale}/>
        <LeewayStrip zones={zones} delay={call.delay} scale={scale}/>
        if call.limit is some(limit) and @sight.meets(limit, limit) {
          <LimitMark limit={limit} span={@span} scale={scale}/>
        }
        <Playhead call_span={@length.call_span} scale={scale}/>
      </div>
    </div>
  </div>
}

view Ruler(span: Int, sight: Sight, scale: Int) {
  live step = if scale >= 4 { 10 } else { 50 }

  <div
    class="lane ruler"
    aria-hidden="true"
    role="presentation"
    on.click={player.seek((event.x / F64(scale)).round().to_int_clamped(0, span))}
  >
    for tick in max(0, sight.start / @step)..min(span, sight.end).ceil_div(@step) {
      <span style.left="{tick * @step * scale}px">"{tick * @step / 10}"</span>
    }
  </div>
}

// The lanes fill their panel even if the call doesn't, so it's their edge that hides a later limit.
view LimitMark(limit: Int, span: Int, scale: Int) {
  <div class="limit-frame">
    <div class="limit out-of-time" style.left="{limit * scale}px">
      // The lanes may end just after the limit, so its label goes before it if there's room.
      <span class.before={limit <= span and limit * scale >= label_width}>"Call limit"</span>
    </div>
  </div>
}

view TurnLane(call: Call, sight: Sight, scale: Int) {
  <div class="lane">
    for i, turn in call.turns key i {
      if not sight.meets(turn.start, turn.end) { continue }
      <Bar class="turn" start={turn.start} end={turn.end} scale={scale}>
        {turn.question.title()}
        if turn.answer is some(answer) { <b>" → {answer.choice.title()}"</b> }
      </Bar>
    }
  </div>
}

view PlayedLane(call: Call, sight: Sight, scale: Int) {
  <div class="lane played">
    for number, turn in call.turns key number {
      if not sight.meets(turn.start, turn.end) { continue }
      for clip in turn.clips key clip.block.id {
        if clip.played() > 0 {
          <EditableClip question_id={turn.question.id} clip={clip} scale={scale}/>
        }
      }
    }
  </div>
}

// This is a shortcut for the pointer. The keyboard can do the same in the menu's editor.
view EditableClip(question_id: Int, clip: Clip, scale: Int) {
  live is_open = editor.question?.id == question_id and editor.block_id == clip.block.id

  fn open() {
    editor.open(question_id, block_id: clip.block.id)
    Window.scroll_into_view("block-{clip.block.id}")
  }

  <ClipBar
    clip={clip}
    delay={0}
    scale={scale}
    class.chosen={@is_open}
    title={clip.block.title()}
    role="presentation"
    on.click={open()}
  />
  if clip.is_whole() {
    <DragHandle
      grip={:clip_end(question_id, clip.block.id)}
      scale={scale}
      class="grip kind-{clip.block.kind.name}"
      style.left="{clip.end * scale}px"
    />
  }
}

view RuleLane(call: Call, sight: Sight, scale: Int) {
  <div class="lane">
    for i, stretch in call.stretches() key i {
      if not sight.meets(stretch.start, stretch.end) { continue }
      <Bar
        class="rule rule-{stretch.rule.name}"
        start={stretch.start}
        end={stretch.end}
        scale={scale}
      >
        {stretch.rule.label}
      </Bar>
    }
  </div>
}

view HeardLane(call: Call, sight: Sight, scale: Int) {
  <div class="lane heard" aria-hidden="true">
    for i, clip in call.clips() key i {
      if not sight.meets(clip.start, clip.end) { continue }
      <ClipBar clip={clip} delay={call.delay} scale={scale}/>
    }
  </div>
}

view ClipBar(clip: Clip, delay: Int, scale: Int, ...div) {
  <Bar
    class="clip kind-{clip.block.kind.name}"
    class.cut={not clip.is_whole()}
    start={clip.start + delay}
    end={clip.end + delay}
    scale={scale}
    ...
  >
    if clip.block.kind == :warning { <Icon name={icons.triangle_alert}/>" " }
    if clip.block.kind.is_spoken and not clip.is_whole() {
      "{story.split_words(clip).0}…"
    } else {
      {clip.block.title()}
    }
  </Bar>
}

view Bar(start: Int, end: Int, scale: Int, children: view(), ...div) {
  <div style.left="{start * scale}px" style.width="{(end - start) * scale}px" ...>
    <span class="words">children()</span>
  </div>
}
